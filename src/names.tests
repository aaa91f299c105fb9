test "one character is a letter, however it's written" {
  expect parse("ſ") == :letter('ſ') and parse(",") == :letter(',')
  expect parse("U+017f") == :letter('ſ')
}

test "a longer name is a shape" {
  word = each("fi", "f_f_i", "a.swash2", "ſt")
  expect parse(word) == :shape(word)
}

test "what isn't a name" {
  expect parse(each("", "and", "by", "f,i", "e\u{301}", "U+20", "U+D800", "U+110000")) is none
}

test "a letter that can't be seen is spelled by its code" {
  code = each("U+0020", "U+001B", "U+00A0", "U+00AD", "U+0301", "U+FEFF", "U+10FFFF")
  expect parse(code) is some(name) and "{name}" == code
}

test "a letter's spelling reads back" (c: Char) { expect parse("{Name.letter(c)}") == :letter(c) }

// The proof about the file assumes this, and `decompile` also needs each name to be one word.
test "every letter's spelling is one word, and reads back" {
  set_time_limit(120s)
  for code in 0..=0x10ffff {
    c = Char.of(u32(code)) else continue
    spelling = "{Name.letter(c)}"
    expect parse(spelling) == :letter(c) and not spelling.chars.any(one => one.is_space())
  }
}
