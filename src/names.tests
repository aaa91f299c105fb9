test "one character is a letter, however it's written" {
  expect parse("ſ") == :letter('ſ') and parse(",") == :letter(',')
  expect parse("U+017f") == :letter('ſ')
}

test "a longer name is a shape" {
  word = each("fi", "f_f_i", "a.swash2", "ſt")
  expect parse(word) == :shape(word)
}

test "what isn't a name" {
  expect parse(each("", "and", "by", "f,i", "e\u{301}", "U+20", "U+D800", "U+110000")) is none
}

test "a letter that can't be seen is spelled by its code" {
  code = each("U+0020", "U+001B", "U+00A0", "U+00AD", "U+0301", "U+FEFF", "U+10FFFF")
  expect parse(code) is some(name) and "{name}" == code
}

test "a letter's spelling reads back" (c: Char) { expect parse("{Name.letter(c)}") == :letter(c) }
