const sample = """
  // Every kind of line.
  width-table 16
  glyph f 306
  glyph U+002C 278  // a comma
  glyph f.end 320

  replace f and , f with f.end keeping right
  kern f f.end and , by -20
  """

test "every kind of line is read" {
  replacement = Rule { lefts: [0], rights: [1, 0], action: Replacement { glyph: 2, keep: :right } }
  expect parse(sample) == Source {
    capacity: 16,
    names: [:letter('f'), :letter(','), :shape("f.end")],
    widths: [306, 278, 320],
    replacements: WrittenRules { rules: [replacement], lines: [7] },
    kerns: WrittenRules { rules: [Rule { lefts: [0, 2], rights: [1], action: -20 }], lines: [8] },
  }
}

test "a byte-order mark, CR LF and tabs make no difference" {
  expect parse("\u{feff}" + sample.replace("\n", "\r\n").replace(" ", "\t")) == parse(sample)
}

test "a page break between two lines makes no difference" {
  expect parse(sample.replace("\n", "\n\u{c}")) == parse(sample)
}

table Wrong    | line: Str                            | message: Str {
  keyword      | "ligature f i"                       | "expected glyph, replace, kern or width-table, but found \"ligature\""
  no_width     | "glyph x"                            | "expected: glyph NAME WIDTH"
  negative     | "glyph x -1"                         | "a width is a whole number from 0 to 2147483647, but found \"-1\""
  fraction     | "glyph x 1.5"                        | "a width is a whole number"
  too_wide     | "glyph x 2147483648"                 | "a width is a whole number"
  again        | "glyph U+0066 1"                     | "the glyph \"f\" was already declared"
  reserved     | "glyph with 1"                       | "\"with\" can't be a glyph's name"
  no_entries   | "width-table 0"                      | "the table's size is a whole number from 1 to 256"
  many_entries | "width-table 257"                    | "the table's size is a whole number from 1 to 256"
  undeclared   | "replace f and f with ff"            | "the glyph \"ff\" isn't declared above this line"
  no_left      | "replace and f with f"               | "expected: replace LEFT"
  no_result    | "replace f and f with"               | "expected: replace LEFT"
  bad_keep     | "replace f and f with f keeping all" | "expected: replace LEFT"
  no_right     | "kern f and by 1"                    | "expected: kern LEFT"
  backward     | "kern f by 1 and f"                  | "expected: kern LEFT"
  huge_kern    | "kern f and f by -2147483649"        | "a kern is a whole number"
}

test "a mistake is reported with its line" {
  wrong = each(Wrong.all)
  _ = parse("glyph f 306\n\n{wrong.line}") catch mistake {
    expect mistake.line == 3 and mistake.message.starts_with(wrong.message)
    return
  }

  panic("accepted: {wrong.line}")
}

test "the table's size is only given once" {
  expect parse("width-table 4\nwidth-table 4") fails Mistake { line: 2, .. }
}

test "a letter saved as Latin-1 is reported with its line" {
  latin_1: List<u8> = [0xe9]
  expect parse(concat(["glyph e 444\nglyph ", latin_1, " 444"])) fails Mistake {
    line: 2,
    message: "this line isn't UTF-8 text",
  }
}

test "a source whose lines end with CR isn't taken for one long comment" {
  expect parse(sample.replace("\n", "\r")) fails Mistake {
    line: 1,
    message: "a line has to end with LF or CR LF, but found U+000D",
  }
}

// Each way that Unicode has to end a line.
table LineEnd         | text: Str {
  lf                  | "\n"
  cr_lf               | "\r\n"
  cr                  | "\r"
  vertical_tab        | "\u{b}"
  form_feed           | "\u{c}"
  next_line           | "\u{85}"
  line_separator      | "\u{2028}"
  paragraph_separator | "\u{2029}"
}

data DrawnLine { has_glyph: Bool, has_comment: Bool, end: LineEnd }

test "however lines end, no statement is silently lost" (lines: List<DrawnLine>) {
  var text = "", declared = List<Name>()
  for at, line in lines {
    if line.has_glyph {
      text.add("glyph g{at} 1")
      declared.push(:shape("g{at}"))
    }

    if line.has_comment { text.add("// a comment") }
    text.add(line.end.text)
  }

  written = parse(text) catch _ {
    expect lines.any(line => line.end is not :lf | :cr_lf)
    return
  }

  expect written.names == declared
}
