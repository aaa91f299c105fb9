const sample = """
  // Every kind of line.
  break Auf|l at start
  break f|ful at end  // a suffix

  join of|f at both
  break ölf|f|ach
  """

test "every kind of line is read" {
  expect parse(sample) == [
    Pattern { is_break: true, letters: "Aufl".char_list(), bars: [3], anchor: :start },
    Pattern { is_break: true, letters: "fful".char_list(), bars: [1], anchor: :end },
    Pattern { is_break: false, letters: "off".char_list(), bars: [2], anchor: :both },
    Pattern { is_break: true, letters: "ölffach".char_list(), bars: [3, 4], anchor: :anywhere },
  ]
}

test "a byte-order mark, CR LF and tabs make no difference" {
  expect parse("\u{feff}" + sample.replace("\n", "\r\n").replace(" ", "\t")) == parse(sample)
}

table Wrong    | line: Str                   | message: Str {
  keyword      | "Break f|l"                 | "expected break or join, but found \"Break\""
  no_pattern   | "join"                      | "expected: join PATTERN [at start|end|both]"
  two_patterns | "break f|l f|i"             | "expected: break PATTERN"
  no_side      | "break f|l at"              | "expected: break PATTERN"
  bad_side     | "break f|l at anywhere"     | "expected: break PATTERN"
  two_sides    | "break f|l at start at end" | "expected: break PATTERN"
  no_bar       | "join fl"                   | "a pattern is letters with at least one |, each between two of them, but found \"fl\""
  first_bar    | "break |f|l"                | "a pattern is letters"
  last_bar     | "break f|l|"                | "a pattern is letters"
  double_bar   | "break f||l"                | "a pattern is letters"
  hyphen       | "break f|l-a"               | "a pattern is letters"
  digit        | "break f|1"                 | "a pattern is letters"
  escape       | `break f\|l`                | "a pattern is letters"
  hidden       | "// a comment\rbreak f|l"   | "a line has to end with LF or CR LF, but found U+000D"
}

test "the first mistake is reported with its line" {
  wrong = each(Wrong.all)
  _ = parse("break f|l\n\n{wrong.line}\nwrong too") catch mistake {
    expect mistake.line == 3 and mistake.message.starts_with(wrong.message)
    return
  }

  panic("accepted: {wrong.line}")
}

test "a letter saved as Latin-1 is reported with its line" {
  latin_1: List<u8> = [0xe9]
  expect parse(concat(["break f|l\nbreak f|", latin_1])) fails Mistake { line: 2, .. }
}
