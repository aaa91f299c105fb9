import ./test_fonts { font_of }

test "a backslash makes a letter of a bar or a backslash" {
  letters = alphabet(font_of("glyph | 1\nglyph \\ 1\nglyph a 1"))
  expect split(`a\|\\|a`, letters) == [[2, 0, 1], [2]]
  expect split(each(`\a`, `a\`), letters) fails BadWord.bad_escape
  expect split("ab", letters) fails BadWord.missing_letter('b')
}
