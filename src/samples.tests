import ./patterns
import ./test_fonts { font_of, press }

test "gaps are between the finished shapes, even across a break" {
  face = font_of(press + "kern A and f by -1\nkern A and fi by -2\n")
  expected = """
    Afif|l: A fi f l = 1913
      shape  width  gap
      A        722   -2
      fi       556
      f        333  +25
      l        279

    """
  expect describe(face, Setter(face, BreakList([]), Across()).sample("Afif|l")) == expected
}

fn shown_with(list: Str, word: Str) -> Text {
  face = font_of(press + "glyph | 1\nglyph \\ 1")
  Setter(face, BreakList(patterns.parse(list)), Across()).sample(word).word
}

test "a word is shown as typed, with a bar at each listed break that has none" {
  expect shown_with("break f|l", "|f||lfl|") == "|f||lf|l|"
  expect shown_with("break auf|l at both", "|A|u|fl|") == "|A|u|f|l|"
  expect shown_with("join f|l", "f|lfl") == "f|lfl"
  expect shown_with("break f|l", "") == "" and shown_with("break f|l", "|") == "|"
}

test "an escaped bar is a letter to a pattern too, and isn't alphabetic" {
  expect shown_with("break uf|l", `u\|fl`) == `u\|fl`
  expect shown_with("break f|l at both", `u\|fl\\a`) == `u\|f|l\\a`
}
