import ./breaks { BreakList }
import ./patterns
import ./replacements { Across }
import ./test_fonts { font_of }

const rules = """
  glyph f 1
  glyph l 10
  glyph ｆ 0
  glyph 𝐟 0
  glyph fl 100
  replace f and l with fl
  replace l and l with fl keeping both
  kern l and f by 1000
  """

fn surveyed(text: Str, list: Str = "") -> List<Text> {
  setter = Setter(font_of(rules), BreakList(patterns.parse(list)), Across())
  printed = of(setter, count_words(text)).describe()
  printed.lines().map(line => "{line}")
}

test "a word is a run of letters and marks, with the bars between them" {
  expect count_words("\u{feff}|a|b| c||d ||| e\u{301}-f'g2h\\|i\rj\u{ad}k // l").keys()
    == ["a|b", "c||d", "e\u{301}", "f", "g", "h", "i", "j", "k", "l"]
}

test "a soft hyphen or a zero-width non-joiner separates words" {
  expect count_words("Auf\u{ad}lage Auf\u{200c}lage").keys() == ["Auf", "lage"]
}

test "so does a hyphen at a line's end, or another character that can't be seen" {
  between = each("-\n", "\u{200b}", "\u{200d}", "\u{2060}")
  expect surveyed("f{between}l") == ["words: 2, listed: 0, skipped: 0"]
}

test "a table's bars are taken for breaks, unless they have spaces around them" {
  expect count_words("|auf|los|\n| auf | los |").keys() == ["auf|los", "auf", "los"]
}

test "a word is listed for any replacement, even one that a break stops, and not for a kern" {
  expect surveyed("f|l ll lf f")
    == ["1 f|l: f l = 11", "1 ll: l fl l = 120", "words: 4, listed: 2, skipped: 0"]
}

test "words that are shown alike share a line" {
  expect surveyed("fl f|l f||l fl", "break f|l")
    == ["3 f|l: f l = 11", "1 f||l: f l = 11", "words: 4, listed: 4, skipped: 0"]
}

test "the commonest come first, and then code points decide" {
  lines = surveyed("fl𝐟 flｆ f|l fl " + "ll ".repeat(10) + "ffl ".repeat(9))
  expect lines[..6].map(line => line.cut(':').0).join(", ")
    == "10 ll, 9 ffl, 1 fl, 1 flｆ, 1 fl𝐟, 1 f|l"
}

test "each lacking letter is named once, whether or not its word has a replacement" {
  expect surveyed("ßflZ Z ßflZ f\u{301}|F")
    == ["words: 4, listed: 0, skipped: 4", "missing: F Z ß U+0301"]
}
