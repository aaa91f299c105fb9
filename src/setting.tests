import ./patterns
import ./test_fonts { font_of, press }

fn shapes(face: Font, word: Str, named: [Str] = []) -> Text {
  across = Set.of(named.map(name => Glyph(face.names.find(:shape(name)) else panic("no {name}"))))
  spell(face.names, set(face, across, split(word, alphabet(face))).map(placed => placed.glyph))
}

test "ligatures form, but not across a break" {
  face = font_of(press)
  expect shapes(face, "office") == "o ffi c e"
  expect shapes(face, "Auflage") == "A u fl a g e" and shapes(face, "Auf|lage") == "A u f l a g e"
  expect shapes(face, "f|fi") == "f fi" and shapes(face, "ff|i") == "ff i"
  expect shapes(face, "|f||i|") == "f i" and shapes(face, "|") == "" and shapes(face, "") == ""
}

test "a break also stops the replacements that keep a letter" {
  face = font_of(press)
  expect shapes(face, "fjQuct") == "f.short j Q u.low c arc t"
  expect shapes(face, "f|jQ|uc|t") == "f j Q u c t"
}

test "a named shape is made at each break, and a bar at an end has no pair" {
  face = font_of(press)
  named: List<Str> = ["f.short", "u.low", "arc"]
  expect shapes(face, "f|jQ|uc|t", named) == "f.short j Q u.low c arc t"
  expect shapes(face, "f|jQ|uc|t", ["u.low"]) == "f j Q u.low c t"
  expect shapes(face, "|j|f|||j|f|", named) == "j f.short j f"
  expect shapes(face, each("", "|", "||"), named) == ""
}

test "a break's pair is the shape before it, and the letter after it as typed" {
  face = font_of(press + "glyph t.alt 1\nreplace t and fi with t.alt keeping right")
  expect shapes(face, "ff|j", ["f.short"]) == "ff j"
  expect shapes(face, "t|fi", ["t.alt"]) == "t fi"
}

test "naming a ligature doesn't let it form across a break" {
  expect shapes(font_of(press), "f|lf|f|iffl", ["fl", "ff", "fi", "ffi"]) == "f l f f i ffl"
}

type Letter = f | i | l | c | t | j

test "a compound has the shapes of its two words" (first: List<Letter>, second: List<Letter>) {
  face = font_of(press)
  head = first.map(letter => letter.name).join("")
  tail = second.map(letter => letter.name).join("")
  expect shapes(face, "{head}|{tail}") == "{shapes(face, head)} {shapes(face, tail)}".trim()
}

test "a backslash makes a letter of a bar or a backslash" {
  face = font_of("glyph | 1\nglyph \\ 1\nglyph a 1")
  expect shapes(face, `a\|\\|a`) == `a | \ a`
  expect shapes(face, each(`\a`, `a\`)) fails BadWord.bad_escape
  expect shapes(face, "ab") fails BadWord.missing_letter('b')
}

test "gaps are between the finished shapes, even across a break" {
  face = font_of(press + "kern A and f by -1\nkern A and fi by -2\n")
  expected = """
    Afif|l: A fi f l = 1913
      shape  width  gap
      A        722   -2
      fi       556
      f        333  +25
      l        279

    """
  expect describe(face, sample(face, alphabet(face), BreakList([]), Across(), "Afif|l")) == expected
}

fn shown_with(list: Str, word: Str) -> Text {
  face = font_of(press + "glyph | 1\nglyph \\ 1")
  sample(face, alphabet(face), BreakList(patterns.parse(list)), Across(), word).word
}

test "a word is shown as typed, with a bar at each listed break that has none" {
  expect shown_with("break f|l", "|f||lfl|") == "|f||lf|l|"
  expect shown_with("break auf|l at both", "|A|u|fl|") == "|A|u|f|l|"
  expect shown_with("join f|l", "f|lfl") == "f|lfl"
  expect shown_with("break f|l", "") == "" and shown_with("break f|l", "|") == "|"
}

test "an escaped bar is a letter to a pattern too, and isn't alphabetic" {
  expect shown_with("break uf|l", `u\|fl`) == `u\|fl`
  expect shown_with("break f|l at both", `u\|fl\\a`) == `u\|f|l\\a`
}
