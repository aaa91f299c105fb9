import ./font { spell }
import ./spelling { alphabet, split }
import ./test_fonts { font_of, press }

fn shapes(face: Font, word: Str, named: [Str] = []) -> Text {
  across = Set.of(named.map(name => Glyph(face.names.find(:shape(name)) else panic("no {name}"))))
  spell(face.names, set(face, across, split(word, alphabet(face))).map(placed => placed.glyph))
}

test "ligatures form, but not across a break" {
  face = font_of(press)
  expect shapes(face, "office") == "o ffi c e"
  expect shapes(face, "Auflage") == "A u fl a g e" and shapes(face, "Auf|lage") == "A u f l a g e"
  expect shapes(face, "f|fi") == "f fi" and shapes(face, "ff|i") == "ff i"
  expect shapes(face, "|f||i|") == "f i" and shapes(face, "|") == "" and shapes(face, "") == ""
}

test "a break also stops the replacements that keep a letter" {
  face = font_of(press)
  expect shapes(face, "fjQuct") == "f.short j Q u.low c arc t"
  expect shapes(face, "f|jQ|uc|t") == "f j Q u c t"
}

test "a named shape is made at each break, and a bar at an end has no pair" {
  face = font_of(press)
  named: List<Str> = ["f.short", "u.low", "arc"]
  expect shapes(face, "f|jQ|uc|t", named) == "f.short j Q u.low c arc t"
  expect shapes(face, "f|jQ|uc|t", ["u.low"]) == "f j Q u.low c t"
  expect shapes(face, "|j|f|||j|f|", named) == "j f.short j f"
  expect shapes(face, each("", "|", "||"), named) == ""
}

test "a break's pair is the shape before it, and the letter after it as typed" {
  face = font_of(press + "glyph t.alt 1\nreplace t and fi with t.alt keeping right")
  expect shapes(face, "ff|j", ["f.short"]) == "ff j"
  expect shapes(face, "t|fi", ["t.alt"]) == "t fi"
}

test "naming a ligature doesn't let it form across a break" {
  expect shapes(font_of(press), "f|lf|f|iffl", ["fl", "ff", "fi", "ffi"]) == "f l f f i ffl"
}

type Letter = f | i | l | c | t | j

test "a compound has the shapes of its two words" (first: List<Letter>, second: List<Letter>) {
  face = font_of(press)
  head = first.map(letter => letter.name).join("")
  tail = second.map(letter => letter.name).join("")
  expect shapes(face, "{head}|{tail}") == "{shapes(face, head)} {shapes(face, tail)}".trim()
}
