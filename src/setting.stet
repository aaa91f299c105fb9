// Sets a word: first its replacements, part by part, and then the gaps between the shapes.
part proofs/setting

import unicode
import ./breaks { BreakList }
import ./font { Font, Gap, spell }
import ./names { Name }
import ./pairs { Glyph, Pair }
import ./widths { Width }

// A word's letters, split at the breaks that the typesetter marked.
pub type Parts = List<List<Glyph>>

// A shape in a word that has been set, and the gap after it.
pub data Placed { glyph: Glyph, width: Width, gap: Gap }

// A word that has been set, and how it's shown, with a | at each break.
pub data Sample { word: Text, placed: List<Placed> }

pub type BadWord = missing_letter(Char) | bad_escape

pub BadWord is Shown {
  fn text(self) -> Text {
    match self {
      :missing_letter(c) => "the font has no letter \"{Name.letter(c)}\""
      :bad_escape => `a \ has to be followed by | or \`
    }
  }
}

// The glyph for each character that a word may have.
pub fn alphabet(face: Font) -> Map<Char, Glyph> {
  claim every c, glyph in result { face.names.get(glyph) == :letter(c) }
  claim every name in face.names {
    if name is :letter(c) { result.has(c) }
  }

  var letters = Map<Char, Glyph>()
  for glyph, name in face.names {
    if name is :letter(c) { letters[c] = glyph }
  }

  letters
}

// Sets a word with its typed breaks and the list's. `letters` is the font's alphabet.
pub fn sample(face: Font, letters: Map<Char, Glyph>, list: BreakList, word: Str) -> Sample {
  parts = with_listed_breaks(face, list, split(word, letters))
  Sample { word: show(face, parts), placed: set(face, parts) }
}

fn with_listed_breaks(face: Font, list: BreakList, typed: Parts) -> Parts {
  add_breaks(typed, list.decide(typed.flat_map(part => part).map(glyph => letter_of(face, glyph))))
}

// Adds a break before each letter that `is_listed` says has one, unless one was typed there.
fn add_breaks(typed: Parts, is_listed: [Bool]) -> Parts {
  var parts: Parts = [], place = 0
  for part in typed {
    parts.push([])
    for at, glyph in part {
      if at > 0 and is_listed[place] { parts.push([]) }
      parts[parts.size - 1].push(glyph)
      place += 1
    }
  }

  parts
}

// Returns the word that `split` would read as these parts.
fn show(face: Font, parts: Parts) -> Text {
  var word = List<Char>()
  for at, part in parts {
    if at > 0 { word.push('|') }
    for glyph in part {
      c = letter_of(face, glyph)
      if c is '|' | '\\' { word.push('\\') }
      word.push(c)
    }
  }

  Text.from_chars(word)
}

fn letter_of(face: Font, glyph: Glyph) -> Char {
  :letter(c) = face.names[glyph] else panic("a word has only letters until it's set")
  c
}

// A | marks a break. \| and \\ are the letters | and \.
pub fn split(word: Str, letters: Map<Char, Glyph>) -> Parts {
  claim succeeds == (parts_in(word.chars.remaining(), letters, []) is not none)
  claim if succeeds { parts_in(word.chars.remaining(), letters, []) == result }

  spec whole = parts_in(word.chars.remaining(), letters, [])
  var parts: Parts = [[]], is_escaped = false
  for c in word.chars {
    spec unread = if is_escaped {
      ['\\'] + _rest.chars.remaining()
    } else {
      _rest.chars.remaining()
    }

    invariant if parts_in(unread, letters, parts[parts.size - 1]) is some(later) {
      whole == parts[..parts.size - 1] + later
    } else {
      whole is none
    }

    if is_escaped and c is not '|' | '\\' { fail BadWord.bad_escape }
    match c {
      '|' if not is_escaped => parts.push([])
      '\\' if not is_escaped => is_escaped = true
      else => {
        parts[parts.size - 1].push(letters.get(c) else fail BadWord.missing_letter(c))
        is_escaped = false
      }
    }
  }

  if is_escaped { fail BadWord.bad_escape }
  parts
}

// The parts that `typed` stands for, if `begun` is the start of the first one.
spec fn parts_in(typed: [Char], letters: Map<Char, Glyph>, begun: [Glyph]) -> List<List<Glyph>>? {
  decreases typed.size

  match typed {
    [] => [begun]
    ['|', ..] => [begun] + try parts_in(typed[1..], letters, [])
    ['\\', '|' | '\\', ..] => parts_in(typed[2..], letters, begun + [try letters.get(typed[1])])
    ['\\', ..] => none
    [c, ..] => parts_in(typed[1..], letters, begun + [try letters.get(c)])
  }
}

// How a typesetter writes a compound word, with a break between each two of its pieces.
spec fn marked(pieces: [List<Char>]) -> [Char] {
  first = pieces.first() else return []
  escaped(first) + if pieces.size == 1 { [] } else { ['|'] + marked(pieces[1..]) }
}

spec fn escaped(piece: [Char]) -> [Char] {
  piece.flat_map(c => if c is '|' | '\\' { ['\\', c] } else { [c] })
}

spec fn glyphs_of(piece: [Char], letters: Map<Char, Glyph>) -> List<Glyph> {
  piece.map(c => letters.get(c) else 0)
}

// Whatever letters a compound has, it's split into just the pieces that were marked.
pub proof fn breaks_are_found(word: Str, pieces: [List<Char>], letters: Map<Char, Glyph>) {
  require pieces.size > 0, word.chars.remaining() == marked(pieces)
  require every piece in pieces {
    every c in piece { letters.has(c) }
  }

  claim split(word, letters) == pieces.map(piece => glyphs_of(piece, letters))

  pieces_read_back(pieces, letters)
}

pub fn set(face: Font, parts: Parts) -> List<Placed> {
  // Each part has just the shapes that it would have alone.
  claim shapes_of(result) == parts.flat_map(letters => face.replacements.apply(letters))

  // Whatever the rules are, letters with a break between each two stay those letters.
  claim if parts.all(letters => letters.size <= 1) {
    shapes_of(result) == parts.flat_map(letters => letters)
  }

  // Each shape has its own width, and the kern that it has with the next one, even across a break.
  claim every at, placed in result {
    placed.width == face.widths.width(placed.glyph)
      and placed.gap
        == if at + 1 == result.size {
          0
        } else {
          face.kerns.find(Pair { left: placed.glyph, right: result[at + 1].glyph }) else 0
        }
  }

  claim terminates

  shapes = parts.flat_map(letters => face.replacements.apply(letters))
  List.filled_by(shapes.size, at => {
    Placed {
      glyph: shapes[at],
      width: face.widths.width(shapes[at]),
      gap: gap_after(face, shapes, at),
    }
  })
}

fn gap_after(face: Font, shapes: [Glyph], at: Int) -> Gap {
  right = shapes.get(at + 1) else return 0
  face.kerns.find(Pair { left: shapes[at], right }) else 0
}

spec fn shapes_of(word: [Placed]) -> [Glyph] { word.map(placed => placed.glyph) }

// Returns a line with the word, its shapes and their total width.
pub fn headline(face: Font, shown: Sample) -> Text {
  shapes = spell(face.names, shown.placed.map(one => one.glyph))
  "{shown.word}: {shapes} = {shown.placed.sum(one => one.width + one.gap)}\n"
}

// Returns the headline, and then a table of the shapes' widths.
pub fn describe(face: Font, shown: Sample) -> Text {
  var rows: List<List<Text>> = [["", "shape", "width", "gap"]]
  for one in shown.placed {
    gap = if one.gap == 0 { "" } else if one.gap > 0 { "+{one.gap}" } else { "{one.gap}" }
    rows.push(["", "{face.names[one.glyph]}", "{one.width}", gap])
  }

  headline(face, shown) + unicode.format_table(rows, [:left, :left, :right, :right])
}
