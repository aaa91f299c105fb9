// Reads a typed word as the parts between its breaks, and spells such parts as a word again.
part proofs/spelling

import ./font { Font }
import ./names { Name }
import ./pairs { Glyph }

// A word's letters, split at its breaks.
pub type Parts = List<List<Glyph>>

pub type BadWord = missing_letter(Char) | bad_escape

pub BadWord is Shown {
  fn text(self) -> Text {
    match self {
      :missing_letter(c) => "the font has no letter \"{Name.letter(c)}\""
      :bad_escape => `a \ has to be followed by | or \`
    }
  }
}

// The glyph for each character that a word may have.
pub fn alphabet(face: Font) -> Map<Char, Glyph> {
  claim is_alphabet(result, face)

  var letters = Map<Char, Glyph>()
  for glyph, name in face.names {
    if name is :letter(c) { letters[c] = glyph }
  }

  letters
}

// A | marks a break. \| and \\ are the letters | and \.
pub fn split(word: Str, letters: Map<Char, Glyph>) -> Parts {
  // It refuses just the words that stand for no parts, and gives the parts of any other.
  claim succeeds == (parts_in(word.chars.remaining(), letters, []) is not none)
  claim if succeeds { parts_in(word.chars.remaining(), letters, []) == result }
  claim if succeeds {
    result.size > 0 and every part in result {
      every glyph in part {
        any _, known in letters { known == glyph }
      }
    }
  }

  // The same from the typesetter's side: whatever pieces they write with breaks between them, and
  // whichever letters need an escape, it's just those pieces that are read.
  claim every pieces: List<List<Char>> {
    if is_compound_of(word, pieces, letters) {
      succeeds and result == pieces.map(piece => glyphs_of(piece, letters))
    }
  } by {
    pieces_read_back(pieces, letters)
  }

  spec whole = parts_in(word.chars.remaining(), letters, [])
  var parts: Parts = [[]], is_escaped = false
  for c in word.chars {
    spec unread = if is_escaped {
      ['\\'] + _rest.chars.remaining()
    } else {
      _rest.chars.remaining()
    }

    invariant if parts_in(unread, letters, parts[parts.size - 1]) is some(later) {
      whole == parts[..parts.size - 1] + later
    } else {
      whole is none
    }

    if is_escaped and c is not '|' | '\\' { fail BadWord.bad_escape }
    match c {
      '|' if not is_escaped => parts.push([])
      '\\' if not is_escaped => is_escaped = true
      else => {
        parts[parts.size - 1].push(letters.get(c) else fail BadWord.missing_letter(c))
        is_escaped = false
      }
    }
  }

  if is_escaped { fail BadWord.bad_escape }
  parts
}

// Returns the word that `split` would read as these parts.
pub fn show(face: Font, parts: Parts) -> Text {
  spec pieces = parts.map(part => chars_of(part, face))
  claim result.chars.remaining() == marked(pieces)

  var word = List<Char>()
  for at, part in parts {
    invariant word == marked(pieces[..at])

    if at > 0 { word.push('|') }
    spec before = word
    for done, glyph in part {
      invariant word == before + escaped(pieces[at][..done])

      c = letter_of(face, glyph)
      if c is '|' | '\\' { word.push('\\') }
      word.push(c)
    }

    proof last_piece_is_marked(pieces[..at + 1])
  }

  Text.from_chars(word)
}

pub fn letter_of(face: Font, glyph: Glyph) -> Char {
  :letter(c) = face.names[glyph] else panic("a word has only letters until it's set")
  c
}

// ## What a spelling means

// Whether `letters` has just the font's letters, each with its own glyph.
pub spec fn is_alphabet(letters: Map<Char, Glyph>, face: Font) -> Bool {
  (every c, glyph in letters { face.names.get(glyph) == :letter(c) }) and every name in face.names {
    if name is :letter(c) { letters.has(c) }
  }
}

// The parts that `typed` stands for, if `begun` is the start of the first one.
pub spec fn parts_in(
  typed: [Char],
  letters: Map<Char, Glyph>,
  begun: [Glyph],
) -> List<List<Glyph>>? {
  decreases typed.size

  match typed {
    [] => [begun]
    ['|', ..] => [begun] + try parts_in(typed[1..], letters, [])
    ['\\', '|' | '\\', ..] => parts_in(typed[2..], letters, begun + [try letters.get(typed[1])])
    ['\\', ..] => none
    [c, ..] => parts_in(typed[1..], letters, begun + [try letters.get(c)])
  }
}

spec fn is_compound_of(word: Str, pieces: [List<Char>], letters: Map<Char, Glyph>) -> Bool {
  pieces.size > 0 and word.chars.remaining() == marked(pieces) and every piece in pieces {
    every c in piece { letters.has(c) }
  }
}

// How a typesetter writes a compound word, with a break between each two of its pieces.
spec fn marked(pieces: [List<Char>]) -> [Char] {
  first = pieces.first() else return []
  escaped(first) + if pieces.size == 1 { [] } else { ['|'] + marked(pieces[1..]) }
}

spec fn escaped(piece: [Char]) -> [Char] {
  piece.flat_map(c => if c is '|' | '\\' { ['\\', c] } else { [c] })
}

spec fn glyphs_of(piece: [Char], letters: Map<Char, Glyph>) -> List<Glyph> {
  piece.map(c => letters.get(c) else 0)
}

pub spec fn chars_of(glyphs: [Glyph], face: Font) -> List<Char> {
  glyphs.map(glyph => char_of(glyph, face))
}

spec fn char_of(glyph: Glyph, face: Font) -> Char {
  if face.names.get(glyph) is some(:letter(c)) { c } else { ' ' }
}

pub spec fn joined(parts: [List<Glyph>]) -> [Glyph] { parts.flat_map(part => part) }
