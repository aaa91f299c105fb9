// Sets a word: first its replacements, part by part, and then the gaps between the shapes.
import unicode
import ./font { Font, Gap, spell }
import ./names { Name }
import ./pairs { Glyph, Pair }
import ./widths { Width }

// A word's letters, split at the breaks that the typesetter marked.
pub type Parts = List<List<Glyph>>

// A shape in a word that has been set, and the gap after it.
pub data Placed { glyph: Glyph, width: Width, gap: Gap }

pub type BadWord = missing_letter(Char) | bad_escape

pub BadWord is Shown {
  fn text(self) -> Text {
    match self {
      :missing_letter(c) => "the font has no letter \"{Name.letter(c)}\""
      :bad_escape => `a \ has to be followed by | or \`
    }
  }
}

// The glyph for each character that a word may have.
pub fn alphabet(face: Font) -> Map<Char, Glyph> {
  var letters = Map<Char, Glyph>()
  for glyph, name in face.names {
    if name is :letter(c) { letters[c] = glyph }
  }

  letters
}

// A | marks a break. \| and \\ are the letters | and \.
pub fn split(word: Str, letters: Map<Char, Glyph>) -> Parts {
  var parts: Parts = [[]], is_escaped = false
  for c in word.chars {
    if is_escaped and c is not '|' | '\\' { fail BadWord.bad_escape }
    match c {
      '|' if not is_escaped => parts.push([])
      '\\' if not is_escaped => is_escaped = true
      else => {
        parts[parts.size - 1].push(letters.get(c) else fail BadWord.missing_letter(c))
        is_escaped = false
      }
    }
  }

  if is_escaped { fail BadWord.bad_escape }
  parts
}

pub fn set(face: Font, parts: Parts) -> List<Placed> {
  // Each part has just the shapes that it would have alone.
  claim shapes_of(result) == parts.flat_map(letters => face.replacements.apply(letters))

  // Whatever the rules are, letters with a break between each two stay those letters.
  claim if parts.all(letters => letters.size <= 1) {
    shapes_of(result) == parts.flat_map(letters => letters)
  }

  claim terminates

  shapes = parts.flat_map(letters => face.replacements.apply(letters))
  List.filled_by(shapes.size, at => {
    Placed {
      glyph: shapes[at],
      width: face.widths.width(shapes[at]),
      gap: gap_after(face, shapes, at),
    }
  })
}

fn gap_after(face: Font, shapes: [Glyph], at: Int) -> Gap {
  right = shapes.get(at + 1) else return 0
  face.kerns.find(Pair { left: shapes[at], right }) else 0
}

spec fn shapes_of(word: [Placed]) -> [Glyph] { word.map(placed => placed.glyph) }

// Returns a line with the word and its shapes, and then a table of their widths.
pub fn describe(face: Font, word: Str, placed: [Placed]) -> Text {
  var rows: List<List<Text>> = [["", "shape", "width", "gap"]]
  for one in placed {
    gap = if one.gap == 0 { "" } else if one.gap > 0 { "+{one.gap}" } else { "{one.gap}" }
    rows.push(["", "{face.names[one.glyph]}", "{one.width}", gap])
  }

  shapes = spell(face.names, placed.map(one => one.glyph))
  total = placed.sum(one => one.width + one.gap)
  "{word}: {shapes} = {total}\n" + unicode.format_table(rows, [:left, :left, :right, :right])
}
