// Sets a word: first its replacements, part by part, and then the gaps between the shapes.
part proofs/setting

import unicode
import ./breaks { BreakList, is_listed }
import ./font { Font, Gap, spell }
import ./names { Name }
import ./pairs { Glyph, Pair }
import ./patterns { Pattern }
import ./replacements { Across, Replacements, may_cross }
import ./widths { Width }

// A word's letters, split at its breaks.
pub type Parts = List<List<Glyph>>

// A shape in a word that has been set, and the gap after it.
pub data Placed { glyph: Glyph, width: Width, gap: Gap }

// A word that has been set, and how it's shown, with a | at each break.
pub data Sample { word: Text, placed: List<Placed> }

pub type BadWord = missing_letter(Char) | bad_escape

pub BadWord is Shown {
  fn text(self) -> Text {
    match self {
      :missing_letter(c) => "the font has no letter \"{Name.letter(c)}\""
      :bad_escape => `a \ has to be followed by | or \`
    }
  }
}

// The glyph for each character that a word may have.
pub fn alphabet(face: Font) -> Map<Char, Glyph> {
  claim every c, glyph in result { face.names.get(glyph) == :letter(c) }
  claim every name in face.names {
    if name is :letter(c) { result.has(c) }
  }

  var letters = Map<Char, Glyph>()
  for glyph, name in face.names {
    if name is :letter(c) { letters[c] = glyph }
  }

  letters
}

// Sets a word with its typed breaks and the list's. `letters` is the font's alphabet.
pub fn sample(
  face: Font,
  letters: Map<Char, Glyph>,
  list: BreakList,
  across: Across,
  word: Str,
) -> Sample {
  proved require is_alphabet(letters, face)

  // No list makes a word fail.
  claim succeeds == (parts_in(word.chars.remaining(), letters, []) is not none)

  // The word that's shown has just the right breaks, and is set with them.
  claim if succeeds {
    spec typed = split(word, letters)
    spec shown = with_listed_breaks(face, list, typed)
    parts_in(result.word.chars.remaining(), letters, []) == shown
      and is_broken_as_listed(shown, typed, face, list.written)
      and result.placed == set(face, across, shown)
      and if across.is_empty() or shown.size == 1 {
        shapes_of(result.placed) == shown.flat_map(part => face.replacements.apply(part))
      }
  }

  parts = with_listed_breaks(face, list, split(word, letters))
  proof parts_read_back(parts, face, letters)
  Sample { word: show(face, parts), placed: set(face, across, parts) }
}

pub spec fn is_alphabet(letters: Map<Char, Glyph>, face: Font) -> Bool {
  every c, glyph in letters { face.names.get(glyph) == :letter(c) }
}

// Whether `parts` has the letters and the breaks of `typed`, and one more break at just the listed
// places that had none.
spec fn is_broken_as_listed(
  parts: [List<Glyph>],
  typed: [List<Glyph>],
  face: Font,
  written: [Pattern],
) -> Bool {
  joined(parts) == joined(typed) and every place in 0..=joined(typed).size {
    breaks_at(parts, place)
      == max(breaks_at(typed, place), Int(is_listed(written, chars_of(joined(typed), face), place)))
  }
}

// The number of breaks that have `place` letters before them.
spec fn breaks_at(parts: [List<Glyph>], place: Int) -> Int {
  claim result >= 0
  claim if place > joined(parts).size { result == 0 }

  if parts.size < 2 { return 0 }
  earlier = parts[..parts.size - 1]
  breaks_at(earlier, place) + Int(joined(earlier).size == place)
}

spec fn joined(parts: [List<Glyph>]) -> [Glyph] { parts.flat_map(part => part) }

spec fn chars_of(glyphs: [Glyph], face: Font) -> List<Char> {
  glyphs.map(glyph => char_of(glyph, face))
}

spec fn char_of(glyph: Glyph, face: Font) -> Char {
  if face.names.get(glyph) is some(:letter(c)) { c } else { ' ' }
}

fn with_listed_breaks(face: Font, list: BreakList, typed: Parts) -> Parts {
  claim is_broken_as_listed(result, typed, face, list.written)

  word = typed.flat_map(part => part).map(glyph => letter_of(face, glyph))
  prove word == chars_of(joined(typed), face)
  add_breaks(typed, list.decide(word))
}

// Adds a break before each letter that `wanted` says has one, unless one was typed there.
fn add_breaks(typed: Parts, wanted: [Bool]) -> Parts {
  proved require wanted.size == joined(typed).size, wanted.first() != true

  claim joined(result) == joined(typed)
  claim every place in 0..=wanted.size {
    breaks_at(result, place) == max(breaks_at(typed, place), Int(wanted.get(place) == true))
  }

  var parts: Parts = [], done = 0
  for at, part in typed {
    invariant joined(parts) == joined(typed[..at]) and done == joined(parts).size
    invariant parts.is_empty() == (at == 0)
    invariant every place in 0..=wanted.size {
      breaks_at(parts, place)
        == max(breaks_at(typed[..at], place), Int(place < done and wanted.get(place) == true))
    }

    push_part(edit parts, part, wanted[done..])
    done += part.size
  }

  parts
}

// Adds a part that was typed, split before each later letter that `wanted` says.
fn push_part(edit parts: Parts, part: [Glyph], wanted: [Bool]) {
  proved require part.size <= wanted.size

  spec start = joined(old parts).size
  claim parts.size > 0 and joined(parts) == joined(old parts) + part
  claim every place: Int {
    breaks_at(parts, place)
      == breaks_at(old parts + [[]], place)
        + Int(start < place < start + part.size and wanted[place - start])
  }

  parts.push([])
  for at, glyph in part {
    invariant parts.size > 0 and joined(parts) == joined(old parts) + part[..at]

    if at > 0 and wanted[at] { parts.push([]) }
    parts[parts.size - 1].push(glyph)
  }
}

// Returns the word that `split` would read as these parts.
fn show(face: Font, parts: Parts) -> Text {
  spec pieces = parts.map(part => chars_of(part, face))
  claim result.chars.remaining() == marked(pieces)

  var word = List<Char>()
  for at, part in parts {
    invariant word == marked(pieces[..at])

    if at > 0 { word.push('|') }
    spec before = word
    for done, glyph in part {
      invariant word == before + escaped(pieces[at][..done])

      c = letter_of(face, glyph)
      if c is '|' | '\\' { word.push('\\') }
      word.push(c)
    }

    proof last_piece_is_marked(pieces[..at + 1])
  }

  Text.from_chars(word)
}

fn letter_of(face: Font, glyph: Glyph) -> Char {
  :letter(c) = face.names[glyph] else panic("a word has only letters until it's set")
  c
}

// A | marks a break. \| and \\ are the letters | and \.
pub fn split(word: Str, letters: Map<Char, Glyph>) -> Parts {
  claim succeeds == (parts_in(word.chars.remaining(), letters, []) is not none)
  claim if succeeds { parts_in(word.chars.remaining(), letters, []) == result }
  claim if succeeds {
    every part in result {
      every glyph in part {
        any _, known in letters { known == glyph }
      }
    }
  }

  spec whole = parts_in(word.chars.remaining(), letters, [])
  var parts: Parts = [[]], is_escaped = false
  for c in word.chars {
    spec unread = if is_escaped {
      ['\\'] + _rest.chars.remaining()
    } else {
      _rest.chars.remaining()
    }

    invariant if parts_in(unread, letters, parts[parts.size - 1]) is some(later) {
      whole == parts[..parts.size - 1] + later
    } else {
      whole is none
    }

    if is_escaped and c is not '|' | '\\' { fail BadWord.bad_escape }
    match c {
      '|' if not is_escaped => parts.push([])
      '\\' if not is_escaped => is_escaped = true
      else => {
        parts[parts.size - 1].push(letters.get(c) else fail BadWord.missing_letter(c))
        is_escaped = false
      }
    }
  }

  if is_escaped { fail BadWord.bad_escape }
  parts
}

// The parts that `typed` stands for, if `begun` is the start of the first one.
spec fn parts_in(typed: [Char], letters: Map<Char, Glyph>, begun: [Glyph]) -> List<List<Glyph>>? {
  decreases typed.size

  match typed {
    [] => [begun]
    ['|', ..] => [begun] + try parts_in(typed[1..], letters, [])
    ['\\', '|' | '\\', ..] => parts_in(typed[2..], letters, begun + [try letters.get(typed[1])])
    ['\\', ..] => none
    [c, ..] => parts_in(typed[1..], letters, begun + [try letters.get(c)])
  }
}

// How a typesetter writes a compound word, with a break between each two of its pieces.
spec fn marked(pieces: [List<Char>]) -> [Char] {
  first = pieces.first() else return []
  escaped(first) + if pieces.size == 1 { [] } else { ['|'] + marked(pieces[1..]) }
}

spec fn escaped(piece: [Char]) -> [Char] {
  piece.flat_map(c => if c is '|' | '\\' { ['\\', c] } else { [c] })
}

spec fn glyphs_of(piece: [Char], letters: Map<Char, Glyph>) -> List<Glyph> {
  piece.map(c => letters.get(c) else 0)
}

// Whatever letters a compound has, it's split into just the pieces that were marked.
pub proof fn breaks_are_found(word: Str, pieces: [List<Char>], letters: Map<Char, Glyph>) {
  require pieces.size > 0, word.chars.remaining() == marked(pieces)
  require every piece in pieces {
    every c in piece { letters.has(c) }
  }

  claim split(word, letters) == pieces.map(piece => glyphs_of(piece, letters))

  pieces_read_back(pieces, letters)
}

pub fn set(face: Font, across: Across, parts: Parts) -> List<Placed> {
  claim shapes_of(result) == shapes_in(face.replacements, across, parts)

  // Each part has just the shapes that it would have alone, if there's no break, or if nothing but
  // ligatures and unused glyphs is named.
  claim if parts.size == 1 or nothing_crosses(face.replacements, across) {
    shapes_of(result) == parts.flat_map(letters => face.replacements.apply(letters))
  }

  // Whatever is named, there's a shape for each part that has a letter.
  claim result.size >= parts.count(letters => not letters.is_empty())

  // Whatever the rules are, letters with a break between each two stay those letters, unless a
  // named shape may be made at a break.
  claim if nothing_crosses(face.replacements, across) and parts.all(letters => letters.size <= 1) {
    shapes_of(result) == parts.flat_map(letters => letters)
  }

  // Each shape has its own width, and the kern that it has with the next one, even across a break.
  claim every at, placed in result {
    placed.width == face.widths.width(placed.glyph)
      and placed.gap
        == if at + 1 == result.size {
          0
        } else {
          face.kerns.find(Pair { left: placed.glyph, right: result[at + 1].glyph }) else 0
        }
  }

  claim terminates

  shapes = shapes_for(face.replacements, across, parts)
  List.filled_by(shapes.size, at => {
    Placed {
      glyph: shapes[at],
      width: face.widths.width(shapes[at]),
      gap: gap_after(face, shapes, at),
    }
  })
}

fn shapes_for(rules: Replacements, across: Across, parts: Parts) -> List<Glyph> {
  claim result == shapes_in(rules, across, parts)
  claim if parts.size == 1 or nothing_crosses(rules, across) {
    result == parts.flat_map(letters => rules.apply(letters))
  }

  claim if nothing_crosses(rules, across) and parts.all(letters => letters.size <= 1) {
    result == parts.flat_map(letters => letters)
  }

  claim result.size >= parts.count(letters => not letters.is_empty())
  claim terminates

  var shapes = List<Glyph>()
  for at, part in parts {
    invariant if parts.size == 1 or nothing_crosses(rules, across) {
      shapes == parts[..at].flat_map(letters => rules.apply(letters))
    }

    invariant shapes.size >= parts[..at].count(letters => not letters.is_empty())

    add_shapes(edit shapes, rules, across, part)
  }

  shapes
}

// Adds a part's shapes to those before its break. Its first letter meets the last of those first.
fn add_shapes(edit shapes: List<Glyph>, rules: Replacements, across: Across, part: [Glyph]) {
  claim shapes == followed_by(rules, across, old shapes, part)
  claim if (old shapes).is_empty() or nothing_crosses(rules, across) {
    shapes == old shapes + rules.apply(part)
  }

  claim shapes.size >= (old shapes).size + Int(not part.is_empty())
  claim terminates

  if across.is_empty() or shapes.is_empty() or part.is_empty() {
    shapes.append(rules.apply(part))
    return
  }

  left = shapes.remove(shapes.size - 1)
  met = rules.apply_at_break(Pair { left, right: part[0] }, across)
  shapes.extend(met[..met.size - 1])
  shapes.append(rules.apply(met[met.size - 1..] + part[1..]))
}

// The shapes of a word, which is read from its first part to its last.
spec fn shapes_in(rules: Replacements, across: Across, parts: [List<Glyph>]) -> [Glyph] {
  last = parts.last() else return []
  followed_by(rules, across, shapes_in(rules, across, parts[..parts.size - 1]), last)
}

// The shapes of a word that has `shapes` before its last break, and the letters of `part` after it.
spec fn followed_by(
  rules: Replacements,
  across: Across,
  shapes: [Glyph],
  part: [Glyph],
) -> [Glyph] {
  first = part.first() else return shapes
  reached = shapes.last() else return rules.apply(part)
  pair = Pair { left: reached, right: first }
  if not may_cross(rules.by_pair, across, pair) { return shapes + rules.apply(part) }

  met = rules.apply_at_break(pair, across)
  after_break = met.last() else return []  // `apply_at_break` claims that it has one.
  shapes[..shapes.size - 1] + met[..met.size - 1] + rules.apply([after_break] + part[1..])
}

spec fn nothing_crosses(rules: Replacements, across: Across) -> Bool {
  every pair: Pair { not may_cross(rules.by_pair, across, pair) }
}

// A word with no break is set the same, whatever is named.
pub proof fn names_need_a_break(face: Font, across: Across, others: Across, parts: Parts) {
  require parts.size == 1

  claim if set(face, across, parts) returns _ and set(face, others, parts) returns _ {
    set(face, across, parts) == set(face, others, parts)
  }
}

fn gap_after(face: Font, shapes: [Glyph], at: Int) -> Gap {
  right = shapes.get(at + 1) else return 0
  face.kerns.find(Pair { left: shapes[at], right }) else 0
}

spec fn shapes_of(word: [Placed]) -> [Glyph] { word.map(placed => placed.glyph) }

// Returns a line with the word, its shapes and their total width.
pub fn headline(face: Font, shown: Sample) -> Text {
  shapes = spell(face.names, shown.placed.map(one => one.glyph))
  "{shown.word}: {shapes} = {shown.placed.sum(one => one.width + one.gap)}\n"
}

// Returns the headline, and then a table of the shapes' widths.
pub fn describe(face: Font, shown: Sample) -> Text {
  claim result.starts_with(headline(face, shown))

  var rows: List<List<Text>> = [["", "shape", "width", "gap"]]
  for one in shown.placed {
    gap = if one.gap == 0 { "" } else if one.gap > 0 { "+{one.gap}" } else { "{one.gap}" }
    rows.push(["", "{face.names[one.glyph]}", "{one.width}", gap])
  }

  headline(face, shown) + unicode.format_table(rows, [:left, :left, :right, :right])
}
