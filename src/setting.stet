// Makes a word's shapes: first its replacements, part by part, and then the widths and the gaps.
import ./font { Font, Gap }
import ./pairs { Glyph, Pair }
import ./replacements { Across, Replacements, may_cross }
import ./spelling { Parts }
import ./widths { Width }

// A shape in a word that has been set, and the gap after it.
pub data Placed { glyph: Glyph, width: Width, gap: Gap }

pub fn set(face: Font, across: Across, parts: Parts) -> List<Placed> {
  claim placed_glyphs(result) == expected_shapes(face.replacements, across, parts)

  // Each part has just the shapes that it would have alone, if there's no break, or if nothing but
  // ligatures and unused glyphs is named.
  claim if parts.size == 1 or nothing_crosses(face.replacements, across) {
    placed_glyphs(result) == parts.flat_map(letters => face.replacements.apply(letters))
  }

  // Whatever is named, there's a shape for each part that has a letter.
  claim result.size >= parts.count(letters => not letters.is_empty())

  // Whatever the rules are, letters with a break between each two stay those letters, unless a
  // named shape may be made at a break.
  claim if nothing_crosses(face.replacements, across) and parts.all(letters => letters.size <= 1) {
    placed_glyphs(result) == parts.flat_map(letters => letters)
  }

  // Each shape has its own width, and the kern that it has with the next one, even across a break.
  claim every at, placed in result {
    placed.width == face.widths.width(placed.glyph)
      and placed.gap
        == if at + 1 == result.size {
          0
        } else {
          face.kerns.find(Pair { left: placed.glyph, right: result[at + 1].glyph }) else 0
        }
  }

  claim terminates

  shapes = make_shapes(face.replacements, across, parts)
  List.filled_by(shapes.size, at => {
    Placed {
      glyph: shapes[at],
      width: face.widths.width(shapes[at]),
      gap: gap_after(face, shapes, at),
    }
  })
}

fn make_shapes(rules: Replacements, across: Across, parts: Parts) -> List<Glyph> {
  claim result == expected_shapes(rules, across, parts)
  claim if parts.size == 1 or nothing_crosses(rules, across) {
    result == parts.flat_map(letters => rules.apply(letters))
  }

  claim if nothing_crosses(rules, across) and parts.all(letters => letters.size <= 1) {
    result == parts.flat_map(letters => letters)
  }

  claim result.size >= parts.count(letters => not letters.is_empty())
  claim terminates

  var shapes = List<Glyph>()
  for at, part in parts {
    invariant if parts.size == 1 or nothing_crosses(rules, across) {
      shapes == parts[..at].flat_map(letters => rules.apply(letters))
    }

    invariant shapes.size >= parts[..at].count(letters => not letters.is_empty())

    add_shapes(edit shapes, rules, across, part)
  }

  shapes
}

// Adds a part's shapes to those before its break. Its first letter meets the last of those first.
fn add_shapes(edit shapes: List<Glyph>, rules: Replacements, across: Across, part: [Glyph]) {
  claim shapes == followed_by(rules, across, old shapes, part)
  claim if (old shapes).is_empty() or nothing_crosses(rules, across) {
    shapes == old shapes + rules.apply(part)
  }

  claim shapes.size >= (old shapes).size + Int(not part.is_empty())
  claim terminates

  if across.is_empty() or shapes.is_empty() or part.is_empty() {
    shapes.append(rules.apply(part))
    return
  }

  left = shapes.remove(shapes.size - 1)
  met = rules.apply_at_break(Pair { left, right: part[0] }, across)
  shapes.extend(met[..met.size - 1])
  shapes.append(rules.apply(met[met.size - 1..] + part[1..]))
}

fn gap_after(face: Font, shapes: [Glyph], at: Int) -> Gap {
  right = shapes.get(at + 1) else return 0
  face.kerns.find(Pair { left: shapes[at], right }) else 0
}

// ## What the shapes should be

// The shapes of a word, which is read from its first part to its last.
spec fn expected_shapes(rules: Replacements, across: Across, parts: [List<Glyph>]) -> [Glyph] {
  last = parts.last() else return []
  followed_by(rules, across, expected_shapes(rules, across, parts[..parts.size - 1]), last)
}

// The shapes of a word that has `shapes` before its last break, and the letters of `part` after it.
spec fn followed_by(
  rules: Replacements,
  across: Across,
  shapes: [Glyph],
  part: [Glyph],
) -> [Glyph] {
  first = part.first() else return shapes
  reached = shapes.last() else return rules.apply(part)
  pair = Pair { left: reached, right: first }
  if not may_cross(rules.by_pair, across, pair) { return shapes + rules.apply(part) }

  met = rules.apply_at_break(pair, across)
  after_break = met.last() else return []  // `apply_at_break` claims that it has one.
  shapes[..shapes.size - 1] + met[..met.size - 1] + rules.apply([after_break] + part[1..])
}

spec fn nothing_crosses(rules: Replacements, across: Across) -> Bool {
  every pair: Pair { not may_cross(rules.by_pair, across, pair) }
}

pub spec fn placed_glyphs(word: [Placed]) -> [Glyph] { word.map(placed => placed.glyph) }

// A word with no break is set the same, whatever is named.
pub proof fn names_need_a_break(face: Font, across: Across, others: Across, parts: Parts) {
  require parts.size == 1

  claim if set(face, across, parts) returns _ and set(face, others, parts) returns _ {
    set(face, across, parts) == set(face, others, parts)
  }
}
