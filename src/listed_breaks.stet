// Adds the breaks that a list decides to those that were typed in a word.
import ./breaks { BreakList, is_listed }
import ./font { Font }
import ./pairs { Glyph }
import ./patterns { Pattern }
import ./spelling { Parts, chars_of, joined, letter_of }

pub fn with_listed_breaks(face: Font, list: BreakList, typed: Parts) -> Parts {
  claim is_broken_as_listed(result, typed, face, list.written)
  claim result.is_empty() == typed.is_empty()

  word = typed.flat_map(part => part).map(glyph => letter_of(face, glyph))
  prove word == chars_of(joined(typed), face)
  add_breaks(typed, list.decide(word))
}

// Adds a break before each letter that `wanted` says has one, unless one was typed there.
fn add_breaks(typed: Parts, wanted: [Bool]) -> Parts {
  proved require wanted.size == joined(typed).size, wanted.first() != true

  claim joined(result) == joined(typed) and result.is_empty() == typed.is_empty()
  claim every place in 0..=wanted.size {
    breaks_at(result, place) == max(breaks_at(typed, place), Int(wanted.get(place) == true))
  }

  var parts: Parts = [], done = 0
  for at, part in typed {
    invariant joined(parts) == joined(typed[..at]) and done == joined(parts).size
    invariant parts.is_empty() == (at == 0)
    invariant every place in 0..=wanted.size {
      breaks_at(parts, place)
        == max(breaks_at(typed[..at], place), Int(place < done and wanted.get(place) == true))
    }

    push_part(edit parts, part, wanted[done..])
    done += part.size
  }

  parts
}

// Adds a part that was typed, split before each later letter that `wanted` says.
fn push_part(edit parts: Parts, part: [Glyph], wanted: [Bool]) {
  proved require part.size <= wanted.size

  spec start = joined(old parts).size
  claim parts.size > 0 and joined(parts) == joined(old parts) + part
  claim every place: Int {
    breaks_at(parts, place)
      == breaks_at(old parts + [[]], place)
        + Int(start < place < start + part.size and wanted[place - start])
  }

  parts.push([])
  for at, glyph in part {
    invariant parts.size > 0 and joined(parts) == joined(old parts) + part[..at]

    if at > 0 and wanted[at] { parts.push([]) }
    parts[parts.size - 1].push(glyph)
  }
}

// ## Where the breaks belong

// Whether `parts` has the letters and the breaks of `typed`, and one more break at just the listed
// places that had none.
pub spec fn is_broken_as_listed(
  parts: [List<Glyph>],
  typed: [List<Glyph>],
  face: Font,
  written: [Pattern],
) -> Bool {
  joined(parts) == joined(typed) and every place in 0..=joined(typed).size {
    breaks_at(parts, place)
      == max(breaks_at(typed, place), Int(is_listed(written, chars_of(joined(typed), face), place)))
  }
}

// The number of breaks that have `place` letters before them.
spec fn breaks_at(parts: [List<Glyph>], place: Int) -> Int {
  claim result >= 0
  claim if place > joined(parts).size { result == 0 }

  if parts.size < 2 { return 0 }
  earlier = parts[..parts.size - 1]
  breaks_at(earlier, place) + Int(joined(earlier).size == place)
}
