// Takes a word from what was typed to what's printed for it.
import unicode
import ./breaks { BreakList }
import ./font { Font, spell }
import ./listed_breaks { is_broken_as_listed, with_listed_breaks }
import ./pairs { Glyph }
import ./replacements { Across }
import ./setting { Placed, set, placed_glyphs }
import ./spelling { alphabet, is_alphabet, parts_in, parts_read_back, show, split }

// A word that has been set, and how it's shown, with a | at each break.
pub data Sample { word: Text, placed: List<Placed> }

// All that decides how a word is set, for `set` and `survey` alike.
pub type Setter {
  pub readonly face: Font,
  pub readonly letters: Map<Char, Glyph>,
  pub readonly list: BreakList,
  pub readonly across: Across,
}
  claim is_alphabet(@letters, @face)

pub fn Setter.new(take face: Font, take list: BreakList, take across: Across) -> Setter {
  claim identical(result.face, old face) and identical(result.list, old list)
  claim result.across == old across

  letters = alphabet(face)
  Setter { face, letters, list, across }
}

// Sets a word with its typed breaks and the list's.
pub fn Setter.sample(self, word: Str) -> Sample {
  // No list makes a word fail.
  claim succeeds == (parts_in(word.chars.remaining(), @letters, []) is not none)

  // The word that's shown has just the right breaks, and is set with them.
  claim if succeeds {
    spec typed = split(word, @letters)
    spec broken = with_listed_breaks(@face, @list, typed)
    parts_in(result.word.chars.remaining(), @letters, []) == broken
      and is_broken_as_listed(broken, typed, @face, @list.written)
      and result.placed == set(@face, @across, broken)
      and if @across.is_empty() or broken.size == 1 {
        placed_glyphs(result.placed) == broken.flat_map(part => @face.replacements.apply(part))
      }
  }

  parts = with_listed_breaks(@face, @list, split(word, @letters))
  proof parts_read_back(parts, @face, @letters)
  Sample { word: show(@face, parts), placed: set(@face, @across, parts) }
}

// ## Printing

// Returns a line with the word, its shapes and their total width.
pub fn headline(face: Font, sample: Sample) -> Text {
  shapes = spell(face.names, sample.placed.map(one => one.glyph))
  "{sample.word}: {shapes} = {sample.placed.sum(one => one.width + one.gap)}\n"
}

// Returns the headline, and then a table of the shapes' widths.
pub fn describe(face: Font, sample: Sample) -> Text {
  claim result.starts_with(headline(face, sample))

  var rows: List<List<Text>> = [["", "shape", "width", "gap"]]
  for one in sample.placed {
    gap = if one.gap == 0 { "" } else if one.gap > 0 { "+{one.gap}" } else { "{one.gap}" }
    rows.push(["", "{face.names[one.glyph]}", "{one.width}", gap])
  }

  headline(face, sample) + unicode.format_table(rows, [:left, :left, :right, :right])
}
