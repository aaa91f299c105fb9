// Turns a font back into a source.
import ./font { Font, spell }
import ./metrics_file
import ./pairs { PairTable, Rule }

// Glyphs that share an instruction list come out together, on the left of its rules.
pub fn decompile(face: Font) -> Text {
  glyphs = List.filled_by(
    face.names.size,
    glyph => "glyph {face.names[glyph]} {face.widths.width(glyph)}\n",
  )
  replacements = face.replacements.by_pair.rules().map(rule => {
    keeping = if rule.action.keep is :neither { "" } else { " keeping {rule.action.keep.name}" }
    "replace {spell_pairs(face, rule)} with {face.names[rule.action.glyph]}{keeping}\n"
  })

  kerns = face.kerns.rules().map(rule => "kern {spell_pairs(face, rule)} by {rule.action}\n")

  var text = "width-table {face.widths.capacity}\n"
  for lines in [glyphs, replacements, kerns] {
    if not lines.is_empty() { text.add("\n" + lines.join("")) }
  }

  text
}

fn spell_pairs<A>(face: Font, rule: Rule<A>) -> Text {
  "{spell(face.names, rule.lefts)} and {spell(face.names, rule.rights)}"
}

// Whether `file`, which holds `face`, is laid out as `compile` would do it. Only then does its
// source compile to the same bytes, since a source can't say how a file is laid out.
pub fn comes_back(file: [u8], face: Font) -> Bool {
  entries = face.widths.entries
  used = Set.of(face.widths.entry_of.map(entry => entries[entry])).keys()
  entries == used.sorted()
    and has_lists_as_built(face.replacements.by_pair)
    and has_lists_as_built(face.kerns)
    // A number may be padded, or a letter spelled by its code.
    and metrics_file.encode(face) == file
}

// Whether the lists all differ, are all used, and are in the order that glyphs first use them.
fn has_lists_as_built<A: Key + Plain>(by_pair: PairTable<A>) -> Bool {
  Set.of(by_pair.lists).size == by_pair.lists.size
    and Set.of(by_pair.list_of).keys() == List.filled_by(by_pair.lists.size, list => Size(list))
}
