// Turns a font back into a source.
import ./font { Font, spell }
import ./pairs { Rule }

// Glyphs that share an instruction list come out together, on the left of its rules.
pub fn decompile(face: Font) -> Text {
  glyphs = List.filled_by(
    face.names.size,
    glyph => "glyph {face.names[glyph]} {face.widths.width(glyph)}\n",
  )
  replacements = face.replacements.by_pair.rules().map(rule => {
    keeping = if rule.action.keep is :neither { "" } else { " keeping {rule.action.keep.name}" }
    "replace {spell_pairs(face, rule)} with {face.names[rule.action.glyph]}{keeping}\n"
  })

  kerns = face.kerns.rules().map(rule => "kern {spell_pairs(face, rule)} by {rule.action}\n")

  var text = "width-table {face.widths.capacity}\n"
  for lines in [glyphs, replacements, kerns] {
    if not lines.is_empty() { text.add("\n" + lines.join("")) }
  }

  text
}

fn spell_pairs<A>(face: Font, rule: Rule<A>) -> Text {
  "{spell(face.names, rule.lefts)} and {spell(face.names, rule.rights)}"
}
