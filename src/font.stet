// All that a metrics file holds.
import ./names { Name }
import ./pairs { Glyph, PairTable }
import ./replacements { Replacements }
import ./widths { WidthTable }

// The font units that a kern adds between two glyphs.
pub type Gap = i32

pub data Font {
  names: List<Name>,
  widths: WidthTable,
  replacements: Replacements,
  kerns: PairTable<Gap>,
}

pub fn Font.glyphs_by_name(self) -> Map<Name, Glyph> {
  var glyph_of = Map<Name, Glyph>()
  for glyph, name in @names { glyph_of[name] = glyph }
  glyph_of
}

// Returns the glyphs' names, with spaces between them.
pub fn spell(glyph_names: [Name], glyphs: [Glyph]) -> Text {
  glyphs.map(glyph => "{glyph_names[glyph]}").join(" ")
}
