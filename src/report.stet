// What `compile` tells the typesetter about the file that it made.
import unicode
import ./compiler { Compiled }
import ./pairs { PairTable }
import ./widths { Width }

pub fn describe(compiled: Compiled, wanted: [Width], file_size: Size) -> Text {
  face = compiled.font
  var changes = List<List<Text>>()
  for glyph, width in wanted {
    stored = face.widths.width(glyph)
    if stored != width {
      changes.push(["", "{face.names[glyph]}", "{width}", "->", "{stored}"])
    }
  }

  """
    {face.names.size.with_noun("glyph", "glyphs")} in {file_size} bytes
    replacements: {describe_lists(face.replacements.by_pair)}
    kerns: {describe_lists(face.kerns)}
    widths: {Set.of(wanted).size} different, in {face.widths.entries.size} of {face.widths.capacity} table entries
    largest width error: {compiled.largest_error.with_noun("font unit", "font units")}
    {unicode.format_table(changes, [:left, :left, :right, :left, :right])}
    """
}

fn describe_lists<A>(by_pair: PairTable<A>) -> Text {
  pair_count = by_pair.list_of.sum(list => by_pair.lists[list].size).with_noun("pair", "pairs")
  instructions = by_pair.lists.sum(list => list.size).with_noun("instruction", "instructions")
  lists = by_pair.lists.count(list => not list.is_empty()).with_noun("list", "lists")
  "{pair_count}, as {instructions} in {lists}"
}
