// What `compile` tells the typesetter about the file that it made.
import unicode
import ./compiler { Compiled }
import ./pairs { PairTable }
import ./widths { Width }

pub fn describe(compiled: Compiled, wanted: [Width], file_size: Size) -> Text {
  face = compiled.font
  var changes = List<List<Text>>()
  for glyph, width in wanted {
    stored = face.widths.width(glyph)
    if stored != width {
      changes.push(["", "{face.names[glyph]}", "{width}", "->", "{stored}"])
    }
  }

  entries = "{face.widths.entries.size} of {face.widths.capacity} table entries"
  """
    {counted(face.names.size, "glyph")} in {file_size} bytes
    replacements: {describe_lists(face.replacements.by_pair)}
    kerns: {describe_lists(face.kerns)}
    widths: {Set.of(wanted).size} different, in {entries}
    largest width error: {counted(compiled.largest_error, "font unit")}
    {unicode.format_table(changes, [:left, :left, :right, :left, :right])}
    """
}

fn describe_lists<A>(by_pair: PairTable<A>) -> Text {
  pair_count = counted(by_pair.list_of.sum(list => by_pair.lists[list].size), "pair")
  instructions = counted(by_pair.lists.sum(list => list.size), "instruction")
  lists = counted(by_pair.lists.count(list => not list.is_empty()), "list")
  "{pair_count}, as {instructions} in {lists}"
}

// Unlike `with_noun`, this adds no commas, so that numbers look as they do in a source.
fn counted(number: Int, noun: Str) -> Text { "{number} {noun}{if number == 1 { "" } else { "s" }}" }
