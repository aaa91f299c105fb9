// What the typesetter is told about replacements that don't end, in a source or in a file.
import ./font { spell }
import ./names { Name }
import ./pairs { Glyph, Pair, PairTable }
import ./replacements { Endless, Replacement }

// `label` gives the text that goes before a pair's step of a loop.
pub fn describe(
  endless: Endless,
  glyph_names: [Name],
  by_pair: PairTable<Replacement>,
  label: fn(Pair) -> Text,
) -> Text {
  match endless {
    :runaway(pair) => {
      limit = replacements.max_steps.with_commas()
      "{quote(glyph_names, pair)} would take more than {limit} replacements to set"
    }
    :cycle(cycle) => {
      var message = "{quote(glyph_names, cycle[0])} would be replaced forever:"
      for at, pair in cycle {
        made = spell(glyph_names, made_from(by_pair, pair))
        next = cycle[(at + 1) % cycle.size]
        message.add("\n  {label(pair)}{quote(glyph_names, pair)} becomes \"{made}\"")
        message.add(", which leads to {quote(glyph_names, next)}")
      }

      message + " again"
    }
  }
}

fn quote(glyph_names: [Name], pair: Pair) -> Text {
  "\"{spell(glyph_names, [pair.left, pair.right])}\""
}

fn made_from(by_pair: PairTable<Replacement>, pair: Pair) -> List<Glyph> {
  replacement = by_pair.find(pair) else panic("only a pair with a rule can be in a loop")
  var made: List<Glyph> = [replacement.glyph]
  if replacement.keep.keeps_left { made.insert(0, pair.left) }
  if replacement.keep.keeps_right { made.push(pair.right) }
  made
}
