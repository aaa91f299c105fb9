// What the typesetter is told about replacements that don't end, in a source or in a file.
import ./font { spell }
import ./names { Name }
import ./pairs { Glyph, Pair, PairTable }
import ./replacements { Endless, Replacement }

// `label` gives the text that goes before each of a loop's pairs.
pub fn describe(
  endless: Endless,
  glyph_names: [Name],
  by_pair: PairTable<Replacement>,
  label: fn(Pair) -> Text,
) -> Text {
  match endless {
    :runaway(pair) => {
      limit = replacements.max_replacements.with_commas()
      "{quote(glyph_names, pair)} would take more than {limit} replacements to set"
    }
    :cycle(steps) => {
      var message = "{quote(glyph_names, steps[0].pair)} would be replaced forever:"
      for at, step in steps {
        next = steps[(at + 1) % steps.size].pair
        message.add("\n  {label(step.pair)}{becomes(glyph_names, by_pair, step.pair)}")
        message.add(", which leads to {quote(glyph_names, next)}")
        if at == steps.size - 1 { message.add(" again") }
        for pair in step.on_the_way {
          message.add("\n    on the way, {label(pair)}{becomes(glyph_names, by_pair, pair)}")
        }
      }

      message
    }
  }
}

fn becomes(glyph_names: [Name], by_pair: PairTable<Replacement>, pair: Pair) -> Text {
  "{quote(glyph_names, pair)} becomes \"{spell(glyph_names, made_from(by_pair, pair))}\""
}

fn quote(glyph_names: [Name], pair: Pair) -> Text {
  "\"{spell(glyph_names, [pair.left, pair.right])}\""
}

fn made_from(by_pair: PairTable<Replacement>, pair: Pair) -> List<Glyph> {
  replacement = by_pair.find(pair) else panic("only a pair with a rule can be in a loop")
  var made: List<Glyph> = [replacement.glyph]
  if replacement.keep.keeps_left { made.insert(0, pair.left) }
  if replacement.keep.keeps_right { made.push(pair.right) }
  made
}
