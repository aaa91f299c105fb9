// Turns a source into a font, and explains the rules that can't be part of one.
import ./font { Font, spell }
import ./metrics_file
import ./names { Name }
import ./pairs { Glyph, Pair, PairTable, Rule }
import ./replacements { Endless, Replacement }
import ./source { Located, Mistake, Source }
import ./widths { Width }

pub data Compiled { font: Font, largest_error: Int }

pub fn compile(written: Source) -> Compiled {
  // Each pair has just the replacement and the kern that were written for it.
  claim if succeeds {
    result.font.names == written.names
      and result.font.replacements.by_pair.has_just(rules_in(written.replacements))
      and result.font.kerns.has_just(rules_in(written.kerns))
  }

  // The font is one that its file gives back.
  claim if succeeds and written.is_whole() and written.names.all(names.reads_back) {
    metrics_file.is_whole(result.font)
  }

  // Rules are only refused if a pair is written twice, or one doesn't end in time.
  claim if fails {
    pairs.has_conflict(rules_in(written.replacements))
      or pairs.has_conflict(rules_in(written.kerns))
      or any by_pair: PairTable<Replacement> {
        by_pair.has_just(rules_in(written.replacements)) and not replacements.all_end(by_pair)
      }
  }

  // No width is further from what was written than the reported error, and one is that far.
  claim if succeeds {
    every glyph, width in written.widths {
      (result.font.widths.width(glyph) - width).abs() <= result.largest_error
    }
  }

  claim if succeeds and result.largest_error != 0 {
    any glyph, width in written.widths {
      (result.font.widths.width(glyph) - width).abs() == result.largest_error
    }
  }

  // A width only changes by sharing an entry, and then to the middle of those that share it.
  claim if succeeds { result.font.widths.is_centered_on(written.widths) }

  // The table is no larger than was asked for, and no table of that size has a smaller error.
  claim if succeeds {
    result.font.widths.entries.size <= (written.capacity else 256)
  }

  claim if succeeds {
    every rival: List<Width>, error: Width {
      if rival.size <= (written.capacity else 256) and widths.covers(rival, written.widths, error) {
        result.largest_error <= error
      }
    }
  }

  by_pair = build(written.names, written.replacements, "replacement")
  checked = replacements.check(by_pair) catch endless { fail explain(written, endless) }
  kerns = build(written.names, written.kerns, "kern")
  fitted = widths.fit(written.widths, written.capacity else widths.max_capacity)
  largest_error = fitted.largest_error(written.widths)
  Compiled {
    font: Font { names: written.names, widths: fitted, replacements: checked, kerns },
    largest_error,
  }
}

spec fn rules_in<A: Plain>(lines: [Located<A>]) -> [Rule<A>] { lines.map(located => located.rule) }

fn build<A: Key + Plain>(glyph_names: [Name], rules: [Located<A>], noun: Str) -> PairTable<A> {
  pairs.build(glyph_names.size, rules.map(located => located.rule)) catch conflict {
    pair = spell(glyph_names, [conflict.pair.left, conflict.pair.right])
    message = "\"{pair}\" already has a {noun}, on line {rules[conflict.first].line}"
    fail Mistake { line: rules[conflict.second].line, message }
  }
}

// The replacement for a pair, and where it was written.
data Origin { line: Int, replacement: Replacement }

fn explain(written: Source, endless: Endless) -> Mistake {
  match endless {
    :runaway(pair) => {
      spelled = spell(written.names, [pair.left, pair.right])
      limit = replacements.max_steps.with_commas()
      message = "\"{spelled}\" would take more than {limit} replacements to set"
      Mistake { line: origins_of(written, [pair])[pair].line, message }
    }
    :cycle(cycle) => {
      origins = origins_of(written, cycle)
      first = spell(written.names, [cycle[0].left, cycle[0].right])
      var message = "\"{first}\" would be replaced forever:"
      for at, pair in cycle {
        next = cycle[(at + 1) % cycle.size]
        message.add("\n  {describe_step(written.names, pair, origins[pair], next)}")
      }

      Mistake { line: origins[cycle[0]].line, message: message + " again" }
    }
  }
}

fn describe_step(glyph_names: [Name], pair: Pair, origin: Origin, next: Pair) -> Text {
  var made: List<Glyph> = [origin.replacement.glyph]
  if origin.replacement.keep.keeps_left { made.insert(0, pair.left) }
  if origin.replacement.keep.keeps_right { made.push(pair.right) }
  from = spell(glyph_names, [pair.left, pair.right])
  onward = spell(glyph_names, [next.left, next.right])
  "line {origin.line}: \"{from}\" becomes \"{spell(glyph_names, made)}\", which leads to \"{onward}\""
}

// Looks up just the wanted pairs, since rules with large groups have too many to keep.
fn origins_of(written: Source, wanted: [Pair]) -> Map<Pair, Origin> {
  wanted_pairs = Set.of(wanted)
  wanted_lefts = Set.of(wanted.map(pair => pair.left))
  var origins = Map<Pair, Origin>()
  for located in written.replacements {
    origin = Origin { line: located.line, replacement: located.rule.action }
    for left in located.rule.lefts.filter(glyph => wanted_lefts.has(glyph)) {
      for right in located.rule.rights {
        pair = Pair { left, right }
        if wanted_pairs.has(pair) { origins[pair] = origin }
      }
    }
  }

  origins
}
