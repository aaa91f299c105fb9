// Turns a source into a font, and explains the rules that can't be part of one.
import ./font { Font, spell }
import ./metrics_file
import ./names { Name }
import ./pairs { Glyph, Pair, PairTable, Rule }
import ./replacements { Endless, Replacement }
import ./source { Located, Mistake, Source }
import ./widths { Width }

pub data Compiled { font: Font, largest_error: Int }

pub fn compile(written: Source) -> Compiled {
  // Each pair has just the replacement and the kern that were written for it.
  claim if succeeds {
    result.font.names == written.names
      and result.font.replacements.by_pair.has_just(rules_in(written.replacements))
      and result.font.kerns.has_just(rules_in(written.kerns))
  }

  // The font is one that its file gives back.
  claim if succeeds and written.is_whole() and written.names.all(names.reads_back) {
    metrics_file.is_whole(result.font)
  }

  // Rules are only refused if a pair is written twice, or one doesn't end in time.
  claim if fails {
    pairs.has_conflict(rules_in(written.replacements))
      or pairs.has_conflict(rules_in(written.kerns))
      or any by_pair: PairTable<Replacement> {
        by_pair.has_just(rules_in(written.replacements)) and not replacements.all_end(by_pair)
      }
  }

  // No width is further from what was written than the reported error, and one is that far.
  claim if succeeds {
    every glyph, width in written.widths {
      (result.font.widths.width(glyph) - width).abs() <= result.largest_error
    }
  }

  claim if succeeds and result.largest_error != 0 {
    any glyph, width in written.widths {
      (result.font.widths.width(glyph) - width).abs() == result.largest_error
    }
  }

  // The table is no larger than was asked for, and no table of that size has a smaller error.
  claim if succeeds {
    result.font.widths.entries.size <= (written.capacity else 256)
  }

  claim if succeeds {
    every rival: List<Width>, error: Width {
      if rival.size <= (written.capacity else 256) and widths.covers(rival, written.widths, error) {
        result.largest_error <= error
      }
    }
  }

  by_pair = build(written.names, written.replacements, "replacement")
  checked = replacements.check(by_pair) catch endless { fail explain(written, endless) }
  kerns = build(written.names, written.kerns, "kern")
  fitted = widths.fit(written.widths, written.capacity else widths.max_capacity)
  largest_error = fitted.largest_error(written.widths)
  Compiled {
    font: Font { names: written.names, widths: fitted, replacements: checked, kerns },
    largest_error,
  }
}

spec fn rules_in<A: Plain>(lines: [Located<A>]) -> [Rule<A>] { lines.map(located => located.rule) }

fn build<A: Key + Plain>(glyph_names: [Name], rules: [Located<A>], noun: Str) -> PairTable<A> {
  pairs.build(glyph_names.size, rules.map(located => located.rule)) catch conflict {
    pair = spell(glyph_names, [conflict.pair.left, conflict.pair.right])
    message = "\"{pair}\" already has a {noun}, on line {rules[conflict.first].line}"
    fail Mistake { line: rules[conflict.second].line, message }
  }
}

// The replacement for a pair, and where it was written.
data Origin { line: Int, replacement: Replacement }

fn explain(written: Source, endless: Endless) -> Mistake {
  origins = origins_of(written)
  match endless {
    :runaway(pair) => {
      spelled = spell(written.names, [pair.left, pair.right])
      limit = replacements.max_steps.with_commas()
      message = "\"{spelled}\" would take more than {limit} replacements to set"
      Mistake { line: origin_of(origins, pair).line, message }
    }
    :cycle(cycle) => {
      first = spell(written.names, [cycle[0].left, cycle[0].right])
      var message = "\"{first}\" would be replaced forever:"
      for at, pair in cycle {
        next = cycle[(at + 1) % cycle.size]
        message.add("\n  {describe_step(written.names, pair, origin_of(origins, pair), next)}")
      }

      Mistake { line: origin_of(origins, cycle[0]).line, message: message + " again" }
    }
  }
}

fn describe_step(glyph_names: [Name], pair: Pair, origin: Origin, next: Pair) -> Text {
  var made: List<Glyph> = [origin.replacement.glyph]
  if origin.replacement.keep.keeps_left { made.insert(0, pair.left) }
  if origin.replacement.keep.keeps_right { made.push(pair.right) }
  from = spell(glyph_names, [pair.left, pair.right])
  onward = spell(glyph_names, [next.left, next.right])
  "line {origin.line}: \"{from}\" becomes \"{spell(glyph_names, made)}\", which leads to \"{onward}\""
}

fn origins_of(written: Source) -> PairTable<Origin> {
  rules = written.replacements.map(located => {
    action = Origin { line: located.line, replacement: located.rule.action }
    Rule { lefts: located.rule.lefts, rights: located.rule.rights, action }
  })

  pairs.build(written.names.size, rules) catch _ { panic("the same pairs were built before") }
}

fn origin_of(origins: PairTable<Origin>, pair: Pair) -> Origin {
  origins.find(pair) else panic("only a pair with a rule can be endless")
}
