// Turns a source into a font, or explains why its replacements wouldn't end.
import ./font { Font }
import ./loops
import ./metrics_file
import ./names
import ./pairs { Glyph, Pair, PairTable }
import ./replacements { Endless, Replacement }
import ./source { Source }
import ./text_file { Mistake }
import ./widths { Width }

pub data Compiled { font: Font, largest_error: Int }

pub fn compile(written: Source) -> Compiled {
  proved require not written.repeats_a_pair()

  // Each pair has just the replacement and the kern that were written for it.
  claim if succeeds {
    result.font.names == written.names
      and result.font.replacements.by_pair.has_just(written.replacements.rules)
      and result.font.kerns.has_just(written.kerns.rules)
  }

  // The font is one that its file gives back.
  claim if succeeds and written.is_whole() and written.names.all(names.reads_back) {
    metrics_file.is_whole(result.font)
  }

  // Rules are only refused if some pair doesn't end in time.
  claim if fails {
    any by_pair: PairTable<Replacement> {
      by_pair.has_just(written.replacements.rules) and not replacements.all_end(by_pair)
    }
  }

  // No width is further from what was written than the reported error, and one is that far.
  claim if succeeds {
    every glyph, width in written.widths {
      (result.font.widths.width(glyph) - width).abs() <= result.largest_error
    }
  }

  claim if succeeds and result.largest_error != 0 {
    any glyph, width in written.widths {
      (result.font.widths.width(glyph) - width).abs() == result.largest_error
    }
  }

  // A width only changes by sharing an entry, and then to the middle of those that share it.
  claim if succeeds { result.font.widths.is_centered_on(written.widths) }

  // No width is changed while one of the entries that were asked for is left unused.
  claim if succeeds {
    result.font.widths.capacity == (written.capacity else 256)
      and (result.font.widths.is_exact_for(written.widths) or result.font.widths.is_full())
  }

  // The table is no larger than was asked for, and no table of that size has a smaller error.
  claim if succeeds {
    result.font.widths.entries.size <= (written.capacity else 256)
  }

  claim if succeeds {
    every rival: List<Width>, error: Width {
      if rival.size <= (written.capacity else 256) and widths.covers(rival, written.widths, error) {
        result.largest_error <= error
      }
    }
  }

  by_pair = pairs.build(written.names.size, written.replacements.rules)
  checked = replacements.check(by_pair) catch endless { fail explain(written, by_pair, endless) }
  kerns = pairs.build(written.names.size, written.kerns.rules)
  fitted = widths.fit(written.widths, written.capacity else widths.max_capacity)
  largest_error = fitted.largest_error(written.widths)
  Compiled {
    font: Font { names: written.names, widths: fitted, replacements: checked, kerns },
    largest_error,
  }
}

fn explain(written: Source, by_pair: PairTable<Replacement>, endless: Endless) -> Mistake {
  shown: List<Pair> = match endless {
    :cycle(steps) => steps.flat_map(step => [step.pair] + step.on_the_way)
    :runaway(pair) => [pair]
  }

  lines = lines_of(written, shown)
  message = loops.describe(endless, written.names, by_pair, pair => "line {lines[pair]}: ")
  Mistake { line: lines[shown[0]], message }
}

// Looks up just the wanted pairs, since rules with large groups have too many to keep.
fn lines_of(written: Source, wanted: [Pair]) -> Map<Pair, Int> {
  var wanted_after = Map<Glyph, Set<Glyph>>()
  for pair in wanted { wanted_after.get_or_insert(pair.left, Set()).add(pair.right) }

  var lines = Map<Pair, Int>()
  for at, rule in written.replacements.rules {
    lefts = rule.lefts.filter(left => wanted_after.has(left))
    if lefts.is_empty() { continue }
    rights = Set.of(rule.rights)
    for left in lefts {
      // This only goes through the smaller set, and either may be large.
      for right in rights.intersection(wanted_after[left]) {
        lines[Pair { left, right }] = written.replacements.lines[at]
      }
    }
  }

  lines
}
