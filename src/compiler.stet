// Turns a source into a font, and explains the rules that can't be part of one.
import ./font { Font, Gap, spell }
import ./loops
import ./metrics_file
import ./names { Name }
import ./pairs { Glyph, Pair, PairTable, Rule }
import ./replacements { Endless, Replacement }
import ./source { Located, Source }
import ./text_file { Mistake }
import ./widths { Width }

pub data Compiled { font: Font, largest_error: Int }

// A line that can't be read is only reported if no line above it repeats a pair.
pub fn read_source(file: [u8]) -> Source {
  source.parse(file) catch unreadable {
    _ = build_tables(unreadable.above)
    fail unreadable.mistake
  }
}

pub fn compile(written: Source) -> Compiled {
  // Each pair has just the replacement and the kern that were written for it.
  claim if succeeds {
    result.font.names == written.names
      and result.font.replacements.by_pair.has_just(rules_in(written.replacements))
      and result.font.kerns.has_just(rules_in(written.kerns))
  }

  // The font is one that its file gives back.
  claim if succeeds and written.is_whole() and written.names.all(names.reads_back) {
    metrics_file.is_whole(result.font)
  }

  // Rules are only refused if a pair is written twice, or one doesn't end in time.
  claim if fails {
    pairs.has_conflict(rules_in(written.replacements))
      or pairs.has_conflict(rules_in(written.kerns))
      or any by_pair: PairTable<Replacement> {
        by_pair.has_just(rules_in(written.replacements)) and not replacements.all_end(by_pair)
      }
  }

  // No width is further from what was written than the reported error, and one is that far.
  claim if succeeds {
    every glyph, width in written.widths {
      (result.font.widths.width(glyph) - width).abs() <= result.largest_error
    }
  }

  claim if succeeds and result.largest_error != 0 {
    any glyph, width in written.widths {
      (result.font.widths.width(glyph) - width).abs() == result.largest_error
    }
  }

  // A width only changes by sharing an entry, and then to the middle of those that share it.
  claim if succeeds { result.font.widths.is_centered_on(written.widths) }

  // No width is changed while one of the entries that were asked for is left unused.
  claim if succeeds {
    result.font.widths.capacity == (written.capacity else 256)
      and (result.font.widths.is_exact_for(written.widths) or result.font.widths.is_full())
  }

  // The table is no larger than was asked for, and no table of that size has a smaller error.
  claim if succeeds {
    result.font.widths.entries.size <= (written.capacity else 256)
  }

  claim if succeeds {
    every rival: List<Width>, error: Width {
      if rival.size <= (written.capacity else 256) and widths.covers(rival, written.widths, error) {
        result.largest_error <= error
      }
    }
  }

  (by_pair, kerns) = build_tables(written)
  checked = replacements.check(by_pair) catch endless { fail explain(written, by_pair, endless) }
  fitted = widths.fit(written.widths, written.capacity else widths.max_capacity)
  largest_error = fitted.largest_error(written.widths)
  Compiled {
    font: Font { names: written.names, widths: fitted, replacements: checked, kerns },
    largest_error,
  }
}

spec fn rules_in<A: Plain>(lines: [Located<A>]) -> [Rule<A>] { lines.map(located => located.rule) }

// Fails at the earliest line that repeats a pair, whether in a replacement or in a kern.
fn build_tables(written: Source) -> (PairTable<Replacement>, PairTable<Gap>) {
  by_pair = build(written.names, written.replacements, "replacement") catch repeat {
    _ = build(written.names, written.kerns.filter(kern => kern.line < repeat.line), "kern")
    fail repeat
  }

  (by_pair, build(written.names, written.kerns, "kern"))
}

fn build<A: Key + Plain>(glyph_names: [Name], rules: [Located<A>], noun: Str) -> PairTable<A> {
  pairs.build(glyph_names.size, rules.map(located => located.rule)) catch conflict {
    pair = spell(glyph_names, [conflict.pair.left, conflict.pair.right])
    message = "\"{pair}\" already has a {noun}, on line {rules[conflict.first].line}"
    fail Mistake { line: rules[conflict.second].line, message }
  }
}

fn explain(written: Source, by_pair: PairTable<Replacement>, endless: Endless) -> Mistake {
  shown: List<Pair> = match endless {
    :cycle(steps) => steps.flat_map(step => [step.pair] + step.on_the_way)
    :runaway(pair) => [pair]
  }

  lines = lines_of(written, shown)
  message = loops.describe(endless, written.names, by_pair, pair => "line {lines[pair]}: ")
  Mistake { line: lines[shown[0]], message }
}

// Looks up just the wanted pairs, since rules with large groups have too many to keep.
fn lines_of(written: Source, wanted: [Pair]) -> Map<Pair, Int> {
  var wanted_after = Map<Glyph, Set<Glyph>>()
  for pair in wanted { wanted_after.get_or_insert(pair.left, Set()).add(pair.right) }

  var lines = Map<Pair, Int>()
  for located in written.replacements {
    lefts = located.rule.lefts.filter(left => wanted_after.has(left))
    if lefts.is_empty() { continue }
    rights = Set.of(located.rule.rights)
    for left in lefts {
      // This only goes through the smaller set, and either may be large.
      for right in rights.intersection(wanted_after[left]) {
        lines[Pair { left, right }] = located.line
      }
    }
  }

  lines
}
