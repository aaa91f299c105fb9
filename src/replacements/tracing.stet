// Traces a loop that the check has found, so that it can be shown with all that it replaces.
part of replacements

// `on_the_way` has the pairs that are replaced between this step and the next, in the order that
// they're first replaced, less those that an earlier step has.
pub data LoopStep { pair: Pair, on_the_way: List<Pair> }

// Goes round a loop. A pair that's met again makes nothing new, so the work grows with the pairs
// that are shown, and not with the replacements, of which each step may have a million.
fn trace_loop(by_pair: PairTable<Replacement>, known: Outcomes, cycle: [Pair]) -> List<LoopStep> {
  proved require are_consistent(by_pair, known), is_stuck(by_pair, known, cycle)

  claim result.map(step => step.pair) == cycle
  claim shows_all(by_pair, result)
  claim terminates

  var steps = List<LoopStep>(), shown = Set.of(cycle)
  for at, pair in cycle {
    invariant steps.map(step => step.pair) == cycle[..at]
    invariant every one in shown { cycle.has(one) or is_shown(steps, one) }
    invariant is_explored(by_pair, known, cycle, at, shown, [])

    var on_the_way = List<Pair>(), pending = pairs_made(by_pair, known, pair).reversed()
    while pending.pop() is some(met) {
      invariant every one in shown {
        cycle.has(one) or is_shown(steps, one) or on_the_way.has(one)
      }

      invariant is_explored(by_pair, known, cycle, at + 1, shown, pending)
      decreases ((1 << 56) - shown.size, pending.size)

      if by_pair.find(met) is none or shown.has(met) { continue }
      shown.add(met)
      on_the_way.push(met)
      pending.extend(pairs_made(by_pair, known, met).reversed())
    }

    steps.push(LoopStep { pair, on_the_way })
  }

  proof all_are_shown(by_pair, known, cycle, shown, steps)
  steps
}

// Returns the pairs that a pair's replacement leaves to be read, in order. If the first has no
// outcome, reading never gets to a second.
fn pairs_made(by_pair: PairTable<Replacement>, known: Outcomes, pair: Pair) -> List<Pair> {
  replacement = by_pair.find(pair) else return []
  first = Pair { left: pair.left, right: replacement.glyph }
  match replacement.keep {
    :neither => []
    :left => [first]
    :right => [Pair { left: replacement.glyph, right: pair.right }]
    :both => {
      inner = outcome(by_pair, known, first) else return [first]
      [first, Pair { left: inner.last, right: pair.right }]
    }
  }
}
