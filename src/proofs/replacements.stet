// Lemmas that tie what `check` finds to plain rewriting.
part of replacements

// ## Outcomes

// A pair whose outcome is known takes exactly that many replacements, whatever follows it.
proof fn outcome_is_real(
  by_pair: PairTable<Replacement>,
  known: Outcomes,
  pair: Pair,
  found: Outcome,
  rest: [Glyph],
  count: Int,
) {
  require are_consistent(by_pair, known), outcome(by_pair, known, pair) == found
  decreases found.count

  claim if count >= found.count {
    unread(by_pair, [pair.left, pair.right] + rest, count)
      == unread(by_pair, [found.last] + rest, count - found.count)
  }

  claim if count < found.count and found.count > 0 {
    unread(by_pair, [pair.left, pair.right] + rest, count).size >= 2
  }

  if by_pair.find(pair) is some(replacement) {
    prove progress(by_pair, known, pair) == :settled(found)
    after = if replacement.keep.keeps_right { [pair.right] + rest } else { rest }
    first = Pair { left: pair.left, right: replacement.glyph }
    if replacement.keep.keeps_left {
      if outcome(by_pair, known, first) is some(inner) {
        outcome_is_real(by_pair, known, first, inner, after, count - 1)
        second = Pair { left: inner.last, right: pair.right }
        if replacement.keep.keeps_right and outcome(by_pair, known, second) is some(outer) {
          outcome_is_real(by_pair, known, second, outer, rest, count - 1 - inner.count)
        }
      }
    } else {
      second = Pair { left: replacement.glyph, right: pair.right }
      if replacement.keep.keeps_right and outcome(by_pair, known, second) is some(outer) {
        outcome_is_real(by_pair, known, second, outer, rest, count - 1)
      }
    }
  }
}

proof fn settled_pairs_end(by_pair: PairTable<Replacement>, known: Outcomes) {
  require are_consistent(by_pair, known)
  require every pair: Pair {
    if by_pair.find(pair) is not none { known.has(slot(by_pair, pair)) }
  }

  claim all_end(by_pair)

  prove every pair: Pair { ends_within(by_pair, pair, max_replacements) } by {
    if outcome(by_pair, known, pair) is some(found) {
      outcome_is_real(by_pair, known, pair, found, [], max_replacements)
    }
  }
}

proof fn runaway_is_real(by_pair: PairTable<Replacement>, known: Outcomes, pair: Pair) {
  require are_consistent(by_pair, known), progress(by_pair, known, pair) == :over_limit

  claim not ends_within(by_pair, pair, max_replacements) and not never_ends(by_pair, pair)

  runaway_is_bounded(by_pair, known, pair, Count { count: max_replacements })
  runaway_is_bounded(by_pair, known, pair, Count { count: 2 * max_replacements + 1 })
}

// A pair that runs away makes at most two others, and each of those ends in time.
proof fn runaway_is_bounded(
  by_pair: PairTable<Replacement>,
  known: Outcomes,
  pair: Pair,
  replaced: Count,
) {
  require are_consistent(by_pair, known), progress(by_pair, known, pair) == :over_limit

  claim if replaced.count == max_replacements { not ends_within(by_pair, pair, replaced.count) }
  claim if replaced.count > 2 * max_replacements {
    ends_within(by_pair, pair, replaced.count) and not never_ends(by_pair, pair)
  }

  if by_pair.find(pair) is some(replacement) {
    after: [Glyph] = if replacement.keep.keeps_right { [pair.right] } else { [] }
    first = Pair { left: pair.left, right: replacement.glyph }
    if replacement.keep.keeps_left {
      if outcome(by_pair, known, first) is some(inner) {
        outcome_is_real(by_pair, known, first, inner, after, replaced.count - 1)
        second = Pair { left: inner.last, right: pair.right }
        if replacement.keep.keeps_right and outcome(by_pair, known, second) is some(outer) {
          outcome_is_real(by_pair, known, second, outer, [], replaced.count - 1 - inner.count)
        }
      }
    } else {
      second = Pair { left: replacement.glyph, right: pair.right }
      if replacement.keep.keeps_right and outcome(by_pair, known, second) is some(outer) {
        outcome_is_real(by_pair, known, second, outer, [], replaced.count - 1)
      }
    }
  }
}

proof fn needed_pair_is_reached(
  by_pair: PairTable<Replacement>,
  known: Outcomes,
  pair: Pair,
  next: Pair,
) {
  require are_consistent(by_pair, known), progress(by_pair, known, pair) == :needs(next)

  claim leads_to(by_pair, pair, next) and not known.has(slot(by_pair, next))

  if by_pair.find(pair) is some(replacement) {
    first = Pair { left: pair.left, right: replacement.glyph }
    if replacement.keep.keeps_left and outcome(by_pair, known, first) is some(inner) {
      outcome_is_real(by_pair, known, first, inner, [pair.right], inner.count)
      shows_lead(by_pair, pair, next, Count { count: 1 + inner.count })
    } else {
      shows_lead(by_pair, pair, next, Count { count: 1 })
    }
  }
}

proof fn shows_lead(by_pair: PairTable<Replacement>, pair: Pair, next: Pair, replaced: Count) {
  require reaches(by_pair, pair, next, replaced.count)

  claim leads_to(by_pair, pair, next)
}

// ## Loops

proof fn counts_add_up(by_pair: PairTable<Replacement>, word: [Glyph], first: Int, then: Int) {
  require first >= 0, then >= 0
  decreases (first, word.size)

  claim unread(by_pair, word, first + then) == unread(by_pair, unread(by_pair, word, first), then)

  if word.size >= 2 {
    pair = Pair { left: word[0], right: word[1] }
    if by_pair.find(pair) is some(replacement) {
      if first > 0 {
        counts_add_up(by_pair, replacement.of(pair) + word[2..], first - 1, then)
      }
    } else {
      counts_add_up(by_pair, word[1..], first, then)
    }
  }
}

// A word isn't finished sooner for having more letters after it, or for getting fewer replacements.
proof fn stays_unfinished(
  by_pair: PairTable<Replacement>,
  word: [Glyph],
  rest: [Glyph],
  count: Int,
  fewer: Int,
) {
  require unread(by_pair, word, count).size >= 2, fewer <= max(count, 0)
  decreases (max(count, 0), word.size)

  claim unread(by_pair, word + rest, fewer).size >= 2

  pair = Pair { left: word[0], right: word[1] }
  if by_pair.find(pair) is some(replacement) {
    if fewer > 0 {
      stays_unfinished(by_pair, replacement.of(pair) + word[2..], rest, count - 1, fewer - 1)
    }
  } else {
    stays_unfinished(by_pair, word[1..], rest, count, fewer)
  }
}

// If `next` isn't finished after one replacement fewer, a pair that leads to it isn't either.
proof fn outlasts(by_pair: PairTable<Replacement>, pair: Pair, next: Pair, count: Int) {
  require leads_to(by_pair, pair, next), count <= 0 or not ends_within(by_pair, next, count - 1)

  claim not ends_within(by_pair, pair, count)

  word: [Glyph] = [pair.left, pair.right]
  prove every replaced: Count {
    if reaches(by_pair, pair, next, replaced.count) { not ends_within(by_pair, pair, count) }
  } by {
    if count <= replaced.count {
      stays_unfinished(by_pair, word, [], replaced.count, count)
    } else {
      rest = unread(by_pair, word, replaced.count)
      counts_add_up(by_pair, word, replaced.count, count - replaced.count)
      stays_unfinished(
        by_pair,
        [next.left, next.right],
        rest[2..],
        count - 1,
        count - replaced.count,
      )
    }
  }
}

proof fn loop_outlasts(by_pair: PairTable<Replacement>, cycle: [Pair], at: Int, count: Int) {
  require is_loop(by_pair, cycle), 0 <= at < cycle.size
  decreases max(count, 0)

  claim not ends_within(by_pair, cycle[at], count)

  next = if at + 1 < cycle.size { at + 1 } else { 0 }
  if count > 0 { loop_outlasts(by_pair, cycle, next, count - 1) }
  outlasts(by_pair, cycle[at], cycle[next], count)
}

proof fn loop_never_ends(by_pair: PairTable<Replacement>, cycle: [Pair]) {
  require is_loop(by_pair, cycle)

  claim every pair in cycle { never_ends(by_pair, pair) }
  claim not all_end(by_pair)

  prove every at in 0..cycle.size { never_ends(by_pair, cycle[at]) } by {
    prove every replaced: Count { not ends_within(by_pair, cycle[at], replaced.count) } by {
      loop_outlasts(by_pair, cycle, at, replaced.count)
    }
  }
}

// ## What a loop replaces on the way

// Whether each pair of the search's path is waiting for the next, unless that one has been settled.
spec fn each_needs_next(by_pair: PairTable<Replacement>, known: Outcomes, path: [Pair]) -> Bool {
  every at in 1..path.size {
    known.has(slot(by_pair, path[at])) or progress(by_pair, known, path[at - 1]) == :needs(path[at])
  }
}

// Whether each of these pairs is waiting for one of them.
spec fn is_stuck(by_pair: PairTable<Replacement>, known: Outcomes, cycle: [Pair]) -> Bool {
  every pair in cycle {
    progress(by_pair, known, pair) is :needs(next) and cycle.has(next)
  }
}

proof fn endless_is_unknown(by_pair: PairTable<Replacement>, known: Outcomes, pair: Pair) {
  require are_consistent(by_pair, known), never_ends(by_pair, pair)

  claim not known.has(slot(by_pair, pair))

  if outcome(by_pair, known, pair) is some(found) {
    replaced = Count { count: found.count }
    outcome_is_real(by_pair, known, pair, found, [], replaced.count)
  }
}

proof fn loop_is_stuck(by_pair: PairTable<Replacement>, known: Outcomes, cycle: [Pair]) {
  require are_consistent(by_pair, known), each_needs_next(by_pair, known, cycle)
  require cycle.size > 0, progress(by_pair, known, cycle[cycle.size - 1]) == :needs(cycle[0])
  require every pair in cycle { never_ends(by_pair, pair) }

  claim is_stuck(by_pair, known, cycle)

  prove every at in 0..cycle.size {
    progress(by_pair, known, cycle[at]) is :needs(next) and cycle.has(next)
  } by {
    if at + 1 < cycle.size { endless_is_unknown(by_pair, known, cycle[at + 1]) }
  }
}

spec fn ends_or_is_in(
  by_pair: PairTable<Replacement>,
  known: Outcomes,
  cycle: [Pair],
  pair: Pair,
) -> Bool {
  outcome(by_pair, known, pair) is not none or cycle.has(pair)
}

// Whether `shown` has the loop, and each pair with a rule that a shown pair makes, unless that's
// still pending or its step hasn't been begun. Apart from the loop's own pairs, they all end.
spec fn is_explored(
  by_pair: PairTable<Replacement>,
  known: Outcomes,
  cycle: [Pair],
  begun: Int,
  shown: Set<Pair>,
  pending: [Pair],
) -> Bool {
  0 <= begun <= cycle.size
    and (every pair in cycle { shown.has(pair) })
    and (every pair in pending { ends_or_is_in(by_pair, known, cycle, pair) })
    and (every pair in shown { ends_or_is_in(by_pair, known, cycle, pair) })
    and every pair in shown {
      cycle[begun..].has(pair) or every made in pairs_made(by_pair, known, pair) {
        by_pair.find(made) is none or shown.has(made) or pending.has(made)
      }
    }
}

// Until a shown pair is finished, the pair that's replaced next is a shown one.
proof fn stays_shown(
  by_pair: PairTable<Replacement>,
  known: Outcomes,
  cycle: [Pair],
  shown: Set<Pair>,
  pair: Pair,
  rest: [Glyph],
  count: Int,
) {
  require are_consistent(by_pair, known), is_stuck(by_pair, known, cycle)
  require is_explored(by_pair, known, cycle, cycle.size, shown, []), shown.has(pair)
  require count >= 0, if outcome(by_pair, known, pair) is some(found) { count < found.count }
  decreases count

  claim unread(by_pair, [pair.left, pair.right] + rest, count) is [left, right, ..]
    and shown.has(Pair { left, right })

  if count > 0 and by_pair.find(pair) is some(replacement) {
    made = pairs_made(by_pair, known, pair)
    after = if replacement.keep is :both { [pair.right] + rest } else { rest }
    if outcome(by_pair, known, made[0]) is some(inner) and inner.count < count {
      outcome_is_real(by_pair, known, made[0], inner, after, count - 1)
      stays_shown(by_pair, known, cycle, shown, made[1], rest, count - 1 - inner.count)
    } else {
      stays_shown(by_pair, known, cycle, shown, made[0], after, count - 1)
    }
  }
}

proof fn all_are_shown(
  by_pair: PairTable<Replacement>,
  known: Outcomes,
  cycle: [Pair],
  shown: Set<Pair>,
  steps: [LoopStep],
) {
  require are_consistent(by_pair, known), is_stuck(by_pair, known, cycle)
  require is_explored(by_pair, known, cycle, cycle.size, shown, []),
    steps.map(step => step.pair) == cycle
  require every one in shown { cycle.has(one) or is_shown(steps, one) }

  claim shows_all(by_pair, steps)

  prove every pair: Pair, later: Pair, replaced: Count {
    if cycle.has(pair) and reaches(by_pair, pair, later, replaced.count) { shown.has(later) }
  } by {
    stays_shown(by_pair, known, cycle, shown, pair, [], replaced.count)
  }
}
