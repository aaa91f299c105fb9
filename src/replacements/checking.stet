// Checks that every pair is finished within the limit.
part of replacements

// The most that one pair may take. The owner chose this limit.
pub const max_replacements = 1_000_000

// Why replacements were rejected.
pub type Endless =
  | cycle(List<LoopStep>)  // Each step leads to the next, and the last leads to the first.
  | runaway(Pair)          // This pair ends, but takes more than `max_replacements` replacements.

type ReplacementCount = Int where 0 <= it <= max_replacements

// A pair takes `count` replacements in all, after which `last` meets the rest of the word.
data Outcome { last: Glyph, count: ReplacementCount }

// Where a pair's instruction is. The left glyph matters to an outcome only through its list, so
// pairs with one slot have one outcome, and the check's work grows with the instructions and not
// the pairs.
data Slot { list: Size?, right: Glyph }

fn slot(by_pair: PairTable<Replacement>, pair: Pair) -> Slot {
  Slot { list: by_pair.list_of.get(pair.left), right: pair.right }
}

type Outcomes = Map<Slot, Outcome>
type Progress = settled(Outcome) | needs(Pair) | over_limit

pub fn check(take by_pair: PairTable<Replacement>) -> Replacements {
  claim if succeeds { result.by_pair == old by_pair }

  // Rules are accepted just if every pair ends in time, and the reason for a rejection is true.
  claim succeeds == all_end(old by_pair)
  claim if fails endless { endless.is_true_of(old by_pair) }
  claim terminates

  var known = Outcomes(), checked_lists = Set<Size>()
  for left, list in by_pair.list_of {
    invariant every earlier in by_pair.list_of[..left] { checked_lists.has(earlier) }
    invariant every checked in checked_lists {
      checked < by_pair.lists.size and every instruction in by_pair.lists[checked] {
        known.has(Slot { list: checked, right: instruction.right })
      }
    }

    if checked_lists.has(list) { continue }
    for at, instruction in by_pair.lists[list] {
      invariant every earlier in by_pair.lists[list][..at] {
        known.has(Slot { list, right: earlier.right })
      }

      settle(by_pair, edit known, Pair { left, right: instruction.right })
    }

    checked_lists.add(list)
  }

  proof settled_pairs_end(by_pair, known)
  Replacements { by_pair, known: proof_only(known) }
}

// Finds the outcome of `start`, and of the pairs that it leads to. The search keeps its own stack,
// since one chain can pass through every rule of a font.
fn settle(by_pair: PairTable<Replacement>, edit known: Outcomes, start: Pair) {
  proved require are_consistent(by_pair, known)

  claim if succeeds {
    are_consistent(by_pair, known) and known.has(slot(by_pair, start))
  }

  claim every settled: Slot {
    if (old known).has(settled) { known.has(settled) }
  }

  claim if fails endless { endless.is_true_of(by_pair) and not all_end(by_pair) }
  claim terminates

  var path: List<Pair> = [start], depth_of = Map<Pair, Size>()
  while path.last() is some(pair) {
    invariant are_consistent(by_pair, known)
    invariant known.has(slot(by_pair, start)) or path.first() == start
    invariant is_chain(by_pair, path) and each_needs_next(by_pair, known, path)
    invariant every visited, depth in depth_of {
      known.has(slot(by_pair, visited)) or path.get(depth) == visited
    }

    // Each pass visits a new pair, of which there are only so many, or shortens the path.
    decreases (
      (1 << 56) - depth_of.size + Int(path.last() is some(top) and depth_of.has(top)),
      path.size,
    )

    depth_of[pair] = path.size - 1
    match progress(by_pair, known, pair) {
      :settled(found) => {
        known[slot(by_pair, pair)] = found
        _ = path.pop()
      }
      :needs(next) => {
        proof needed_pair_is_reached(by_pair, known, pair, next)

        // A pair that has been visited and isn't settled is still on the path.
        if depth_of.get(next) is some(depth) {
          proof loop_never_ends(by_pair, path[depth..])
          proof loop_is_stuck(by_pair, known, path[depth..])
          fail Endless.cycle(trace_loop(by_pair, known, path[depth..]))
        }

        path.push(next)
      }
      :over_limit => {
        proof runaway_is_real(by_pair, known, pair)
        fail Endless.runaway(pair)
      }
    }
  }
}

// Works out a pair's outcome from those of the pairs that its replacement makes, if they're known.
fn progress(by_pair: PairTable<Replacement>, known: Outcomes, pair: Pair) -> Progress {
  replacement = by_pair.find(pair) else return :settled(Outcome { last: pair.right, count: 0 })
  var last = replacement.glyph, count = 1
  if replacement.keep.keeps_left {
    next = Pair { left: pair.left, right: last }
    inner = outcome(by_pair, known, next) else return :needs(next)
    last = inner.last
    count += inner.count
  }

  if replacement.keep.keeps_right {
    next = Pair { left: last, right: pair.right }
    inner = outcome(by_pair, known, next) else return :needs(next)
    last = inner.last
    count += inner.count
  }

  if count > max_replacements { :over_limit } else { :settled(Outcome { last, count }) }
}

fn outcome(by_pair: PairTable<Replacement>, known: Outcomes, pair: Pair) -> Outcome? {
  if by_pair.find(pair) is none {
    Outcome { last: pair.right, count: 0 }
  } else {
    known.get(slot(by_pair, pair))
  }
}

// Whether each known outcome follows from the others.
spec fn are_consistent(by_pair: PairTable<Replacement>, known: Outcomes) -> Bool {
  every pair: Pair {
    if known.get(slot(by_pair, pair)) is some(found) {
      progress(by_pair, known, pair) == :settled(found)
    }
  }
}
