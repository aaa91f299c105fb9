// Rules that replace a pair of glyphs, and the check that they always come to an end.
//
// A word is read from left to right. After a replacement, reading resumes at the first glyph that
// the replacement left there, and it never goes further back. So what becomes of a pair doesn't
// depend on its neighbors, and checking each pair alone covers every word.
part proofs/replacements

import ./pairs { Glyph, Pair, PairTable }

pub const max_steps = 1_000_000  // The owner has settled on this limit.

// Which of a pair's glyphs stay, on their own sides of the new one. A file stores the row number.
pub table Keep | keeps_left: Bool | keeps_right: Bool {
  neither      | false            | false
  left         | true             | false
  right        | false            | true
  both         | true             | true
}

pub data Replacement { glyph: Glyph, keep: Keep }

// The shapes that the typesetter wants at a break too.
pub type Across = Set<Glyph>

// One that keeps neither letter would be a ligature across the break, so naming it isn't enough.
fn Replacement.is_made_at_break(self, across: Across) -> Bool {
  @keep is not :neither and across.has(@glyph)
}

// Replacements that have passed `check`. The outcomes that it found are the proof that `apply`
// ends.
pub type Replacements { pub readonly by_pair: PairTable<Replacement>, known: ProofOnly<Outcomes> }
  claim all_end(@by_pair)
  claim are_consistent(@by_pair, @known)
  claim every pair: Pair {
    if @by_pair.find(pair) is not none { @known.has(slot(@by_pair, pair)) }
  }

// Why replacements were rejected.
pub type Endless =
  | cycle(List<LoopStep>)  // Each step leads to the next, and the last leads to the first.
  | runaway(Pair)          // This pair ends, but takes more than `max_steps` replacements.

// `on_the_way` has the pairs that are replaced between this step and the next, in the order that
// they're first replaced, less those that an earlier step has.
pub data LoopStep { pair: Pair, on_the_way: List<Pair> }

type Steps = Int where 0 <= it <= max_steps

// A pair takes `steps` replacements in all, after which `last` meets the rest of the word.
data Outcome { last: Glyph, steps: Steps }

// Where a pair's instruction is. The left glyph matters to an outcome only through its list, so
// pairs with one slot have one outcome, and the check's work grows with the instructions and not
// the pairs.
data Slot { list: Size?, right: Glyph }

fn slot(by_pair: PairTable<Replacement>, pair: Pair) -> Slot {
  Slot { list: by_pair.list_of.get(pair.left), right: pair.right }
}

type Outcomes = Map<Slot, Outcome>
type Progress = settled(Outcome) | needs(Pair) | too_many_steps

pub fn check(take by_pair: PairTable<Replacement>) -> Replacements {
  claim if succeeds { result.by_pair == old by_pair }

  // Rules are accepted just if every pair ends in time, and the reason for a rejection is true.
  claim succeeds == all_end(old by_pair)
  claim if fails endless { endless.is_true_of(old by_pair) }
  claim terminates

  var known = Outcomes(), checked_lists = Set<Size>()
  for left, list in by_pair.list_of {
    invariant every earlier in by_pair.list_of[..left] { checked_lists.has(earlier) }
    invariant every checked in checked_lists {
      checked < by_pair.lists.size and every instruction in by_pair.lists[checked] {
        known.has(Slot { list: checked, right: instruction.right })
      }
    }

    if checked_lists.has(list) { continue }
    for at, instruction in by_pair.lists[list] {
      invariant every earlier in by_pair.lists[list][..at] {
        known.has(Slot { list, right: earlier.right })
      }

      settle(by_pair, edit known, Pair { left, right: instruction.right })
    }

    checked_lists.add(list)
  }

  proof settled_pairs_end(by_pair, known)
  Replacements { by_pair, known: proof_only(known) }
}

// Finds the outcome of `start`, and of the pairs that it leads to. The search keeps its own stack,
// since one chain can pass through every rule of a font.
fn settle(by_pair: PairTable<Replacement>, edit known: Outcomes, start: Pair) {
  proved require are_consistent(by_pair, known)

  claim if succeeds {
    are_consistent(by_pair, known) and known.has(slot(by_pair, start))
  }

  claim every settled: Slot {
    if (old known).has(settled) { known.has(settled) }
  }

  claim if fails endless { endless.is_true_of(by_pair) and not all_end(by_pair) }
  claim terminates

  var path: List<Pair> = [start], depth_of = Map<Pair, Size>()
  while path.last() is some(pair) {
    invariant are_consistent(by_pair, known)
    invariant known.has(slot(by_pair, start)) or path.first() == start
    invariant is_chain(by_pair, path) and each_needs_next(by_pair, known, path)
    invariant every visited, depth in depth_of {
      known.has(slot(by_pair, visited)) or path.get(depth) == visited
    }

    // Each pass visits a new pair, of which there are only so many, or shortens the path.
    decreases (
      (1 << 56) - depth_of.size + Int(path.last() is some(top) and depth_of.has(top)),
      path.size,
    )

    depth_of[pair] = path.size - 1
    match progress(by_pair, known, pair) {
      :settled(found) => {
        known[slot(by_pair, pair)] = found
        _ = path.pop()
      }
      :needs(next) => {
        proof needed_pair_is_reached(by_pair, known, pair, next)

        // A pair that has been visited and isn't settled is still on the path.
        if depth_of.get(next) is some(depth) {
          proof loop_never_ends(by_pair, path[depth..])
          proof loop_is_stuck(by_pair, known, path[depth..])
          fail Endless.cycle(steps_of(by_pair, known, path[depth..]))
        }

        path.push(next)
      }
      :too_many_steps => {
        proof too_many_steps_are_real(by_pair, known, pair)
        fail Endless.runaway(pair)
      }
    }
  }
}

// Works out a pair's outcome from those of the pairs that its replacement makes, if they're known.
fn progress(by_pair: PairTable<Replacement>, known: Outcomes, pair: Pair) -> Progress {
  replacement = by_pair.find(pair) else return :settled(Outcome { last: pair.right, steps: 0 })
  var last = replacement.glyph, steps = 1
  if replacement.keep.keeps_left {
    next = Pair { left: pair.left, right: last }
    inner = outcome(by_pair, known, next) else return :needs(next)
    last = inner.last
    steps += inner.steps
  }

  if replacement.keep.keeps_right {
    next = Pair { left: last, right: pair.right }
    inner = outcome(by_pair, known, next) else return :needs(next)
    last = inner.last
    steps += inner.steps
  }

  if steps > max_steps { :too_many_steps } else { :settled(Outcome { last, steps }) }
}

fn outcome(by_pair: PairTable<Replacement>, known: Outcomes, pair: Pair) -> Outcome? {
  if by_pair.find(pair) is none {
    Outcome { last: pair.right, steps: 0 }
  } else {
    known.get(slot(by_pair, pair))
  }
}

// Goes round a loop. A pair that's met again makes nothing new, so the work grows with the pairs
// that are named, and not with the replacements, of which each step may have a million.
fn steps_of(by_pair: PairTable<Replacement>, known: Outcomes, cycle: [Pair]) -> List<LoopStep> {
  proved require are_consistent(by_pair, known), is_stuck(by_pair, known, cycle)

  claim result.map(step => step.pair) == cycle
  claim names_all(by_pair, result)
  claim terminates

  var steps = List<LoopStep>(), named = Set.of(cycle)
  for at, pair in cycle {
    invariant steps.map(step => step.pair) == cycle[..at]
    invariant every one in named { cycle.has(one) or is_named(steps, one) }
    invariant is_explored(by_pair, known, cycle, at, named, [])

    var on_the_way = List<Pair>(), pending = pairs_made(by_pair, known, pair).reversed()
    while pending.pop() is some(met) {
      invariant every one in named {
        cycle.has(one) or is_named(steps, one) or on_the_way.has(one)
      }

      invariant is_explored(by_pair, known, cycle, at + 1, named, pending)
      decreases ((1 << 56) - named.size, pending.size)

      if by_pair.find(met) is none or named.has(met) { continue }
      named.add(met)
      on_the_way.push(met)
      pending.extend(pairs_made(by_pair, known, met).reversed())
    }

    steps.push(LoopStep { pair, on_the_way })
  }

  proof all_are_named(by_pair, known, cycle, named, steps)
  steps
}

// Returns the pairs that a pair's replacement leaves to be read, in order. If the first has no
// outcome, reading never gets to a second.
fn pairs_made(by_pair: PairTable<Replacement>, known: Outcomes, pair: Pair) -> List<Pair> {
  replacement = by_pair.find(pair) else return []
  first = Pair { left: pair.left, right: replacement.glyph }
  match replacement.keep {
    :neither => []
    :left => [first]
    :right => [Pair { left: replacement.glyph, right: pair.right }]
    :both => {
      inner = outcome(by_pair, known, first) else return [first]
      [first, Pair { left: inner.last, right: pair.right }]
    }
  }
}

// Returns the glyphs that a run of letters becomes, if it has no break in it.
pub fn Replacements.apply(self, letters: [Glyph]) -> List<Glyph> {
  claim terminates
  claim if letters.size <= 1 { result == letters }
  claim result.is_empty() == letters.is_empty()

  // They're what plain rewriting leaves, once it has nothing more to replace.
  claim any replaced: Count {
    unread(@by_pair, letters, replaced.count).size < 2
      and result == rewritten(@by_pair, letters, replaced.count)
  }

  @rewrite(letters, none)
}

// Returns the glyphs that a pair becomes, if it has a break in it. Only the last is after the
// break.
pub fn Replacements.apply_at_break(self, pair: Pair, across: Across) -> List<Glyph> {
  claim terminates

  // They're what plain rewriting leaves, the first time that it has to stop.
  claim any replaced: Count {
    first_stops_after(@by_pair, across, [pair.left, pair.right], replaced.count)
      and result == rewritten(@by_pair, [pair.left, pair.right], replaced.count)
  }

  // Whatever is named, each side still has a shape of its own.
  claim result.size >= 2
  claim result[result.size - 1] == pair.right or across.has(result[result.size - 1])
  claim if not may_cross(@by_pair, across, pair) { result == [pair.left, pair.right] }

  @rewrite([pair.left, pair.right], across)
}

// If there's an `across`, a break comes before the last glyph, whatever that glyph is replaced by.
fn Replacements.rewrite(self, letters: [Glyph], across: read Across?) -> List<Glyph> {
  claim terminates
  claim if letters.size <= 1 { result == letters }
  claim result.is_empty() == letters.is_empty()
  claim any replaced: Count {
    result == rewritten(@by_pair, letters, replaced.count)
      and if across is some(named) {
        first_stops_after(@by_pair, named, letters, replaced.count)
      } else {
        unread(@by_pair, letters, replaced.count).size < 2
      }
  }

  claim if across is some(named) and letters is [first, second] {
    result.size >= 2
      and (result[result.size - 1] == second or named.has(result[result.size - 1]))
      and if not may_cross(@by_pair, named, Pair { left: first, right: second }) {
        result == letters
      }
  }

  var done = List<Glyph>(), pending = letters.reversed()
  spec var replaced = Count { count: 0 }
  prove unread(@by_pair, [], replaced.count).size < 2
  var left = pending.pop() else return []
  while pending.pop() is some(right) {
    decreases work_left(@by_pair, @known, left, pending)
    invariant if letters.size == 1 {
      done.is_empty() and pending.is_empty() and left == letters[0]
    }

    // Rewriting what's left gives the same as going on with the whole word.
    invariant replaced.count >= 0 and every total: Count {
      if total.count >= replaced.count {
        spec rest = [left] + pending.reversed()
        spec more = total.count - replaced.count
        unread(@by_pair, letters, total.count) == unread(@by_pair, rest, more)
          and rewritten(@by_pair, letters, total.count) == done + rewritten(@by_pair, rest, more)
      }
    }

    invariant if across is some(named) {
      never_stops_before(@by_pair, named, letters, replaced.count)
    }

    invariant if across is some(named) and letters is [first, second] {
      spec last = pending.first() else left
      (pending.size > 0 or done.size > 0)
        and (last == second or named.has(last))
        and if not may_cross(@by_pair, named, Pair { left: first, right: second }) {
          done + [left] + pending.reversed() == letters
        }
    }

    if @by_pair.find(Pair { left, right }) is some(replacement) {
      if pending.is_empty() and across is some(named) and not replacement.is_made_at_break(named) {
        return done + [left, right]
      }

      spec replaced = Count { count: replaced.count + 1 }
      if replacement.keep.keeps_right { pending.push(right) }
      if replacement.keep.keeps_left {
        pending.push(replacement.glyph)
      } else {
        left = replacement.glyph
      }
    } else {
      done.push(left)
      left = right
    }
  }

  done.push(left)
  done
}

// ## What the rules mean
// Claims compare the code with this plain rewriting, which makes one replacement at a time.

pub spec data Count { count: Int }

// The glyphs that take a pair's place.
pub spec fn Replacement.of(self, pair: Pair) -> [Glyph] {
  match @keep {
    :neither => [@glyph]
    :left => [pair.left, @glyph]
    :right => [@glyph, pair.right]
    :both => [pair.left, @glyph, pair.right]
  }
}

// The word after `count` replacements, or after all of them if there are fewer.
pub spec fn rewritten(by_pair: PairTable<Replacement>, word: [Glyph], count: Int) -> [Glyph] {
  decreases (max(count, 0), word.size)

  if word.size < 2 or count <= 0 { return word }
  pair = Pair { left: word[0], right: word[1] }
  replacement = by_pair.find(pair) else return [word[0]] + rewritten(by_pair, word[1..], count)
  rewritten(by_pair, replacement.of(pair) + word[2..], count - 1)
}

// The end of that word, from the pair that's replaced next. It has no pair if the word is finished.
pub spec fn unread(by_pair: PairTable<Replacement>, word: [Glyph], count: Int) -> [Glyph] {
  decreases (max(count, 0), word.size)

  if word.size < 2 { return word }
  pair = Pair { left: word[0], right: word[1] }
  replacement = by_pair.find(pair) else return unread(by_pair, word[1..], count)
  if count <= 0 { word } else { unread(by_pair, replacement.of(pair) + word[2..], count - 1) }
}

// Whether the pair has a replacement that makes a named shape, and doesn't join the two into one.
pub spec fn may_cross(by_pair: PairTable<Replacement>, across: Across, pair: Pair) -> Bool {
  by_pair.find(pair) is some(replacement)
    and across.has(replacement.glyph)
    and replacement.of(pair).size > 1
}

// Whether rewriting has to stop after `count` replacements, if a break comes before the last glyph.
spec fn stops_after(
  by_pair: PairTable<Replacement>,
  across: Across,
  word: [Glyph],
  count: Int,
) -> Bool {
  rest = unread(by_pair, word, count)
  rest.size < 2
    or (rest.size == 2 and not may_cross(by_pair, across, Pair { left: rest[0], right: rest[1] }))
}

spec fn never_stops_before(
  by_pair: PairTable<Replacement>,
  across: Across,
  word: [Glyph],
  count: Int,
) -> Bool {
  every fewer: Count {
    if 0 <= fewer.count < count { not stops_after(by_pair, across, word, fewer.count) }
  }
}

pub spec fn first_stops_after(
  by_pair: PairTable<Replacement>,
  across: Across,
  word: [Glyph],
  count: Int,
) -> Bool {
  count >= 0
    and stops_after(by_pair, across, word, count)
    and never_stops_before(by_pair, across, word, count)
}

// Whether a word of just this pair is finished after `count` replacements.
pub spec fn ends_within(by_pair: PairTable<Replacement>, pair: Pair, count: Int) -> Bool {
  unread(by_pair, [pair.left, pair.right], count).size < 2
}

pub spec fn all_end(by_pair: PairTable<Replacement>) -> Bool {
  every pair: Pair { ends_within(by_pair, pair, max_steps) }
}

// Whether `pair` is replaced, and that goes on until `next` is the pair to replace.
pub spec fn leads_to(by_pair: PairTable<Replacement>, pair: Pair, next: Pair) -> Bool {
  any replaced: Count { reaches(by_pair, pair, next, replaced.count) }
}

spec fn reaches(by_pair: PairTable<Replacement>, pair: Pair, next: Pair, count: Int) -> Bool {
  rest = unread(by_pair, [pair.left, pair.right], count)
  count > 0 and rest.size >= 2 and rest[0] == next.left and rest[1] == next.right
}

spec fn is_chain(by_pair: PairTable<Replacement>, path: [Pair]) -> Bool {
  every at in 1..path.size { leads_to(by_pair, path[at - 1], path[at]) }
}

pub spec fn is_loop(by_pair: PairTable<Replacement>, cycle: [Pair]) -> Bool {
  cycle.size > 0 and is_chain(by_pair, cycle) and leads_to(by_pair, cycle[cycle.size - 1], cycle[0])
}

pub spec fn never_ends(by_pair: PairTable<Replacement>, pair: Pair) -> Bool {
  every replaced: Count { not ends_within(by_pair, pair, replaced.count) }
}

// Whether the steps name every pair that's ever replaced, once one of them has been.
pub spec fn names_all(by_pair: PairTable<Replacement>, steps: [LoopStep]) -> Bool {
  every step in steps {
    every later: Pair {
      if leads_to(by_pair, step.pair, later) { is_named(steps, later) }
    }
  }
}

spec fn is_named(steps: [LoopStep], pair: Pair) -> Bool {
  any step in steps { step.pair == pair or step.on_the_way.has(pair) }
}

pub spec fn Endless.is_true_of(self, by_pair: PairTable<Replacement>) -> Bool {
  match self {
    :cycle(steps) => {
      cycle = steps.map(step => step.pair)
      is_loop(by_pair, cycle)
        and names_all(by_pair, steps)
        and every pair in cycle { never_ends(by_pair, pair) }
    }
    :runaway(pair) => not ends_within(by_pair, pair, max_steps) and not never_ends(by_pair, pair)
  }
}

// ## Why `apply` ends

// Whether each known outcome follows from the others.
spec fn are_consistent(by_pair: PairTable<Replacement>, known: Outcomes) -> Bool {
  every pair: Pair {
    if known.get(slot(by_pair, pair)) is some(found) {
      progress(by_pair, known, pair) == :settled(found)
    }
  }
}

// A bound on the number of times that the loop in `apply` has still to run.
spec fn work_left(
  by_pair: PairTable<Replacement>,
  known: Outcomes,
  left: Glyph,
  pending: [Glyph],
) -> Int {
  claim result >= 0

  right = pending.last() else return 0
  next = outcome(by_pair, known, Pair { left, right }) else return 0
  1 + 2 * next.steps + work_left(by_pair, known, next.last, pending[..pending.size - 1])
}
