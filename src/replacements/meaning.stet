// What the rules mean. Claims compare the code with this plain rewriting, which makes one
// replacement at a time.
part of replacements

// ## Rewriting

pub spec data Count { count: Int }

// The glyphs that take a pair's place.
pub spec fn Replacement.of(self, pair: Pair) -> [Glyph] {
  match @keep {
    :neither => [@glyph]
    :left => [pair.left, @glyph]
    :right => [@glyph, pair.right]
    :both => [pair.left, @glyph, pair.right]
  }
}

// The word after `count` replacements, or after all of them if there are fewer.
pub spec fn rewritten(by_pair: PairTable<Replacement>, word: [Glyph], count: Int) -> [Glyph] {
  decreases (max(count, 0), word.size)

  if word.size < 2 or count <= 0 { return word }
  pair = Pair { left: word[0], right: word[1] }
  replacement = by_pair.find(pair) else return [word[0]] + rewritten(by_pair, word[1..], count)
  rewritten(by_pair, replacement.of(pair) + word[2..], count - 1)
}

// The end of that word, from the pair that's replaced next. It has no pair if the word is finished.
pub spec fn unread(by_pair: PairTable<Replacement>, word: [Glyph], count: Int) -> [Glyph] {
  decreases (max(count, 0), word.size)

  if word.size < 2 { return word }
  pair = Pair { left: word[0], right: word[1] }
  replacement = by_pair.find(pair) else return unread(by_pair, word[1..], count)
  if count <= 0 { word } else { unread(by_pair, replacement.of(pair) + word[2..], count - 1) }
}

// ## At a break

// Whether the pair has a replacement that makes a named shape, and doesn't join the two into one.
pub spec fn may_cross(by_pair: PairTable<Replacement>, across: Across, pair: Pair) -> Bool {
  by_pair.find(pair) is some(replacement)
    and across.has(replacement.glyph)
    and replacement.of(pair).size > 1
}

// Whether rewriting has to stop after `count` replacements, if a break comes before the last glyph.
spec fn stops_after(
  by_pair: PairTable<Replacement>,
  across: Across,
  word: [Glyph],
  count: Int,
) -> Bool {
  rest = unread(by_pair, word, count)
  rest.size < 2
    or (rest.size == 2 and not may_cross(by_pair, across, Pair { left: rest[0], right: rest[1] }))
}

spec fn never_stops_before(
  by_pair: PairTable<Replacement>,
  across: Across,
  word: [Glyph],
  count: Int,
) -> Bool {
  every fewer: Count {
    if 0 <= fewer.count < count { not stops_after(by_pair, across, word, fewer.count) }
  }
}

pub spec fn first_stops_after(
  by_pair: PairTable<Replacement>,
  across: Across,
  word: [Glyph],
  count: Int,
) -> Bool {
  count >= 0
    and stops_after(by_pair, across, word, count)
    and never_stops_before(by_pair, across, word, count)
}

// ## Ends and loops

// Whether a word of just this pair is finished after `count` replacements.
pub spec fn ends_within(by_pair: PairTable<Replacement>, pair: Pair, count: Int) -> Bool {
  unread(by_pair, [pair.left, pair.right], count).size < 2
}

pub spec fn all_end(by_pair: PairTable<Replacement>) -> Bool {
  every pair: Pair { ends_within(by_pair, pair, max_replacements) }
}

// Whether `pair` is replaced, and that goes on until `next` is the pair to replace.
pub spec fn leads_to(by_pair: PairTable<Replacement>, pair: Pair, next: Pair) -> Bool {
  any replaced: Count { reaches(by_pair, pair, next, replaced.count) }
}

spec fn reaches(by_pair: PairTable<Replacement>, pair: Pair, next: Pair, count: Int) -> Bool {
  rest = unread(by_pair, [pair.left, pair.right], count)
  count > 0 and rest.size >= 2 and rest[0] == next.left and rest[1] == next.right
}

spec fn is_chain(by_pair: PairTable<Replacement>, path: [Pair]) -> Bool {
  every at in 1..path.size { leads_to(by_pair, path[at - 1], path[at]) }
}

pub spec fn is_loop(by_pair: PairTable<Replacement>, cycle: [Pair]) -> Bool {
  cycle.size > 0 and is_chain(by_pair, cycle) and leads_to(by_pair, cycle[cycle.size - 1], cycle[0])
}

pub spec fn never_ends(by_pair: PairTable<Replacement>, pair: Pair) -> Bool {
  every replaced: Count { not ends_within(by_pair, pair, replaced.count) }
}

// Whether the steps show every pair that's ever replaced, once one of them has been.
pub spec fn shows_all(by_pair: PairTable<Replacement>, steps: [LoopStep]) -> Bool {
  every step in steps {
    every later: Pair {
      if leads_to(by_pair, step.pair, later) { is_shown(steps, later) }
    }
  }
}

spec fn is_shown(steps: [LoopStep], pair: Pair) -> Bool {
  any step in steps { step.pair == pair or step.on_the_way.has(pair) }
}

pub spec fn Endless.is_true_of(self, by_pair: PairTable<Replacement>) -> Bool {
  match self {
    :cycle(steps) => {
      cycle = steps.map(step => step.pair)
      is_loop(by_pair, cycle)
        and shows_all(by_pair, steps)
        and every pair in cycle { never_ends(by_pair, pair) }
    }
    :runaway(pair) =>
      not ends_within(by_pair, pair, max_replacements) and not never_ends(by_pair, pair)
  }
}
