// Decides where a list of patterns breaks a word.
import unicode
import ./characters { is_alphabetic }
import ./patterns { Anchor, Pattern }
import ./trie { Node, Trie }

// The patterns in a trie of their folded letters, so that a word only meets those that it has in
// it. A node has the bars of all the patterns that end there, without repeats.
pub type BreakList {
  letters: Trie,
  bars: Map<Node, Set<Bar>>,
  pub readonly written: ProofOnly<List<Pattern>>,
}
  claim every pattern in @written {
    any node, bars in @bars {
      node < @letters.keys.size and has_all_of(@letters.keys[node], bars, pattern)
    }
  }
  claim every node, bars in @bars {
    node < @letters.keys.size and every bar in bars {
      any pattern in @written { is_from(@letters.keys[node], bar, pattern) }
    }
  }

// A pattern's |, after `offset` of its letters.
data Bar { offset: Size, is_break: Bool, anchor: Anchor }

fn Bar.of(pattern: Pattern, offset: Size) -> Bar {
  Bar { offset, is_break: pattern.is_break, anchor: pattern.anchor }
}

pub fn BreakList.new(written: [Pattern]) -> BreakList {
  claim result.written == written

  var list = BreakList { letters: Trie(), bars: Map(), written: proof_only([]) }
  for pattern in written { list.add(pattern) }

  list
}

fn BreakList.add(edit self, pattern: Pattern) {
  claim @written == old @written + [pattern]

  node = @letters.add(pattern.letters.map(letter => unicode.fold_char(letter)))
  @bars.get_or_insert(node, Set()).extend(pattern.bars.map(offset => Bar.of(pattern, offset)))
  @written = proof_only(@written + [pattern])
}

// Returns, for each of a word's letters, whether the list puts a break before it.
pub fn BreakList.decide(self, word: [Char]) -> List<Bool> {
  claim result.size == word.size
  claim every place in 0..word.size { result[place] == is_listed(@written, word, place) }

  key = word.map(letter => unicode.fold_char(letter))
  var best = List.filled(word.size, 0)
  for start in 0..word.size {
    invariant best.size == word.size and are_earned(best, @written, word)
    invariant every earlier in 0..start {
      every pattern in @written { is_ranked(best, pattern, word, earlier) }
    }

    @rank_matches(word, key, start, edit best)
  }

  best.map(winner => winner % 2 == 1)
}

// Raises `best` to the rank of each pattern that matches from `start`, where it has a bar.
fn BreakList.rank_matches(self, word: [Char], key: [Char], start: Size, edit best: List<Int>) {
  proved require key == folded(word), start < word.size, best.size == word.size
  proved require are_earned(best, @written, word)

  claim is_raised(best, old best) and are_earned(best, @written, word)
  claim every pattern in @written { is_ranked(best, pattern, word, start) }

  var node = trie.root
  for last in start..word.size {
    invariant node < @letters.keys.size and @letters.keys[node] == key[start..last]
    invariant is_raised(best, old best) and are_earned(best, @written, word)
    invariant every pattern in @written {
      if pattern.letters.size <= last - start { is_ranked(best, pattern, word, start) }
    }

    node = @letters.child(node, key[last]) else return
    if @bars.get(node) is some(bars) { rank_bars(bars, word, start, last + 1, edit best) }
  }
}

// Does that for the patterns whose letters are `word[start..end]`.
fn rank_bars(bars: Set<Bar>, word: [Char], start: Size, end: Size, edit best: List<Int>) {
  proved require start < end <= word.size
  proved require every bar in bars { start + bar.offset < best.size }

  claim is_raised(best, old best)
  claim every bar in bars {
    if fits(bar.anchor, word, start, end) {
      best[start + bar.offset] >= rank(end - start, bar.is_break)
    }
  }

  claim every place in 0..best.size {
    best[place] == (old best)[place] or any bar in bars {
      fits(bar.anchor, word, start, end)
        and place == start + bar.offset
        and best[place] == rank(end - start, bar.is_break)
    }
  }

  for bar in bars {
    if not fits(bar.anchor, word, start, end) { continue }
    place = start + bar.offset
    best[place] = max(best[place], rank(end - start, bar.is_break))
  }
}

// The longer pattern wins, and then a break. Only a break's rank is odd.
fn rank(length: Size, is_break: Bool) -> Int { 2 * length + Int(is_break) }

fn fits(anchor: Anchor, word: [Char], start: Size, end: Size) -> Bool {
  not (anchor.at_start and start > 0 and is_alphabetic(word[start - 1]))
    and not (anchor.at_end and end < word.size and is_alphabetic(word[end]))
}

// ## What a list means
// A place in a word is the number of letters before it.

// Whether a `break` has a bar at this place, and no longer pattern does.
pub spec fn is_listed(written: [Pattern], word: [Char], place: Int) -> Bool {
  any pattern in written {
    pattern.is_break and has_bar_at(pattern, word, place) and every other in written {
      if has_bar_at(other, word, place) { other.letters.size <= pattern.letters.size }
    }
  }
}

pub spec fn has_bar_at(pattern: Pattern, word: [Char], place: Int) -> Bool {
  any offset in pattern.bars { matches(pattern, word, place - offset) }
}

pub spec fn matches(pattern: Pattern, word: [Char], start: Int) -> Bool {
  end = start + pattern.letters.size
  0 <= start
    and end <= word.size
    and folded(word)[start..end] == folded(pattern.letters)
    and (if pattern.anchor is :start | :both { start == 0 or not is_alphabetic(word[start - 1]) })
    and (if pattern.anchor is :end | :both { end == word.size or not is_alphabetic(word[end]) })
}

pub spec fn folded(letters: [Char]) -> [Char] { letters.map(letter => unicode.fold_char(letter)) }

// Neither the order of a list's lines nor a repeated one makes a difference.
pub proof fn order_is_ignored(first: [Pattern], second: [Pattern], word: [Char]) {
  require every pattern in first { second.has(pattern) }
  require every pattern in second { first.has(pattern) }

  claim BreakList(first).decide(word) == BreakList(second).decide(word)
}

// ## Why the trie and the ranks agree with that

spec fn has_all_of(key: [Char], bars: Set<Bar>, pattern: Pattern) -> Bool {
  key == folded(pattern.letters)
    and every offset in pattern.bars { bars.has(Bar.of(pattern, offset)) }
}

spec fn is_from(key: [Char], bar: Bar, pattern: Pattern) -> Bool {
  key == folded(pattern.letters)
    and pattern.bars.has(bar.offset)
    and bar == Bar.of(pattern, bar.offset)
}

spec fn is_raised(best: [Int], before: [Int]) -> Bool {
  best.size == before.size and every place in 0..best.size { best[place] >= before[place] }
}

// Whether each rank comes from a pattern with a bar at its place.
spec fn are_earned(best: [Int], written: [Pattern], word: [Char]) -> Bool {
  every place in 0..best.size {
    best[place] == 0 or any pattern in written {
      has_bar_at(pattern, word, place)
        and best[place] == rank(pattern.letters.size, pattern.is_break)
    }
  }
}

// Whether `best` takes in the pattern's match from `start`, if it has one.
spec fn is_ranked(best: [Int], pattern: Pattern, word: [Char], start: Int) -> Bool {
  if matches(pattern, word, start) {
    every offset in pattern.bars {
      start + offset < best.size
        and best[start + offset] >= rank(pattern.letters.size, pattern.is_break)
    }
  }
}
