// Applies rules that have passed the check, to a run of letters or to the pair at a break.
part of replacements

// Whether the glyphs that are being rewritten have a break among them.
type Boundary =
  | no_break
  // The break stays before the last glyph, whatever that's replaced by.
  | before_last(across: read Across)

// Returns the glyphs that a run of letters becomes, if it has no break in it.
pub fn Replacements.apply(self, letters: [Glyph]) -> List<Glyph> {
  claim terminates
  claim if letters.size <= 1 { result == letters }
  claim result.is_empty() == letters.is_empty()

  // They're what plain rewriting leaves, once it has nothing more to replace.
  claim any replaced: Count {
    unread(@by_pair, letters, replaced.count).size < 2
      and result == rewritten(@by_pair, letters, replaced.count)
  }

  @rewrite(letters, :no_break)
}

// Returns the glyphs that a pair becomes, if it has a break in it. Only the last is after the
// break.
pub fn Replacements.apply_at_break(self, pair: Pair, across: Across) -> List<Glyph> {
  claim terminates

  // They're what plain rewriting leaves, the first time that it has to stop.
  claim any replaced: Count {
    first_stops_after(@by_pair, across, [pair.left, pair.right], replaced.count)
      and result == rewritten(@by_pair, [pair.left, pair.right], replaced.count)
  }

  // Whatever is named, each side still has a shape of its own.
  claim result.size >= 2
  claim result[result.size - 1] == pair.right or across.has(result[result.size - 1])
  claim if not may_cross(@by_pair, across, pair) { result == [pair.left, pair.right] }

  @rewrite([pair.left, pair.right], :before_last(across))
}

fn Replacements.rewrite(self, letters: [Glyph], boundary: Boundary) -> List<Glyph> {
  claim terminates
  claim if letters.size <= 1 { result == letters }
  claim result.is_empty() == letters.is_empty()
  claim any replaced: Count {
    result == rewritten(@by_pair, letters, replaced.count)
      and if boundary is :before_last(across) {
        first_stops_after(@by_pair, across, letters, replaced.count)
      } else {
        unread(@by_pair, letters, replaced.count).size < 2
      }
  }

  claim if boundary is :before_last(across) and letters is [first, second] {
    result.size >= 2
      and (result[result.size - 1] == second or across.has(result[result.size - 1]))
      and if not may_cross(@by_pair, across, Pair { left: first, right: second }) {
        result == letters
      }
  }

  var done = List<Glyph>(), pending = letters.reversed()
  spec var replaced = Count { count: 0 }
  prove unread(@by_pair, [], replaced.count).size < 2
  var left = pending.pop() else return []
  while pending.pop() is some(right) {
    decreases work_left(@by_pair, @known, left, pending)
    invariant if letters.size == 1 {
      done.is_empty() and pending.is_empty() and left == letters[0]
    }

    // Rewriting what's left gives the same as going on with the whole word.
    invariant replaced.count >= 0 and every total: Count {
      if total.count >= replaced.count {
        spec rest = [left] + pending.reversed()
        spec more = total.count - replaced.count
        unread(@by_pair, letters, total.count) == unread(@by_pair, rest, more)
          and rewritten(@by_pair, letters, total.count) == done + rewritten(@by_pair, rest, more)
      }
    }

    invariant if boundary is :before_last(across) {
      never_stops_before(@by_pair, across, letters, replaced.count)
    }

    invariant if boundary is :before_last(across) and letters is [first, second] {
      spec last = pending.first() else left
      (pending.size > 0 or done.size > 0)
        and (last == second or across.has(last))
        and if not may_cross(@by_pair, across, Pair { left: first, right: second }) {
          done + [left] + pending.reversed() == letters
        }
    }

    if @by_pair.find(Pair { left, right }) is some(replacement) {
      if pending.is_empty()
          and boundary is :before_last(across)
          and not replacement.is_made_at_break(across) {
        return done + [left, right]
      }

      spec replaced = Count { count: replaced.count + 1 }
      if replacement.keep.keeps_right { pending.push(right) }
      if replacement.keep.keeps_left {
        pending.push(replacement.glyph)
      } else {
        left = replacement.glyph
      }
    } else {
      done.push(left)
      left = right
    }
  }

  done.push(left)
  done
}

// One that keeps neither letter would be a ligature across the break, so naming it isn't enough.
fn Replacement.is_made_at_break(self, across: Across) -> Bool {
  @keep is not :neither and across.has(@glyph)
}

// A bound on the number of times that the loop in `rewrite` has still to run, which is why it ends.
spec fn work_left(
  by_pair: PairTable<Replacement>,
  known: Outcomes,
  left: Glyph,
  pending: [Glyph],
) -> Int {
  claim result >= 0

  right = pending.last() else return 0
  next = outcome(by_pair, known, Pair { left, right }) else return 0
  1 + 2 * next.count + work_left(by_pair, known, next.last, pending[..pending.size - 1])
}
