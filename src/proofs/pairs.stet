// Why `earliest_conflict` misses nothing, and why rules with no conflict give ascending lists.
part of pairs

// Whether each glyph that comes twice in `lefts` has the rule at `position` twice.
spec fn has_repeats_of(rules_of: [List<Size>], position: Size, lefts: [Glyph]) -> Bool {
  every left, positions in rules_of {
    if has_twice(lefts, left) { has_twice(positions, position) }
  }
}

// Whether no glyph comes twice on the right of the rules at these positions.
spec fn have_different_rights<A>(rules: [Rule<A>], positions: [Size]) -> Bool {
  every done, position in positions {
    position < rules.size and are_new(rules[position].rights, rules, positions[..done])
  }
}

// Whether `rights` all differ, and none is on the right of the rules at the `earlier` positions.
spec fn are_new<A>(rights: [Glyph], rules: [Rule<A>], earlier: [Size]) -> Bool {
  every at, right in rights {
    not rights[..at].has(right)
      and every position in earlier { not rules[position].rights.has(right) }
  }
}

// Whether the glyphs seen after `left` are just those of the rules that are `done`, and the
// `rights` of the one at `position`. No later left glyph has been reached.
spec fn has_seen<A>(
  last_seen: [Sighting?],
  left: Glyph,
  rules: [Rule<A>],
  done: [Size],
  position: Size,
  rights: [Glyph],
) -> Bool {
  every right, entry in last_seen {
    if entry is some(seen) and seen.left >= left {
      seen.left == left
        and ((done.has(seen.position) and rules[seen.position].rights.has(right))
          or (seen.position == position and rights.has(right)))
    } else {
      not rights.has(right) and every earlier in done { not rules[earlier].rights.has(right) }
    }
  }
}

proof fn rights_differ<A>(rules: [Rule<A>], positions: [Size], left: Glyph) {
  require not has_conflict(rules), are_rules_of(positions, rules, left)

  claim have_different_rights(rules, positions)

  prove every right: Glyph, first: Size, second: Size {
    not Conflict { pair: Pair { left, right }, first, second }.is_in(rules)
  }
}
