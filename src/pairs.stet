// What happens to each pair of glyphs, kept as instruction lists that glyphs can share. A font has
// one such table whose actions are replacements, and one whose actions are gaps.
part proofs/pairs

// A glyph's position in its font.
pub type Glyph = Size

pub data Pair { left: Glyph, right: Glyph }

// Gives one action to every pair of one of `lefts` and one of `rights`.
pub data Rule<A> { lefts: List<Glyph>, rights: List<Glyph>, action: A }

// Says what to do if `right` comes next.
pub data Instruction<A> { right: Glyph, action: A }

// `list_of` has a position in `lists` for each glyph.
pub type PairTable<A> {
  pub readonly lists: List<List<Instruction<A>>>,
  pub readonly list_of: List<Size>,
} where every list in list_of { list < lists.size }
  claim every list in @lists { is_ascending(list) }

pub fn PairTable.new<A>(
  take lists: List<List<Instruction<A>>>,
  take list_of: List<Size>,
) -> PairTable<A> {
  proved require every list in lists { is_ascending(list) }

  PairTable { lists, list_of }
}

// `find` relies on this order, which also means that a list has no glyph twice.
pub spec fn is_ascending<A>(list: [Instruction<A>]) -> Bool {
  every j in 0..list.size {
    every i in 0..j { list[i].right < list[j].right }
  }
}

pub spec fn Rule.covers<A>(self, pair: Pair) -> Bool {
  @lefts.has(pair.left) and @rights.has(pair.right)
}

// Whether each pair has the action that was written for it, and a pair that has no rule has none.
pub spec fn PairTable.has_just<A: Key + Plain>(self, written: [Rule<A>]) -> Bool {
  (every rule in written {
    every pair: Pair {
      if rule.covers(pair) { @find(pair) == rule.action }
    }
  })
    and every pair: Pair {
      if @find(pair) is not none {
        any rule in written { rule.covers(pair) }
      }
    }
}

// Glyphs that end up with the same instructions share a list, however their rules were written.
pub fn build<A: Key + Plain>(glyph_count: Size, rules: [Rule<A>]) -> PairTable<A> {
  proved require not has_conflict(rules)

  claim result.list_of.size == glyph_count and result.has_just(rules)
  claim every list in result.lists { is_from(list, rules) }

  rules_of = rules_by_left(glyph_count, rules)

  // Remembering each set of rules saves working out a large group's list for each of its glyphs.
  var by_rules = Map<[Size], Size>(), by_instructions = Map<List<Instruction<A>>, Size>()
  var list_of = List<Size>()
  for left, positions in rules_of {
    invariant every at, entry in by_instructions.entry_list() {
      entry.value == at and is_ascending(entry.key) and is_from(entry.key, rules)
    }

    invariant every shared, list in by_rules {
      list < by_instructions.size
        and is_list_for(by_instructions.entry_list()[list].key, rules, shared)
    }

    invariant list_of.size == left
      and every glyph in 0..left { by_rules.get(rules_of[glyph]) == list_of[glyph] }

    proof rights_differ(rules, positions, left)
    list = by_rules.get_or_insert_by(positions, () => {
      next = by_instructions.size
      by_instructions.get_or_insert(instructions_from(rules, positions), next)
    })

    list_of.push(list)
  }

  PairTable { lists: by_instructions.keys(), list_of }
}

// Returns, for each glyph, the positions of the rules that have it on their left.
fn rules_by_left<A>(glyph_count: Size, rules: [Rule<A>]) -> List<List<Size>> {
  claim result.size == glyph_count
  claim every left, positions in result { are_rules_of(positions, rules, left) }
  claim every position, rule in rules {
    every left in rule.lefts { left < glyph_count and result[left].has(position) }
  }

  claim every position, rule in rules { has_repeats_of(result, position, rule.lefts) }

  var rules_of = List.filled(glyph_count, List<Size>())
  for position, rule in rules {
    invariant every glyph, positions in rules_of {
      are_rules_of(positions, rules, glyph) and every earlier in positions { earlier < position }
    }

    invariant every earlier in 0..position {
      every left in rules[earlier].lefts { left < glyph_count and rules_of[left].has(earlier) }
    }

    invariant every earlier in 0..position {
      has_repeats_of(rules_of, earlier, rules[earlier].lefts)
    }

    for at, left in rule.lefts {
      invariant every glyph, positions in rules_of {
        are_rules_of(positions, rules, glyph) and every earlier in positions {
          earlier < position or (earlier == position and rule.lefts[..at].has(glyph))
        }
      }

      invariant every glyph in rule.lefts[..at] {
        glyph < glyph_count and rules_of[glyph].has(position)
      }

      invariant has_repeats_of(rules_of, position, rule.lefts[..at])

      rules_of[left].push(position)
    }
  }

  rules_of
}

// Whether these rules all have `left`, in order, and one comes twice only if it has `left` twice.
spec fn are_rules_of<A>(positions: [Size], rules: [Rule<A>], left: Glyph) -> Bool {
  every j, position in positions {
    position < rules.size and rules[position].lefts.has(left) and every i in 0..j {
      positions[i] < position
        or (positions[i] == position and has_twice(rules[position].lefts, left))
    }
  }
}

// Whether each instruction is taken from some rule.
pub spec fn is_from<A: Key + Plain>(list: [Instruction<A>], rules: [Rule<A>]) -> Bool {
  every instruction in list {
    any rule in rules {
      rule.rights.has(instruction.right) and rule.action == instruction.action
    }
  }
}

// Whether the list has just the instructions of the rules at these positions.
spec fn is_list_for<A: Key + Plain>(
  list: [Instruction<A>],
  rules: [Rule<A>],
  positions: [Size],
) -> Bool {
  (every position in positions {
    position < rules.size and every right in rules[position].rights {
      any instruction in list {
        instruction.right == right and instruction.action == rules[position].action
      }
    }
  })
    and every instruction in list {
      any position in positions { rules[position].rights.has(instruction.right) }
    }
}

fn instructions_from<A: Key + Plain>(rules: [Rule<A>], positions: [Size]) -> List<Instruction<A>> {
  proved require have_different_rights(rules, positions)

  claim is_ascending(result) and is_list_for(result, rules, positions)

  var list = List<Instruction<A>>()
  for done, position in positions {
    invariant is_list_for(list, rules, positions[..done])
    invariant every j in 0..list.size {
      every i in 0..j { list[i].right != list[j].right }
    }

    rule = rules[position]
    spec before = list
    for at, right in rule.rights {
      invariant list
        == before + rule.rights[..at].map(one => Instruction { right: one, action: rule.action })

      list.push(Instruction { right, action: rule.action })
    }
  }

  list.sort_by(instruction => instruction.right)
  list
}

pub fn PairTable.find<A: Plain>(self, pair: Pair) -> A? {
  // It finds an action just if the left glyph's list has one for the right glyph.
  claim if result is some(action) {
    pair.left < @list_of.size and any instruction in @lists[@list_of[pair.left]] {
      instruction.right == pair.right and identical(instruction.action, action)
    }
  }

  claim if pair.left < @list_of.size {
    every instruction in @lists[@list_of[pair.left]] {
      if instruction.right == pair.right {
        result is some(action) and identical(action, instruction.action)
      }
    }
  }

  list = @lists[try @list_of.get(pair.left)]
  found = try list.get(list.partition_point(instruction => instruction.right < pair.right))
  if found.right == pair.right { found.action } else { none }
}

// Returns rules that build this table: one for each action in each list that some glyph uses.
pub fn PairTable.rules<A: Key + Plain>(self) -> List<Rule<A>> {
  glyphs = List.filled_by(@list_of.size, glyph => Glyph(glyph))
  var rules = List<Rule<A>>()
  for list, lefts in glyphs.group_by(glyph => @list_of[glyph]) {
    for action, instructions in @lists[list].group_by(instruction => instruction.action) {
      rules.push(Rule { lefts, rights: instructions.map(instruction => instruction.right), action })
    }
  }

  rules
}

// ## Pairs that are written twice

// Two rules, at these positions, are about the same pair. They're one rule if it repeats a glyph.
pub data Conflict { pair: Pair, first: Size, second: Size }

// Returns a conflict whose second rule is the earliest.
pub fn earliest_conflict<A>(glyph_count: Size, rules: [Rule<A>]) -> Conflict? {
  claim if result is some(conflict) { conflict.is_in(rules) } else { not has_conflict(rules) }

  if rules.is_empty() { return none }
  rules_of = rules_by_left(glyph_count, rules)
  var earliest: Conflict? = none, checked = Set<[Size]>()
  var last_seen: List<Sighting?> = List.filled(glyph_count, none)
  for left, positions in rules_of {
    invariant if earliest is some(conflict) {
      conflict.is_in(rules)
    } else {
      (every done in rules_of[..left] { have_different_rights(rules, done) })
        and every done in checked { have_different_rights(rules, done) }
    }

    end = earliest?.second else rules.size
    earlier = positions[..positions.partition_point(position => position < end)]

    // The glyphs of a large group have the same rules, which only need to be checked once.
    if not checked.add(earlier) { continue }
    earliest = first_conflict(rules, earlier, left, edit last_seen) else earliest
  }

  earliest
}

// A glyph was seen on the right of `left`, in the rule at `position`.
data Sighting { left: Glyph, position: Size }

// Goes through one glyph's rules in order. `last_seen` is kept from glyph to glyph, so that the
// work grows with these rules, and not with the font.
fn first_conflict<A>(
  rules: [Rule<A>],
  positions: [Size],
  left: Glyph,
  edit last_seen: List<Sighting?>,
) -> Conflict? {
  proved require are_rules_of(positions, rules, left)
  proved require every entry in last_seen {
    if entry is some(seen) { seen.left < left }
  }

  claim if result is some(conflict) {
    conflict.is_in(rules)
  } else {
    have_different_rights(rules, positions)
  }

  claim every entry in last_seen {
    if entry is some(seen) { seen.left <= left }
  }

  for done, position in positions {
    invariant has_seen(last_seen, left, rules, positions[..done], 0, [])

    for at, right in rules[position].rights {
      spec rights = rules[position].rights[..at]

      invariant has_seen(last_seen, left, rules, positions[..done], position, rights)
      invariant are_new(rights, rules, positions[..done])

      if last_seen[right] is some(seen) and seen.left == left {
        return Conflict { pair: Pair { left, right }, first: seen.position, second: position }
      }

      last_seen[right] = Sighting { left, position }
    }
  }

  none
}

pub spec fn has_conflict<A>(rules: [Rule<A>]) -> Bool {
  any conflict: Conflict { conflict.is_in(rules) }
}

// Whether the pair really is written twice.
pub spec fn Conflict.is_in<A>(self, rules: [Rule<A>]) -> Bool {
  @first <= @second < rules.size
    and rules[@first].covers(@pair)
    and rules[@second].covers(@pair)
    and (@first < @second
      or has_twice(rules[@first].lefts, @pair.left)
      or has_twice(rules[@first].rights, @pair.right))
}

spec fn has_twice(items: [Size], item: Size) -> Bool {
  any j in 0..items.size {
    items[j] == item and any i in 0..j { items[i] == item }
  }
}
