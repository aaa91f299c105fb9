// What happens to each pair of glyphs, kept as instruction lists that glyphs can share. A font has
// one such table whose actions are replacements, and one whose actions are gaps.

// A glyph's position in its font.
pub type Glyph = Size

pub data Pair { left: Glyph, right: Glyph }

// Gives one action to every pair of one of `lefts` and one of `rights`.
pub data Rule<A> { lefts: List<Glyph>, rights: List<Glyph>, action: A }

// Says what to do if `right` comes next.
pub data Instruction<A> { right: Glyph, action: A }

// `list_of` has a position in `lists` for each glyph. Each list is in ascending order of `right`.
pub data PairTable<A> { lists: List<List<Instruction<A>>>, list_of: List<Size> }
  where every list in list_of { list < lists.size }

// Two rules, at these positions, are about the same pair. They're one rule if it repeats a glyph.
pub data Conflict { pair: Pair, first: Size, second: Size }

// Glyphs that end up with the same instructions share a list, however their rules were written.
pub fn build<A: Key + Plain>(glyph_count: Size, rules: [Rule<A>]) -> PairTable<A> {
  var rules_of = List.filled(glyph_count, List<Size>())
  for position, rule in rules {
    for left in rule.lefts { rules_of[left].push(position) }
  }

  // Remembering each set of rules saves working out a large group's list for each of its glyphs.
  var by_rules = Map<List<Size>, Size>(), by_instructions = Map<List<Instruction<A>>, Size>()
  var list_of = List<Size>()
  for left, positions in rules_of {
    list = by_rules.get_or_insert_by(positions, () => {
      next = by_instructions.size
      by_instructions.get_or_insert(instructions_from(rules, positions, left), next)
    })

    list_of.push(list)
  }

  PairTable { lists: by_instructions.keys(), list_of }
}

fn instructions_from<A: Plain>(
  rules: [Rule<A>],
  positions: [Size],
  left: Glyph,
) -> List<Instruction<A>> {
  var rule_for = Map<Glyph, Size>()
  for position in positions {
    for right in rules[position].rights {
      if rule_for.get(right) is some(first) {
        fail Conflict { pair: Pair { left, right }, first, second: position }
      }

      rule_for[right] = position
    }
  }

  rule_for
    .map((right, position) => Instruction { right, action: rules[position].action })
    .sorted_by(instruction => instruction.right)
}

pub fn PairTable.find<A: Plain>(self, pair: Pair) -> A? {
  list = @lists[try @list_of.get(pair.left)]
  found = try list.get(list.partition_point(instruction => instruction.right < pair.right))
  if found.right == pair.right { found.action } else { none }
}

// Returns rules that build this table: one for each action in each list that some glyph uses.
pub fn PairTable.rules<A: Key + Plain>(self) -> List<Rule<A>> {
  glyphs = List.filled_by(@list_of.size, glyph => Glyph(glyph))
  var rules = List<Rule<A>>()
  for list, lefts in glyphs.group_by(glyph => @list_of[glyph]) {
    for action, instructions in @lists[list].group_by(instruction => instruction.action) {
      rules.push(Rule { lefts, rights: instructions.map(instruction => instruction.right), action })
    }
  }

  rules
}
