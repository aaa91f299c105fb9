fn rule(lefts: List<Glyph>, rights: List<Glyph>, action: Int) -> Rule<Int> {
  Rule { lefts, rights, action }
}

test "glyphs with the same instructions share a list, in whatever order they were written" {
  built = build(4, [rule([0, 3], [1], 7), rule([0, 2], [0], 9), rule([2], [1], 7)])
  expect built.list_of == [0, 1, 0, 2]
  expect built.lists[0]
    == [Instruction { right: 0, action: 9 }, Instruction { right: 1, action: 7 }]
  expect built.rules() == [rule([0, 2], [0], 9), rule([0, 2], [1], 7), rule([3], [1], 7)]
}

test "a pair can't have two rules" {
  rules = [rule([0, 1], [2], 7), rule([2], [2], 7), rule([1], [0, 2], 7)]
  expect earliest_conflict(3, rules)
    == Conflict { pair: Pair { left: 1, right: 2 }, first: 0, second: 2 }
}

type FewGlyphs = Int where 0 <= it < 4
data Drawn { lefts: List<FewGlyphs>, rights: List<FewGlyphs>, is_wide: Bool }

fn actions_written(rules: [Rule<Int>], left: Glyph, right: Glyph) -> List<Int> {
  rules.filter(one => one.lefts.has(left) and one.rights.has(right)).map(one => one.action)
}

test "each pair gets just the action that was written for it" (drawn: List<Drawn>) {
  glyphs: List<Glyph> = [2, 0, 3, 1]
  var rules = List<Rule<Int>>()
  for one in drawn {
    lefts = glyphs.filter(glyph => one.lefts.any(left => left == glyph))
    rights = glyphs.filter(glyph => one.rights.any(right => right == glyph))
    overlaps = lefts.any(left => rights.any(right => actions_written(rules, left, right).size > 0))
    rules.push(rule(lefts, rights, if one.is_wide { 9 } else { 7 }))
    expect (earliest_conflict(4, rules) is not none) == overlaps
    if overlaps { _ = rules.pop() }
  }

  built = build(4, rules)
  for left in glyphs {
    for right in glyphs {
      expect built.find(Pair { left, right }) == actions_written(rules, left, right).first()
    }
  }

  expect Set.of(built.lists).size == built.lists.size
  expect build(4, built.rules()) == built
}
