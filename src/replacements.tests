import ./pairs { Rule }

fn rule(left: Glyph, right: Glyph, glyph: Glyph, keep: Keep) -> Rule<Replacement> {
  Rule { lefts: [left], rights: [right], action: Replacement { glyph, keep } }
}

fn checked(rules: List<Rule<Replacement>>, glyph_count: Size = 5) -> Replacements {
  check(pairs.build(glyph_count, rules))
}

test "a replacement keeps neither letter, either or both" {
  expect checked([rule(0, 1, 2, :neither)]).apply([0, 1]) == [2]
  expect checked([rule(0, 1, 2, :left)]).apply([0, 1]) == [0, 2]
  expect checked([rule(0, 1, 2, :right)]).apply([0, 1]) == [2, 1]
  expect checked([rule(0, 1, 2, :both)]).apply([0, 1]) == [0, 2, 1]
}

test "a new glyph meets the next letter, but not the one before" {
  expect checked([rule(0, 0, 2, :neither), rule(2, 1, 3, :neither)]).apply([0, 0, 1]) == [3]
  expect checked([rule(0, 1, 2, :neither), rule(0, 2, 3, :neither)]).apply([0, 0, 1]) == [0, 2]
}

// Returns what 0|1 becomes.
fn at_break(rules: List<Rule<Replacement>>, named: List<Glyph>) -> List<Glyph> {
  checked(rules).apply_at_break(Pair { left: 0, right: 1 }, Set.of(named))
}

test "a replacement is made at a break if its shape is named" {
  expect at_break([rule(0, 1, 2, :left)], [2]) == [0, 2]
  expect at_break([rule(0, 1, 2, :right)], [2]) == [2, 1]
  expect at_break([rule(0, 1, 2, :both)], [2]) == [0, 2, 1]
  expect at_break([rule(0, 1, 2, each(Keep.all))], [0, 1, 3]) == [0, 1]
}

test "two letters never join into one shape at a break, even a named one" {
  expect at_break([rule(0, 1, 2, :neither)], [2]) == [0, 1]
  expect at_break([rule(0, 1, 2, :right), rule(2, 1, 3, :neither)], [2, 3]) == [2, 1]
  expect at_break([rule(0, 1, 2, :left), rule(0, 2, 3, :neither)], [2, 3]) == [0, 2]
}

test "only another named shape may follow at the same break" {
  rules: List<Rule<Replacement>> = [rule(0, 1, 2, :right), rule(2, 1, 3, :left)]
  expect at_break(rules, [2, 3]) == [2, 3]
  expect at_break(rules, [2]) == [2, 1] and at_break(rules, [3]) == [0, 1]
}

test "a shape between two kept letters goes before the break" {
  expect at_break([rule(0, 1, 2, :both), rule(0, 2, 3, :neither)], [2]) == [3, 1]
  expect at_break([rule(0, 1, 2, :both), rule(2, 1, 3, :left)], [2]) == [0, 2, 1]
  expect at_break([rule(0, 1, 2, :both), rule(2, 1, 3, :left)], [2, 3]) == [0, 2, 3]

  // Stopping at 0 0 as well would come back to 0 1 forever, in rules that have no loop.
  expect at_break([rule(0, 1, 0, :both), rule(0, 0, 3, :neither)], [0]) == [3, 1]
}

test "a loop is shown without the rules that lead into it" {
  expect checked([
    rule(0, 3, 1, :right),
    rule(1, 3, 2, :right),
    rule(2, 3, 1, :right),
  ]) fails :cycle([
    LoopStep { pair: Pair { left: 1, right: 3 }, on_the_way: [] },
    LoopStep { pair: Pair { left: 2, right: 3 }, on_the_way: [] },
  ])
}

// The pair (0, n) settles as 1, after it has made and settled the pair (0, n - 1) twice.
fn doubling_rules(levels: Size) -> List<Rule<Replacement>> {
  var rules: List<Rule<Replacement>> = [rule(0, 2, 1, :neither)]
  for level in 3..=levels {
    helper = levels + level
    rules.push(rule(0, level, level - 1, :both))
    rules.push(rule(1, level, helper, :left))
    rules.push(rule(1, helper, 0, :right))
    rules.push(rule(0, helper, level - 1, :left))
  }

  rules
}

test "rules that keep doubling a pair's work are rejected once it passes the limit" {
  expect checked(doubling_rules(19), 39).apply([0, 19]) == [1]  // 655,356 replacements
  expect checked(doubling_rules(100), 201) fails :runaway(Pair { left: 0, right: 20 })
}

// ## A plain model, which rewrites a word in place

// Three glyphs make 9 pairs, and each at most doubles the work. So a pair that takes this many
// replacements never ends.
const endless_count = 512

// Returns the word after at most `limit` replacements, and the pairs that were replaced.
fn rewrite(rules: [Rule<Replacement>], letters: [Glyph], limit: Int) -> (List<Glyph>, List<Pair>) {
  var word = copy letters, replaced = List<Pair>(), at = 0
  while at + 1 < word.size and replaced.size < limit {
    (left, right) = (word[at], word[at + 1])
    found = rules.first_where(one => one.lefts.has(left) and one.rights.has(right)) else {
      at += 1
      continue
    }

    new = found.action.glyph
    middle: List<Glyph> = match found.action.keep {
      :neither => [new]
      :left => [left, new]
      :right => [new, right]
      :both => [left, new, right]
    }

    word = word[..at] + middle + word[at + 2..]
    replaced.push(Pair { left, right })
  }

  (word, replaced)
}

fn expect_as_model(rules: List<Rule<Replacement>>, word: List<Glyph>) {
  replacements = checked(rules) catch Endless(endless) {
    :cycle(steps) = endless else panic("so few glyphs can't run away")
    shown = steps.map(step => step.pair)
    expect Set.of(shown).size == shown.size and shown.size > 0
    for at, pair in shown {
      (_, replaced) = rewrite(rules, [pair.left, pair.right], endless_count)
      expect replaced.size == endless_count and replaced[1..].has(shown[(at + 1) % shown.size])
    }

    (_, all_replaced) = rewrite(rules, [shown[0].left, shown[0].right], endless_count)
    expect steps.flat_map(step => [step.pair] + step.on_the_way) == Set.of(all_replaced).keys()

    return
  }

  for one in rules {
    expect rewrite(rules, one.lefts + one.rights, endless_count).1.size < endless_count
  }

  expect replacements.apply(word) == rewrite(rules, word, Int.max_value()).0
}

test "every font of two glyphs agrees with the model" {
  set_time_limit(120s)
  for font in 0..9.pow(4) {
    var rules = List<Rule<Replacement>>()
    for pair in 0..4 {
      choice = font / 9.pow(pair) % 9
      if choice < 8 {
        rules.push(rule(pair / 2, pair % 2, choice / 4, Keep.all[choice % 4]))
      }
    }

    expect_as_model(rules, [0, 0, 0, 1, 0, 1, 1, 1, 0, 0])
  }
}

type FewGlyphs = Int where 0 <= it < 3
data Drawn { left: FewGlyphs, right: FewGlyphs, glyph: FewGlyphs, keep: Keep }

// Most drawn fonts would loop, so a rule that makes a loop is tried and then left out.
test "fonts of three glyphs agree with the model" (drawn: List<Drawn>, word: List<FewGlyphs>) {
  var rules = List<Rule<Replacement>>()
  for one in drawn {
    if rules.any(other => other.lefts.has(one.left) and other.rights.has(one.right)) { continue }
    rules.push(rule(one.left, one.right, one.glyph, one.keep))
    expect_as_model(rules, word.map(letter => Glyph(letter)))
    _ = checked(rules) catch Endless(_) { _ = rules.pop() }
  }
}
