import tasks

const glyphs = "glyph a 500\nglyph b 507\nglyph c 300\nglyph d 302\n"

fn compiled(rules: Str) -> Compiled { compile(source.parse("{glyphs}{rules}")) }

test "the error grows as the width table shrinks" {
  errors = [4, 3, 2, 1].map(entries => compiled("width-table {entries}").largest_error)
  expect errors == [0, 1, 4, 104]
}

test "a pair may have a replacement and a kern, but not two of either" {
  _ = compiled("replace a and b with c\nkern a and b by 5")
  expect compiled("kern a b and c by 5\nkern b and d c by 5") fails Mistake {
    line: 6,
    message: `"b c" already has a kern, on line 5`,
  }

  expect compiled("replace a a and b with c") fails Mistake {
    line: 5,
    message: `"a b" already has a replacement, on line 5`,
  }
}

fn mistake_in(rules: Str) -> Mistake? {
  _ = compiled(rules) catch mistake { return mistake }
  none
}

test "a rule that remakes its own pair is a loop" {
  message = """
    "a b" would be replaced forever:
      line 5: "a b" becomes "a a b", which leads to "a b" again
    """
  expect mistake_in("replace a and b with a keeping both") == Mistake { line: 5, message }
}

test "a loop is followed through a ligature that forms on the way" {
  rules = """
    replace a and b with c keeping both
    replace a and c with d
    replace d and b with a keeping right
    """
  message = """
    "a b" would be replaced forever:
      line 5: "a b" becomes "a c b", which leads to "d b"
        on the way, line 6: "a c" becomes "d"
      line 7: "d b" becomes "a b", which leads to "a b" again
    """
  expect mistake_in(rules) == Mistake { line: 5, message }
}

// "a d" is replaced twice after the first step, and once more after the second.
test "a pair that's replaced on the way is shown once, where it's first replaced" {
  rules = """
    glyph e 1
    glyph f 1
    replace a and b with c keeping both
    replace a and c with d keeping both
    replace a and d with e
    replace e and c with d keeping left
    replace e and d with a keeping right
    replace e and b with f keeping both
    replace e and f with a keeping left
    replace e and a with f keeping right
    replace f and a with e keeping left
    replace f and e with d keeping both
    replace f and d with a keeping right
    replace e and e with a
    """
  message = """
    "a b" would be replaced forever:
      line 7: "a b" becomes "a c b", which leads to "e b"
        on the way, line 8: "a c" becomes "a d c"
        on the way, line 9: "a d" becomes "e"
        on the way, line 10: "e c" becomes "e d"
        on the way, line 11: "e d" becomes "a d"
      line 12: "e b" becomes "e f b", which leads to "a b" again
        on the way, line 13: "e f" becomes "e a"
        on the way, line 14: "e a" becomes "f a"
        on the way, line 15: "f a" becomes "f e"
        on the way, line 16: "f e" becomes "f d e"
        on the way, line 17: "f d" becomes "a d"
        on the way, line 18: "e e" becomes "a"
    """
  expect mistake_in(rules) == Mistake { line: 7, message }
}

test "rules that run away aren't called a loop" {
  var rules = "glyph g0 1\nreplace a and g0 with b\n"
  for n in 1..=50 {
    rules.add("glyph g{n} 1\nglyph h{n} 1\n")
    rules.add("replace a and g{n} with g{n - 1} keeping both\n")
    rules.add("replace b and g{n} with h{n} keeping left\n")
    rules.add("replace b and h{n} with a keeping right\n")
    rules.add("replace a and h{n} with g{n - 1} keeping left\n")
  }

  message = `"a g18" would take more than 1,000,000 replacements to set`
  expect mistake_in(rules) == Mistake { line: 111, message }
  expect mistake_in(rules + "kern a a and b by 1")?.line == 307
}

// ## Large groups

const group_size = 1500

// Returns the names of a group's glyphs, with spaces between them.
fn group(prefix: Str) -> Text { List.filled_by(group_size, n => "{prefix}{n}").join(" ") }

fn declared(prefix: Str) -> Text {
  group(prefix).words().map(name => "glyph {name} 1\n").join("")
}

// Compiles the rules and reads their file, in less memory than 4 bytes for each pair of two groups.
fn mistake_in_little_memory(rules: Str) -> Mistake? {
  tasks.isolated(limits: tasks.Limits { memory: 8 << 20 }, () => {
    face = (compiled(rules) catch mistake { return mistake }).font
    _ = metrics_file.decode(metrics_file.encode(face))
    none
  })
}

test "a rule with two large groups takes little memory" {
  rules = declared("g") + "replace {group("g")} and {group("g")} with a\n"
  expect mistake_in_little_memory(rules) is none
}

test "a loop beside two large groups is shown in little memory" {
  var rules = "replace a and a with a keeping left\n" + declared("g")
  rules.add("replace {group("g")} and {group("g")} with a\n")
  for name in group("g").words() { rules.add("replace {name} and a with b\n") }
  expect mistake_in_little_memory(rules)?.line == 5
}

table Side | is_large: Bool {
  a        | false
  b        | false
  g        | true
  h        | true
}

fn Side.spelled(self) -> Text {
  if @is_large { group(@name) } else { @name }
}

fn Side.first(self) -> Text {
  if @is_large { "{@name}0" } else { @name }
}

// `is_spread` gives each left glyph a line of its own, if that keeps the source small.
data LargeRule { lefts: Side, rights: Side, new: Side, keep: replacements.Keep, is_spread: Bool }
type LargeRules = List<LargeRule> where it.size <= 4

test "whatever rules large groups have, they take little memory" (drawn: LargeRules) {
  set_time_limit(120s)
  var rules = declared("g") + declared("h"), sides = Set<(Side, Side)>()
  for rule in drawn {
    if sides.has((rule.lefts, rule.rights)) { continue }
    sides.add((rule.lefts, rule.rights))
    rest = "and {rule.rights.spelled()} with {rule.new.first()} keeping {rule.keep.name}\n"
    if rule.is_spread and not rule.rights.is_large {
      for left in rule.lefts.spelled().words() { rules.add("replace {left} {rest}") }
    } else {
      rules.add("replace {rule.lefts.spelled()} {rest}")
    }
  }

  if mistake_in_little_memory(rules) is some(mistake) {
    expect mistake.message.contains("would be replaced forever")
  }
}
