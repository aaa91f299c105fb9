// Compares the whole command with model.tests on drawn sources, from their text to all that's
// printed.
import shlex
import server/scenarios { CommandResult, read_file_bytes, run_command, write_file }
import ../main { with_ligc }
import ./model { Draft, Glyph, Glyphs, Group, Line, Word, spell }

type Lines = List<Line> where it.size <= 24
type SampleWords = List<Word> where it.size <= 4

fn compile_draft(draft: Draft) -> CommandResult {
  write_file("drawn.lig", draft.text())
  run_command("compile drawn.lig -o drawn.lgm")
}

// Returns the lines that aren't blank, without the spaces that line up their columns.
fn unaligned(text: Str) -> List<Text> {
  text.lines().map(line => line.words().list().join(" ")).filter(line => line != "")
}

fn every_pair() -> List<(Glyph, Glyph)> {
  Glyph.all.flat_map(left => Glyph.all.map(right => (left, right)))
}

// Checks what `compile` printed, and returns the widths that it says the file has.
fn expect_true_report(draft: Draft, printed: Str) -> Map<Text, Int> {
  lines = unaligned(printed)
  declared = draft.declared()
  expect lines[0] == "{declared.size} glyphs in {read_file_bytes("drawn.lgm")?.size else 0} bytes"

  replaced = every_pair().count(((left, right)) => draft.replacement(left, right) is not none)
  kerned = every_pair().count(((left, right)) => draft.kern(left, right) is not none)
  expect lines[1].starts_with("replacements: {replaced} pair")
  expect lines[2].starts_with("kerns: {kerned} pair")

  var stored = Map.of_pairs(declared)
  for line in lines[5..] {
    [name, was, "->", now] = line.words().list() else panic("this isn't a change: {line}")
    expect was.to_int() == stored[name] and now != was
    stored[name] = now.to_int() else panic("this isn't a width: {now}")
  }

  error = declared.map(((name, width)) => (stored[name] - width).abs()).max() else 0
  expect error == draft.least_error()
  expect lines[4] == "largest width error: {error} font unit{if error == 1 { "" } else { "s" }}"

  different = Set.of(declared.map(glyph => glyph.1)).size
  used = Set.of(stored.values()).size
  expect used == min(different, draft.glyphs.entries)
  expect lines[3]
    == "widths: {different} different, in {used} of {draft.glyphs.entries} table entries"
  stored
}

// Checks that `set` prints the model's shapes, widths, gaps and totals.
fn expect_true_samples(draft: Draft, stored: Map<Text, Int>, named: [Glyph], words: [Word]) {
  options = named.map(glyph => "--across '{glyph.spelling}'").join(" ")
  typed = words.map(model.typed)
  set = run_command("set drawn.lgm {options} -- {shlex.join(typed)}")
  expect set.exit_code == 0 and set.stderr == ""
  expect unaligned(set.stdout) == words.flat_map(word => draft.sample(word, stored, named))
}

// Returns the number of the line that replaces a pair, and how a loop shows that.
fn shown_replacement(draft: Draft, pair: (Glyph, Glyph)) -> (Int, Text) {
  (at, made) = draft.replacement(pair.0, pair.1) else panic("no rule for {pair}")
  line = draft.line_number(at)
  (line, "line {line}: \"{spell([pair.0, pair.1])}\" becomes \"{spell(made)}\"")
}

// Checks that a loop is real and whole: each step is its line's rule, setting its pair meets the
// next, and each pair that's replaced between them is shown the first time.
fn expect_real_loop(draft: Draft, stderr: Str) {
  pairs = stderr.lines().filter(line => line.starts_with("  line ")).map(step => {
    names = step.split('"').list()[1].words().list()
    (model.glyph_named(names[0]), model.glyph_named(names[1]))
  })

  expect pairs.size > 0 and Set.of(pairs).size == pairs.size
  var expected = "", named = Set.of(pairs)
  for step, pair in pairs {
    next = pairs[(step + 1) % pairs.size]
    between = draft.replaced_between(pair, next) else panic("{pair} doesn't lead to {next}")

    (line, shown) = shown_replacement(draft, pair)
    if step == 0 {
      expected.add(
        "ligc: drawn.lig:{line}: \"{spell([pair.0, pair.1])}\" would be replaced forever:"
      )
    }

    expected.add("\n  {shown}, which leads to \"{spell([next.0, next.1])}\"")
    if next == pairs[0] { expected.add(" again") }
    for other in between {
      if named.add(other) {
        expected.add("\n    on the way, {shown_replacement(draft, other).1}")
      }
    }
  }

  expect stderr == "{expected}\n"
}

// Returns each message that could be shown if the last line repeats a pair.
fn conflict_messages(draft: Draft) -> List<Text> {
  last = draft.lines.size - 1
  alone = Draft { glyphs: draft.glyphs, lines: [draft.lines[last]] }
  var messages = List<Text>()
  for (left, right) in every_pair() {
    start = "ligc: drawn.lig:{draft.line_number(last)}: \"{spell([left, right])}\" already has a"
    if alone.replacement(left, right) is not none
        and draft.replacement(left, right) is some((at, _))
        and at < last {
      messages.push("{start} replacement, on line {draft.line_number(at)}\n")
    }

    if alone.kern(left, right) is not none
        and draft.kern(left, right) is some((at, _))
        and at < last {
      messages.push("{start} kern, on line {draft.line_number(at)}\n")
    }
  }

  messages
}

// Adds the lines one by one. Each has to be accepted unless it repeats a pair or makes a loop, and
// is then left out, so that the draft goes on growing.
fn accepted_draft(glyphs: Glyphs, lines: [Line]) -> Draft {
  var draft = Draft { glyphs }
  for line in lines {
    draft.lines.push(line)
    before = read_file_bytes("drawn.lgm")
    compiled = compile_draft(draft)
    conflicts = conflict_messages(draft)
    if compiled.exit_code == 0 {
      expect conflicts.is_empty() and every_pair().all(pair => draft.ends(pair))
      continue
    }

    expect compiled.exit_code == 1 and compiled.stdout == ""
    expect read_file_bytes("drawn.lgm") == before
    if conflicts.is_empty() {
      expect_real_loop(draft, compiled.stderr)
    } else {
      expect conflicts.has(compiled.stderr)
    }

    _ = draft.lines.pop()
  }

  draft
}

test "a drawn source gives the model's shapes, widths and error, through its file" (
  glyphs: Glyphs,
  lines: Lines,
  words: SampleWords,
  named: Group,
) with scenarios {
  set_time_limit(120s)
  with_ligc(() => {
    draft = accepted_draft(glyphs, lines)
    compiled = compile_draft(draft)
    expect compiled.exit_code == 0 and compiled.stderr == ""
    stored = expect_true_report(draft, compiled.stdout)

    // Each pair is set with a break and without one, so no rule depends on a lucky word.
    var samples = copy words
    for (left, right) in every_pair() {
      samples.push([:letter(left), :letter(right)])
      samples.push([:letter(left), :mark, :letter(right)])
    }

    expect_true_samples(draft, stored, [], samples)

    // A named shape may be made from another shape, and may meet the next letter or the next break.
    for (left, right) in every_pair() {
      pair: Word = [:letter(left), :letter(right)]
      samples.push(pair + [:mark] + pair + [:mark, :letter(right), :mark, :mark, :letter(left)])
    }

    expect_true_samples(draft, stored, named.members(), samples)
    expect_true_samples(draft, stored, Glyph.all, samples)

    decompiled = run_command("decompile drawn.lgm")
    write_file("again.lig", decompiled.stdout)
    expect decompiled.exit_code == 0
      and run_command("compile again.lig -o again.lgm").exit_code == 0
    expect read_file_bytes("again.lgm") == read_file_bytes("drawn.lgm")
  })
}

// Left to itself, a drawn source seldom has a loop of more than two steps. Here a ring of pairs is
// planted after the drawn lines, which may lead into it or repeat one of its pairs.
test "a drawn loop is shown with its real steps and their lines" (
  glyphs: Glyphs,
  lines: Lines,
  ring: Group,
  others: Group,
  keeps_left: Bool,
) with scenarios {
  set_time_limit(120s)
  var planted = copy lines
  members = ring.members()
  for at, member in members {
    one = Group { first: member, others: [] }
    next = members[(at + 1) % members.size]
    planted.push(
      if keeps_left {
        :replace(others, one, next, :left)
      } else {
        :replace(one, others, next, :right)
      }
    )
  }

  with_ligc(() => {
    expect accepted_draft(glyphs, planted).lines.size < planted.size
  })
}

// Nor does a drawn loop often replace anything on the way. Here each step of a planted ring first
// makes a pair that the drawn lines replace, and the next step takes up whatever that leaves.
test "a drawn loop is shown with all that's replaced on the way" (
  glyphs: Glyphs,
  lines: Lines,
  ring: Group,
) with scenarios {
  set_time_limit(120s)
  after: Glyph = :keyword
  apart =
    lines.filter(line => line is :replace(_, rights, _, _) and not rights.members().has(after))
  with_ligc(() => {
    draft = accepted_draft(glyphs, apart)
    var planted = copy draft.lines
    members = ring.members()
    for at, member in members {
      new = Glyph.all.first_where(glyph => draft.replacement(member, glyph) is not none) else :f
      last = draft.last_shape([member, new])
      next = members[(at + 1) % members.size]
      planted.push(:replace(group_of(member), group_of(after), new, :both))
      planted.push(:replace(group_of(last), group_of(after), next, :right))
    }

    expect accepted_draft(glyphs, planted).lines.size < planted.size
  })
}

fn group_of(glyph: Glyph) -> Group { Group { first: glyph, others: [] } }

// A line that's a mistake wherever it is, and how its message starts. A ? stands for a Latin-1
// byte.
table Fault    | line: Str                  | message: Str {
  unreadable   | "glyph x"                  | "expected: glyph NAME WIDTH"
  undeclared   | "kern f and x by 1"        | `the glyph "x" isn't declared`
  redeclared   | "glyph f 1"                | `the glyph "f" was already declared`
  second_table | "width-table 1"            | "the width table's size was already given"
  line_break   | "// a\rb"                  | "a line has to end with LF or CR LF"
  not_utf8     | "// ?"                     | "this line isn't UTF-8 text"
  left_twice   | "kern é é and f by 1"      | `"é f" already has a kern`
  right_twice  | "replace é and f f with f" | `"é f" already has a replacement`
}

// Compiles the draft with each fault in place of the line at its position.
fn compile_with_faults(draft: Draft, faults: Map<Int, Fault>) -> CommandResult {
  var lines = draft.text().lines().map(line => "{line}\n")
  for at, fault in faults { lines[draft.line_number(at) - 1] = "{fault.line}\n" }
  write_file("drawn.lig", lines.join("").bytes
    .map(byte => if byte == '?' { u8(0xe9) } else { byte }))
  run_command("compile drawn.lig -o drawn.lgm")
}

type Faults = List<(u8, Fault)> where it.size <= 3

test "a drawn source's mistakes are reported from the top as they're mended, and then its loop" (
  glyphs: Glyphs,
  lines: Lines,
  planted: Faults,
) with scenarios {
  set_time_limit(120s)
  with_ligc(() => {
    var draft = Draft { glyphs, lines: lines + [:comment] }
    var faults = Map.of(planted, ((at, fault)) => (Int(at) % draft.lines.size, fault))
    for at in 0..draft.lines.size {
      starts: List<Text> = if faults.get(at) is some(fault) {
        ["ligc: drawn.lig:{draft.line_number(at)}: {fault.message}"]
      } else {
        conflict_messages(Draft { glyphs, lines: draft.lines[..at + 1] })
      }

      if starts.is_empty() { continue }
      compiled = compile_with_faults(draft, faults)
      expect compiled.exit_code == 1 and starts.any(start => compiled.stderr.starts_with(start))
      draft.lines[at] = :comment
      _ = faults.swap_remove(at)
    }

    mended = compile_draft(draft)
    if mended.exit_code != 0 { expect_real_loop(draft, mended.stderr) }
  })
}
