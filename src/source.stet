// Reads the text that a typesetter writes. README.md describes it.
import ./font { Gap, spell }
import ./names { Name }
import ./pairs { Glyph, Rule }
import ./replacements { Keep, Replacement }
import ./text_file { Mistake }
import ./widths { Capacity, Width }

pub data Source {
  capacity: Capacity? = none,
  names: List<Name> = [],
  widths: List<Width> = [],
  replacements: WrittenRules<Replacement> = WrittenRules {},
  kerns: WrittenRules<Gap> = WrittenRules {},
}

// The rules of one kind, from the top of a source down, and the number of each one's line.
pub data WrittenRules<A> { rules: List<Rule<A>> = [], lines: List<Int> = [] }
  where lines.size == rules.size

fn WrittenRules.add<A>(edit self, line: Int, take rule: Rule<A>) {
  @rules.push(rule)
  @lines.push(line)
}

// Whether each glyph is declared once, with a width, and the rules bring in no others.
pub spec fn Source.is_whole(self) -> Bool {
  @widths.size == @names.size
    and (every at, name in @names { not @names[..at].has(name) })
    and (every rule in @replacements.rules {
      rule.action.glyph < @names.size and is_within(rule, @names.size)
    })
    and every rule in @kerns.rules { is_within(rule, @names.size) }
}

spec fn is_within<A>(rule: Rule<A>, glyph_count: Int) -> Bool {
  (every left in rule.lefts { left < glyph_count })
    and every right in rule.rights { right < glyph_count }
}

pub spec fn Source.repeats_a_pair(self) -> Bool {
  pairs.has_conflict(@replacements.rules) or pairs.has_conflict(@kerns.rules)
}

// Reads a source, or fails with its earliest mistake.
//
// A mistake is a line that can't be read, or that gives a pair a second replacement or a second
// kern. These are looked for in turn, each only above any mistake that's been found already, so the
// last to be found is the earliest. Loops are left to the compiler, and so come after any mistake.
pub fn parse(file: [u8]) -> Source {
  claim if succeeds { result.is_whole() and not result.repeats_a_pair() }
  claim if fails {
    read_lines(file).1 is not none or read_lines(file).0.repeats_a_pair()
  }

  (written, unreadable) = read_lines(file)
  var earliest = unreadable
  earliest = written.replacements.repeat_above(earliest, written.names, "replacement") else earliest
  earliest = written.kerns.repeat_above(earliest, written.names, "kern") else earliest
  if earliest is some(mistake) { fail mistake }
  written
}

// Finds the first line that repeats a pair, above the `known` mistake if there is one.
fn WrittenRules.repeat_above<A>(self, known: Mistake?, glyph_names: [Name], noun: Str) -> Mistake? {
  claim if known is none { (result is not none) == pairs.has_conflict(@rules) }

  above = if known is some(mistake) {
    @rules[..@lines.partition_point(line => line < mistake.line)]
  } else {
    @rules[..]
  }

  conflict = try pairs.earliest_conflict(glyph_names.size, above)
  pair = spell(glyph_names, [conflict.pair.left, conflict.pair.right])
  message = "\"{pair}\" already has a {noun}, on line {@lines[conflict.first]}"
  Mistake { line: @lines[conflict.second], message }
}

// ## Statements

type Reader { line: Int = 0, glyph_of: Map<Name, Glyph> = Map(), source: Source = Source {} }

spec fn Reader.is_whole(self) -> Bool {
  @source.is_whole()
    and (every _, glyph in @glyph_of { glyph < @source.names.size })
    and every name in @source.names { @glyph_of.has(name) }
}

// Returns what the lines say, down to the first that can't be read, and what's wrong with that one.
fn read_lines(file: [u8]) -> (Source, Mistake?) {
  claim if result.1 is none { result.0.is_whole() }

  var reader = Reader {}
  text_file.each_statement(file, (line, words) => {
    invariant reader.is_whole()

    reader.line = line
    reader.read_statement(words)
  }) catch mistake {
    return (reader.source, mistake)
  }

  (reader.source, none)
}

fn Reader.read_statement(edit self, words: [Str]) {
  keyword = words[0]
  match keyword {
    "width-table" => @read_capacity(words[1..])
    "glyph" => @read_glyph(words[1..])
    "replace" => @read_replacement(words[1..])
    "kern" => @read_kern(words[1..])
    else => fail @mistake("expected glyph, replace, kern or width-table, but found \"{keyword}\"")
  }
}

fn Reader.read_capacity(edit self, words: [Str]) {
  [entries] = words else fail @mistake("expected: width-table ENTRIES")
  if @source.capacity is not none { fail @mistake("the width table's size was already given") }
  @source.capacity = Capacity(@number(entries, "the table's size", 1, widths.max_capacity))
}

fn Reader.read_glyph(edit self, words: [Str]) {
  claim if succeeds and (old self).is_whole() { @is_whole() }

  [spelling, width] = words else fail @mistake("expected: glyph NAME WIDTH")
  name = @name(spelling)
  if @glyph_of.has(name) { fail @mistake("the glyph \"{name}\" was already declared") }
  @glyph_of[name] = @source.names.size
  @source.widths.push(@number(width, "a width", 0, widths.max_width))
  @source.names.push(name)
}

fn Reader.read_replacement(edit self, words: [Str]) {
  claim if succeeds and (old self).is_whole() { @is_whole() }

  usage = "expected: replace LEFT... and RIGHT... with NAME [keeping left|right|both]"
  (lefts, rights, rest) = split_rule(words, "with") else fail @mistake(usage)
  keep: Keep = match rest {
    [_] => :neither
    [_, "keeping", kept] => Keep.from_name(kept) else fail @mistake(usage)
    else => fail @mistake(usage)
  }

  @source.replacements.add(@line, @rule(lefts, rights, Replacement {
    glyph: @glyph(rest[0]),
    keep,
  }))
}

fn Reader.read_kern(edit self, words: [Str]) {
  claim if succeeds and (old self).is_whole() { @is_whole() }

  some((lefts, rights, [units])) =
    split_rule(words, "by") else fail @mistake("expected: kern LEFT... and RIGHT... by UNITS")
  gap = i32(@number(units, "a kern", i32.min_value(), i32.max_value()))
  @source.kerns.add(@line, @rule(lefts, rights, gap))
}

// Splits "LEFT... and RIGHT... `ending` REST..." into its three lists.
fn split_rule(words: [Str], ending: Str) -> ([Str], [Str], [Str])? {
  middle = try words.find("and")
  end = try words.find(ending)
  if middle == 0 or end <= middle + 1 { return none }
  (words[..middle], words[middle + 1..end], words[end + 1..])
}

fn Reader.rule<A: Plain>(self, lefts: [Str], rights: [Str], action: A) -> Rule<A> {
  claim if succeeds and @is_whole() { is_within(result, @source.names.size) }

  Rule {
    lefts: lefts.map(left => @glyph(left)),
    rights: rights.map(right => @glyph(right)),
    action,
  }
}

fn Reader.glyph(self, spelling: Str) -> Glyph {
  name = @name(spelling)
  @glyph_of.get(name) else fail @mistake("the glyph \"{name}\" isn't declared above this line")
}

fn Reader.name(self, spelling: Str) -> Name {
  names.parse(spelling) else fail @mistake("\"{spelling}\" can't be a glyph's name")
}

fn Reader.number(self, word: Str, what: Str, low: Int, high: Int) -> Int {
  if word.to_int() is some(number) and low <= number <= high { return number }
  fail @mistake("{what} is a whole number from {low} to {high}, but found \"{word}\"")
}

fn Reader.mistake(self, message: Str) -> Mistake { Mistake { line: @line, message } }
