// A slow, plain model of the whole program, written from README.md. It works on names and text, and
// has to stay apart from the code that it checks, so it imports none of it.

// A few glyphs, so that drawn rules often meet. `typed` is how a word has it, if it's a letter.
pub table Glyph | spelling: Str | typed: Str {
  f             | "f"           | "f"
  bar           | "|"           | `\|`
  backslash     | `\`           | `\\`
  accented      | "é"           | "é"
  space         | "U+0020"      | " "
  ligature      | "f_f"         | ""
  keyword       | "keeping"     | ""
}

pub type Kept = neither | left | right | both

// One glyph or several, on one side of a rule.
pub data Group { first: Glyph, others: FewGlyphs }
pub type FewGlyphs = List<Glyph> where it.size <= 3

pub type Line = replace(Group, Group, Glyph, Kept) | kern(Group, Group, i32) | comment

// Small widths tie and nearly tie, and large ones reach the end of the range.
pub type DrawnWidth = small(u8) | large(LargeWidth)
pub type LargeWidth = Int where 0 <= it < 1 << 31
pub type FewEntries = Int where 1 <= it <= 9

// `is_padded` declares other glyphs first, so that a glyph's number takes two bytes in the file.
pub data Glyphs { entries: FewEntries, widths: [DrawnWidth; 7], is_padded: Bool }

pub data Draft { glyphs: Glyphs, lines: List<Line> = [] }

pub type Stroke = letter(Glyph) | mark
pub type Word = List<Stroke>

pub fn Group.members(self) -> List<Glyph> {
  var members: List<Glyph> = [@first]
  for glyph in @others { members.push_unique(glyph) }
  members
}

pub fn spell(glyphs: [Glyph]) -> Text { glyphs.map(glyph => "{glyph.spelling}").join(" ") }

pub fn glyph_named(name: Str) -> Glyph {
  Glyph.all.first_where(glyph => glyph.spelling == name) else panic("there's no glyph {name}")
}

// Returns the name and the width of each glyph, in the order that they're declared.
pub fn Draft.declared(self) -> List<(Text, Int)> {
  var declared = List.filled_by(if @glyphs.is_padded { 125 } else { 0 }, n => ("pad{n}", 500))
  for glyph in Glyph.all {
    width = match @glyphs.widths[Int(glyph)] {
      :small(units) => Int(units)
      :large(units) => units
    }

    declared.push((glyph.spelling, width))
  }

  declared
}

pub fn Draft.text(self) -> Text {
  var text = "width-table {@glyphs.entries}\n"
  for (name, width) in @declared() { text.add("glyph {name} {width}\n") }
  for line in @lines {
    text.add(match line {
      :replace(lefts, rights, new, kept) => {
        keeping = if kept is :neither { "" } else { " keeping {kept.name}" }
        "replace {spell_pairs(lefts, rights)} with {new.spelling}{keeping}\n"
      }
      :kern(lefts, rights, gap) => "kern {spell_pairs(lefts, rights)} by {gap}\n"
      :comment => "// kern f and f by 1\n"
    })
  }

  text
}

fn spell_pairs(lefts: Group, rights: Group) -> Text {
  "{spell(lefts.members())} and {spell(rights.members())}"
}

// The number that `lines[at]` has in the text.
pub fn Draft.line_number(self, at: Int) -> Int { 2 + @declared().size + at }

// Returns the position of the first line that replaces this pair, and what it makes of the pair.
pub fn Draft.replacement(self, left: Glyph, right: Glyph) -> (Int, List<Glyph>)? {
  for at, line in @lines {
    :replace(lefts, rights, new, kept) = line else continue
    if not (lefts.members().has(left) and rights.members().has(right)) { continue }
    made: List<Glyph> = match kept {
      :neither => [new]
      :left => [left, new]
      :right => [new, right]
      :both => [left, new, right]
    }

    return (at, made)
  }

  none
}

// Returns the position of the first line that kerns this pair, and its gap.
pub fn Draft.kern(self, left: Glyph, right: Glyph) -> (Int, Int)? {
  for at, line in @lines {
    :kern(lefts, rights, gap) = line else continue
    if lefts.members().has(left) and rights.members().has(right) { return (at, gap) }
  }

  none
}

// Rewrites `word` in place, and calls `goes_on` with each pair before it's replaced. Returns the
// finished shapes, or none if it was stopped.
fn Draft.rewrite(self, take word: List<Glyph>, goes_on: fn(Glyph, Glyph) -> Bool) -> List<Glyph>? {
  var at = 0
  while at + 1 < word.size {
    (_, made) = @replacement(word[at], word[at + 1]) else {
      at += 1
      continue
    }

    if not goes_on(word[at], word[at + 1]) { return none }
    word = word[..at] + made + word[at + 2..]
  }

  word
}

// No drawn pair that ends takes this many replacements. One that did would fail a test, not pass
// it.
const many_replacements = 10_000

pub fn Draft.ends(self, pair: (Glyph, Glyph)) -> Bool {
  var count = 0
  shapes = @rewrite([pair.0, pair.1], (_, _) => {
    count += 1
    count < many_replacements
  })

  shapes is not none
}

pub fn Draft.last_shape(self, word: List<Glyph>) -> Glyph {
  @rewrite(word, (_, _) => true)?.last() else panic("the word is empty")
}

// Returns the pairs that are replaced after `pair` and before `next`, with repeats, or none if
// setting `pair` never comes to replace `next`.
pub fn Draft.replaced_between(
  self,
  pair: (Glyph, Glyph),
  next: (Glyph, Glyph),
) -> List<(Glyph, Glyph)>? {
  var replaced = List<(Glyph, Glyph)>(), is_met = false
  _ = @rewrite([pair.0, pair.1], (left, right) => {
    is_met = replaced.size > 0 and (left, right) == next
    replaced.push((left, right))
    not is_met and replaced.size < many_replacements
  })

  if is_met { copy replaced[1..replaced.size - 1] } else { none }
}

// What the typesetter types. A shape that isn't a letter can't be typed, and is left out.
pub fn typed(word: Word) -> Text {
  word.map(stroke => if stroke is :letter(glyph) { "{glyph.typed}" } else { "|" }).join("")
}

// Whether the pair's replacement makes a named shape, and leaves a shape on each side of a break.
fn Draft.is_made_at_break(self, left: Glyph, right: Glyph, named: [Glyph]) -> Bool {
  @replacement(left, right) is some((at, made))
    and @lines[at] is :replace(_, _, new, _)
    and named.has(new)
    and made.size > 1
}

// Rewrites a whole word in place, with its marks still in it.
fn Draft.shapes(self, written: Word, named: [Glyph]) -> List<Glyph> {
  var word = written.filter(stroke => not (stroke is :letter(glyph) and glyph.typed == "")), at = 0
  while at < word.size {
    next = at + 1 + (word[at + 1..].find_where(stroke => stroke is not :mark) else break)
    marks = word[at + 1..next]
    if word[at] is :letter(left)
        and word[next] is :letter(right)
        and @replacement(left, right) is some((_, made))
        and (marks.is_empty() or @is_made_at_break(left, right, named)) {
      strokes = made.map(glyph => Stroke.letter(glyph))
      last = strokes.size - 1
      word = word[..at] + strokes[..last] + marks + strokes[last..] + word[next + 1..]
    } else {
      at = next
    }
  }

  word.filter_map(stroke => if stroke is :letter(glyph) { some(glyph) } else { none })
}

// Returns the lines that `set` prints for a word, with single spaces. `stored` has the widths, and
// `named` the shapes after --across.
pub fn Draft.sample(self, word: Word, stored: Map<Text, Int>, named: [Glyph]) -> List<Text> {
  shapes = @shapes(word, named)
  var rows: List<Text> = ["shape width gap"], total = 0
  for at, shape in shapes {
    width = stored[shape.spelling]
    gap = if at + 1 < shapes.size and @kern(shape, shapes[at + 1]) is some((_, units)) {
      units
    } else {
      0
    }

    sign = if gap > 0 { "+" } else { "" }
    rows.push(
      if gap == 0 { "{shape.spelling} {width}" } else { "{shape.spelling} {width} {sign}{gap}" }
    )
    total += width + gap
  }

  rows.insert(0, "{typed(word)}: {spell(shapes)} = {total}".words().list().join(" "))
  rows
}

// The least error that any table could have, by trying every way to cut the widths into runs.
pub fn Draft.least_error(self) -> Int {
  least_error(Set.of(@declared().map(glyph => glyph.1)).keys().sorted(), @glyphs.entries)
}

fn least_error(ascending: [Int], entries: Int) -> Int {
  var least = (ascending[ascending.size - 1] - ascending[0]).ceil_div(2)
  if entries == 1 { return least }
  for cut in 1..ascending.size {
    least =
      min(least, max(least_error(ascending[..cut], 1), least_error(ascending[cut..], entries - 1)))
  }

  least
}
