// A slow, plain model of listed breaks and the survey, for the font in `rules`. It works on text,
// and has to stay apart from the code that it checks, so it imports none of it.

pub const rules = """
  glyph f 1
  glyph F 10
  glyph é 100
  glyph - 1000
  glyph | 10000
  glyph joined 100000
  glyph variant 1000000
  replace f and f é with joined
  replace é and f with variant keeping right
  kern F f and é by 5
  """

// A few keys, so that drawn patterns often match. Only an alphabetic one has a `folded` form.
pub table Keystroke | typed: Str | folded: Str {
  f                 | "f"        | "f"
  accented          | "é"        | "é"
  capital           | "F"        | "f"
  mark              | "|"        | ""
  hyphen            | "-"        | ""
  escaped_bar       | `\|`       | ""
  lacking           | "É"        | "é"
}

pub type Typing = List<Keystroke>

pub data PatternLetter { is_f: Bool, is_capital: Bool, has_bar: Bool }
pub type Stem = List<PatternLetter> where 1 <= it.size <= 2
pub type Side = neither | start | end | both

// There's always a bar between `head` and `tail`.
pub data Statement { is_join: Bool, head: Stem, tail: Stem, side: Side }
pub type Statements = List<Statement> where it.size <= 12

pub fn typed(keys: [Keystroke]) -> Text { keys.map(key => "{key.typed}").join("") }

fn Statement.pattern(self) -> Typing {
  var keys = Typing()
  for at, letter in @head + @tail {
    if at == @head.size or (at > 0 and letter.has_bar) { keys.push(:mark) }
    keys.push(match (letter.is_f, letter.is_capital) {
      (true, false) => :f
      (true, true) => :capital
      (false, false) => :accented
      (false, true) => :lacking
    })
  }

  keys
}

pub fn Statement.letters(self) -> Typing { unmarked(@pattern()) }

pub fn Statement.text(self) -> Text {
  side = if @side is :neither { "" } else { " at {@side.name}" }
  "{if @is_join { "join" } else { "break" }} {typed(@pattern())}{side}\n"
}

fn unmarked(keys: [Keystroke]) -> Typing { keys.filter(key => key is not :mark) }

// Returns the letters in lower case, with a space for each that isn't alphabetic.
fn folded(keys: [Keystroke]) -> Text {
  unmarked(keys).map(key => if key.folded == "" { " " } else { "{key.folded}" }).join("")
}

// Whether some match of the pattern has a bar between these two halves of a word.
fn Statement.has_bar_between(self, before: [Keystroke], after: [Keystroke]) -> Bool {
  keys = @pattern()
  start = if @side is :start | :both { " " } else { "" }
  end = if @side is :end | :both { " " } else { "" }
  any at in 0..keys.size {
    keys[at] is :mark
      and " {folded(before)}".ends_with("{start}{folded(keys[..at])}")
      and "{folded(after)} ".starts_with("{folded(keys[at..])}{end}")
  }
}

// Returns the word as typed, with a | added at each listed break that has none.
pub fn shown(list: [Statement], word: [Keystroke]) -> Text {
  var text = ""
  for at, key in word {
    if at > 0 and key is not :mark and word[at - 1] is not :mark {
      matching = list.filter(statement => statement.has_bar_between(word[..at], word[at..]))
      most = matching.map(statement => statement.letters().size).max()
      if matching.any(statement => statement.letters().size == most and not statement.is_join) {
        text.add("|")
      }
    }

    text.add(key.typed)
  }

  text
}

// A text has no escapes, so there \| is a separator, and then a bar that follows no letter.
fn words_of(text: [Keystroke]) -> List<Typing> {
  text.split_where(key => key is :hyphen | :escaped_bar).filter_map(run => {
    first = try run.find_where(key => key is not :mark)
    last = try run.find_last_where(key => key is not :mark)
    copy run[first..last + 1]
  })
}

// Returns what `survey` prints. `first_line` gives the one that `set` prints for a marked word.
pub fn surveyed(list: [Statement], text: [Keystroke], first_line: fn(Str) -> Text) -> Text {
  words = words_of(text)
  var listed = List<Text>()
  for word in words {
    letters = typed(unmarked(word))
    if not word.has(:lacking) and ["ff", "fé", "éf"].any(pair => letters.contains(pair)) {
      listed.push(shown(list, word))
    }
  }

  var printed = ""
  for count in reverse 1..listed.size + 1 {
    for word in Set.of(listed).keys().sorted_by(one => one.char_list()) {
      if listed.count(other => other == word) == count {
        printed.add("{count} {first_line(word)}\n")
      }
    }
  }

  skipped = words.count(word => word.has(:lacking))
  printed.add("words: {words.size}, listed: {listed.size}, skipped: {skipped}\n")
  if skipped > 0 { printed.add("missing: É\n") }
  printed
}
