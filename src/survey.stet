// Finds the words of a manuscript in which a ligature could form.
import unicode
import ./characters { is_alphabetic }
import ./names { Name }
import ./pairs { Pair }
import ./samples { Setter }
import ./text_file

// How often each word occurs, as it was typed.
pub type WordCounts = Map<Text, Int>

pub data Survey {
  listed: Map<Entry, Int> = Map(),
  words: Int = 0,
  skipped: Int = 0,
  missing: Set<Char> = Set(),
}

// A word as it's shown, and the first line that `set` prints for it.
pub data Entry { word: Text, headline: Text }

pub fn count_words(file: [u8]) -> WordCounts {
  var counts = WordCounts()
  text_file.each_line(file, (_, text) => {
    for run in unicode.split_where(text, c => c != '|' and not is_alphabetic(c)) {
      word = run.trim_chars("|")
      if not word.is_empty() { counts.increment(word) }
    }
  })

  counts
}

pub fn of(setter: Setter, counts: WordCounts) -> Survey {
  // There's an entry for each word that could have a ligature, and for no other.
  claim every word, _ in counts {
    if is_listable(setter, word) { result.listed.has(entry_for(setter, word)) }
  }

  claim every entry, _ in result.listed {
    any word, _ in counts {
      is_listable(setter, word) and entry == entry_for(setter, word)
    }
  }

  var found = Survey {}
  for word, count in counts {
    invariant every done, _ in counts {
      if not _rest.has(done) and is_listable(setter, done) {
        found.listed.has(entry_for(setter, done))
      }
    }

    invariant every entry, _ in found.listed {
      any done, _ in counts {
        is_listable(setter, done) and entry == entry_for(setter, done)
      }
    }

    found.words += count
    unbroken = word.char_list().filter(c => c != '|')
    lacking = unbroken.filter(c => not setter.letters.has(c))
    prove lacking.is_empty() == every c in unbroken { setter.letters.has(c) }
    if not lacking.is_empty() {
      found.skipped += count
      found.missing.extend(lacking)
    } else if has_replacement(setter, unbroken) {
      prove is_listable(setter, word)
      found.listed.get_or_insert(entry_for(setter, word), 0) += count
    }
  }

  found
}

// Whether the font has all of the word's letters, and a replacement for two that are neighbors.
spec fn is_listable(setter: Setter, word: Str) -> Bool {
  unbroken = word.chars.remaining().filter(c => c != '|')
  (every c in unbroken { setter.letters.has(c) })
    and any at in 1..unbroken.size { is_replaced(setter, unbroken[at - 1], unbroken[at]) }
}

spec fn is_replaced(setter: Setter, first: Char, second: Char) -> Bool {
  setter.letters.get(first) is some(left)
    and setter.letters.get(second) is some(right)
    and setter.face.replacements.by_pair.find(Pair { left, right }) is not none
}

fn has_replacement(setter: Setter, word: [Char]) -> Bool {
  claim result == any at in 1..word.size { is_replaced(setter, word[at - 1], word[at]) }

  for at in 1..word.size {
    pair = Pair { left: setter.letters[word[at - 1]], right: setter.letters[word[at]] }
    if setter.face.replacements.by_pair.find(pair) is not none { return true }
  }

  false
}

fn entry_for(setter: Setter, word: Str) -> Entry {
  // The word is shown just as `set` sets it.
  claim result.word == setter.sample(word).word
  claim result.headline == samples.headline(setter.face, setter.sample(word))

  sample = setter.sample(word) catch _ { panic("the word has only bars and the font's letters") }

  Entry { word: sample.word, headline: samples.headline(setter.face, sample) }
}

pub fn Survey.describe(take self) -> Text {
  totals = "words: {@words}, listed: {@listed.values().sum()}, skipped: {@skipped}\n"
  var entries = (take @listed).into_list(), text = ""
  entries.sort_by(((entry, count)) => (-count, entry.word[..]))
  for (entry, count) in entries { text.add("{count} {entry.headline}") }
  text.add(totals)
  if @skipped > 0 {
    text.add("missing: {@missing.keys().sorted().map(c => "{Name.letter(c)}").join(" ")}\n")
  }

  text
}
