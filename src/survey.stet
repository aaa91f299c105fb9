// Finds the words of a manuscript in which a ligature could form.
import unicode
import ./breaks { BreakList }
import ./font { Font }
import ./names { Name }
import ./pairs { Glyph, Pair }
import ./patterns { is_alphabetic }
import ./setting
import ./source

// How often each word occurs, as it was typed.
pub type WordCounts = Map<Text, Int>

pub data Survey {
  listed: Map<Entry, Int> = Map(),
  words: Int = 0,
  skipped: Int = 0,
  missing: Set<Char> = Set(),
}

// A word as it's shown, and the first line that `set` prints for it.
pub data Entry { word: Text, headline: Text }

pub fn count_words(file: [u8]) -> WordCounts {
  var counts = WordCounts()
  source.each_line(file, (_, text) => {
    for run in unicode.split_where(text, c => c != '|' and not is_alphabetic(c)) {
      word = run.trim_chars("|")
      if not word.is_empty() { counts.increment(word) }
    }
  })

  counts
}

pub fn of(face: Font, list: BreakList, counts: WordCounts) -> Survey {
  letters = setting.alphabet(face)
  var found = Survey {}
  for word, count in counts {
    found.words += count
    unbroken = word.chars.filter(c => c != '|')
    lacking = unbroken.filter(c => not letters.has(c))
    if not lacking.is_empty() {
      found.skipped += count
      found.missing.extend(lacking)
    } else if has_replacement(face, unbroken.map(c => letters[c])) {
      found.listed.get_or_insert(entry_for(face, letters, list, word), 0) += count
    }
  }

  found
}

fn has_replacement(face: Font, glyphs: [Glyph]) -> Bool {
  any at in 1..glyphs.size {
    face.replacements.by_pair.find(Pair { left: glyphs[at - 1], right: glyphs[at] }) is not none
  }
}

fn entry_for(face: Font, letters: Map<Char, Glyph>, list: BreakList, word: Str) -> Entry {
  sample = setting.sample(face, letters, list, word) catch _ {
    panic("the word has only bars and the font's letters")
  }

  Entry { word: sample.word, headline: setting.headline(face, sample) }
}

pub fn Survey.describe(take self) -> Text {
  totals = "words: {@words}, listed: {@listed.values().sum()}, skipped: {@skipped}\n"
  var entries = (take @listed).into_list(), text = ""
  entries.sort_by(((entry, count)) => (-count, entry.word[..]))
  for (entry, count) in entries { text.add("{count} {entry.headline}") }
  text.add(totals)
  if @skipped > 0 {
    text.add("missing: {@missing.keys().sorted().map(c => "{Name.letter(c)}").join(" ")}\n")
  }

  text
}
