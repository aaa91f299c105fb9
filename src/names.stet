// The names of glyphs, and how they're spelled in a source, in a file and in a sample.
import unicode
import ./characters { is_visible_alone }

pub type Name =
  | letter(Char)  // A word can have this character in it.
  | shape(Text)   // Only a replacement can make this.

// The words that end a list of names in a rule.
const reserved: List<Text> = ["and", "with", "by"]

// Reads one character, a code point such as U+0020, or a longer name such as f_f_i or a.swash.
pub fn parse(word: Str) -> Name? {
  first = try word.chars.first()
  if first.utf8_size() == word.size { return :letter(first) }
  if word.strip_prefix("U+") is some(digits) {
    if not 4 <= digits.size <= 6 { return none }
    code = try u32.of(try digits.parse_digits(16))
    return :letter(try Char.of(code))
  }

  // Combining accents are left out, or a decomposed é would pass for a letter and never match one.
  is_shape = word.chars.all(c => unicode.is_letter(c) or c is '0'..='9' | '.' | '_' | '-')
  if not is_shape or reserved.has(word) { return none }
  :shape(word)
}

pub Name is Shown {
  fn text(self) -> Text {
    match self {
      :letter(c) => if is_visible_alone(c) { "{c}" } else { "U+{Int(c).hex(4).upper_ascii()}" }
      :shape(word) => word
    }
  }
}

// Whether the name's spelling is read as that name. names.tests tries this on every letter.
pub spec fn reads_back(name: Name) -> Bool { parse("{name}") == name }
