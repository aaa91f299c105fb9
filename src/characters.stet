// The kinds of character that names, patterns and manuscripts tell apart.
import unicode

// Whether `c` is in Unicode's category L or M.
pub fn is_alphabetic(c: Char) -> Bool { unicode.is_letter(c) or is_mark(c) }

pub fn is_visible_alone(c: Char) -> Bool {
  unicode.is_printable(c) and not (c.is_space() or is_mark(c) or unicode.is_default_ignorable(c))
}

// A mark, such as a combining accent, goes with the character before it.
fn is_mark(c: Char) -> Bool {
  unicode.category(c) is :nonspacing_mark | :spacing_mark | :enclosing_mark
}
