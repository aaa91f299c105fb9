// Reads the lines of a source, a list of breaks or a manuscript.
import unicode
import ./names { Name }

// Something that the typesetter has to mend.
pub data Mistake { line: Int, message: Text }

// Calls `handle` with the number and the words of each line that has more than a comment.
pub fn each_statement(file: [u8], handle: fn(Int, [Str]) fails Mistake) {
  each_line(file, (line, text) => {
    if unicode.trim(text).chars.first_where(is_line_break) is some(c) {
      message = "a line has to end with LF or CR LF, but found {Name.letter(c)}"
      fail Mistake { line, message }
    }

    (statement, _comment) = text.cut_text("//")
    words = unicode.words(statement)
    if not words.is_empty() { handle(line, words) }
  })
}

// Calls `handle` with the number and the text of each line, up to its LF.
pub fn each_line(file: [u8], handle: fn(Int, Str) fails Mistake) {
  var line = 0
  for bytes in (file.strip_prefix("\u{feff}") else file).split('\n') {
    line += 1
    handle(line, bytes.utf8() else fail Mistake { line, message: "this line isn't UTF-8 text" })
  }
}

// An editor may start a new line at any of these, so a comment that ran on past one could hide a
// rule.
fn is_line_break(c: Char) -> Bool { c is '\n'..='\r' | '\u{85}' | '\u{2028}' | '\u{2029}' }
