// Reads a list of breaks. README.md describes it.
import ./characters { is_alphabetic }
import ./text_file { Mistake }

// The sides of a match that can't have an alphabetic character next to them.
pub table Anchor | at_start: Bool | at_end: Bool {
  anywhere       | false          | false
  start          | true           | false
  end            | false          | true
  both           | true           | true
}

// A `break` or a `join`. `bars` has the number of letters before each |.
pub data Pattern { is_break: Bool, letters: List<Char>, bars: List<Size>, anchor: Anchor }
  where every bar in bars { 0 < bar < letters.size }

pub fn parse(file: [u8]) -> List<Pattern> {
  var list = List<Pattern>()
  text_file.each_statement(file, (line, words) => list.push(read_statement(line, words)))
  list
}

fn read_statement(line: Int, words: [Str]) -> Pattern {
  keyword = words[0]
  if keyword is not "break" | "join" {
    fail Mistake { line, message: "expected break or join, but found \"{keyword}\"" }
  }

  anchor: Anchor = match words[1..] {
    [_] => :anywhere
    [_, "at", "start"] => :start
    [_, "at", "end"] => :end
    [_, "at", "both"] => :both
    else => fail Mistake { line, message: "expected: {keyword} PATTERN [at start|end|both]" }
  }

  pieces = words[1].split('|').list()
  if pieces.size < 2
      or pieces.any(piece => piece.is_empty() or not piece.chars.all(is_alphabetic)) {
    rule = "a pattern is letters with at least one |, each between two of them"
    fail Mistake { line, message: "{rule}, but found \"{words[1]}\"" }
  }

  var letters = pieces[0].char_list(), bars = List<Size>()
  for piece in pieces[1..] {
    bars.push(letters.size)
    letters.append(piece.char_list())
  }

  Pattern { is_break: keyword == "break", letters, bars, anchor }
}
