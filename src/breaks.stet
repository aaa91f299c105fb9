// Decides where a list of patterns breaks a word.
import unicode
import ./patterns { Anchor, Pattern, is_alphabetic }

// The patterns in a trie of their folded letters, so that a word only meets those that it has in
// it. `bars` has an entry for each node, with the bars of all the patterns that end there.
pub type BreakList { children: Map<(Node, Char), Node>, bars: List<Set<Bar>> }

type Node = Size
const root: Node = 0

// A pattern's |, after `offset` of its letters.
data Bar { offset: Size, is_break: Bool, anchor: Anchor }

pub fn BreakList.new(written: [Pattern]) -> BreakList {
  var list = BreakList { children: Map(), bars: [Set()] }
  for pattern in written { list.add(pattern) }
  list
}

fn BreakList.add(edit self, pattern: Pattern) {
  var node = root
  for letter in pattern.letters { node = @child(node, unicode.fold_char(letter)) }
  for offset in pattern.bars {
    @bars[node].add(Bar { offset, is_break: pattern.is_break, anchor: pattern.anchor })
  }
}

// Adds the child if it's new.
fn BreakList.child(edit self, parent: Node, letter: Char) -> Node {
  if @children.get((parent, letter)) is some(child) { return child }
  @children[(parent, letter)] = @bars.size
  @bars.push(Set())
  @bars.size - 1
}

// Returns, for each of a word's letters, whether the list puts a break before it.
pub fn BreakList.decide(self, word: [Char]) -> List<Bool> {
  folded = word.map(letter => unicode.fold_char(letter))
  var best = List.filled(word.size, 0)
  for start in 0..word.size {
    var node = root
    for last in start..word.size {
      node = @children.get((node, folded[last])) else break
      for bar in @bars[node] {
        if not fits(bar.anchor, word, start, last + 1) { continue }
        place = start + bar.offset
        best[place] = max(best[place], rank(last + 1 - start, bar.is_break))
      }
    }
  }

  best.map(winner => winner % 2 == 1)
}

// The longer pattern wins, and then a break. Only a break's rank is odd.
fn rank(length: Int, is_break: Bool) -> Int { 2 * length + Int(is_break) }

fn fits(anchor: Anchor, word: [Char], start: Int, end: Int) -> Bool {
  not (anchor.at_start and start > 0 and is_alphabetic(word[start - 1]))
    and not (anchor.at_end and end < word.size and is_alphabetic(word[end]))
}
