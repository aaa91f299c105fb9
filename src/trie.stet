// Gives a node to each key and to each prefix of one, so that keys can be followed by the letter.

pub type Node = Size
pub const root: Node = 0

// `keys` has the letters that lead from the root to each node.
pub type Trie { children: Map<(Node, Char), Node>, pub readonly keys: ProofOnly<List<List<Char>>> }
  claim @keys.size == @children.size + 1 and @keys[root].is_empty()
  claim every node, key in @keys {
    every other in 0..node { @keys[other] != key }
  }
  claim every edge, child in @children {
    edge.0 < @keys.size and child < @keys.size and @keys[child] == @keys[edge.0] + [edge.1]
  }
  claim every node, key in @keys {
    every longer in @keys {
      if goes_past(longer, key) { @children.has((node, longer[key.size])) }
    }
  }

pub spec fn goes_past(longer: [Char], key: [Char]) -> Bool {
  longer.size > key.size and longer[..key.size] == key
}

pub fn Trie.new() -> Trie { Trie { children: Map(), keys: proof_only([[]]) } }

pub fn Trie.child(self, parent: Node, letter: Char) -> Node? {
  proved require parent < @keys.size

  claim if result is some(child) {
    child < @keys.size and @keys[child] == @keys[parent] + [letter]
  } else {
    every key in @keys {
      not (goes_past(key, @keys[parent]) and key[@keys[parent].size] == letter)
    }
  }

  @children.get((parent, letter))
}

// Returns the key's node, which it may have had already.
pub fn Trie.add(edit self, key: [Char]) -> Node {
  claim result < @keys.size and @keys[result] == key
  claim @keys.size >= (old @keys).size and every node, had in old @keys { @keys[node] == had }

  var node = root
  for letter in key { node = @add_child(node, letter) }

  node
}

fn Trie.add_child(edit self, parent: Node, letter: Char) -> Node {
  proved require parent < @keys.size

  claim result < @keys.size and @keys[result] == (old @keys)[parent] + [letter]
  claim @keys.size >= (old @keys).size and every node, had in old @keys { @keys[node] == had }

  if @child(parent, letter) is some(child) { return child }
  added = @children.size + 1
  @children[(parent, letter)] = added
  @keys = proof_only(@keys + [@keys[parent] + [letter]])
  added
}
