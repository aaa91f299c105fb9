// Lemmas for `breaks_are_found`.
part of setting

proof fn pieces_read_back(pieces: [List<Char>], letters: Map<Char, Glyph>) {
  require pieces.size > 0
  require every piece in pieces {
    every c in piece { letters.has(c) }
  }

  claim parts_in(marked(pieces), letters, []) == pieces.map(piece => glyphs_of(piece, letters))

  if pieces.size == 1 {
    piece_reads_back(pieces[0], [], letters, [])
  } else {
    piece_reads_back(pieces[0], ['|'] + marked(pieces[1..]), letters, [])
    pieces_read_back(pieces[1..], letters)
  }
}

proof fn piece_reads_back(piece: [Char], rest: [Char], letters: Map<Char, Glyph>, begun: [Glyph]) {
  require every c in piece { letters.has(c) }
  decreases piece.size

  claim parts_in(escaped(piece) + rest, letters, begun)
    == parts_in(rest, letters, begun + glyphs_of(piece, letters))

  if piece.first() is some(c) {
    prove piece == [c] + piece[1..]
    piece_reads_back(piece[1..], rest, letters, begun + [letters[c]])
  }
}
