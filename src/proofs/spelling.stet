// Lemmas that a word's spelling is read back as the same parts.
part of spelling

proof fn pieces_read_back(pieces: [List<Char>], letters: Map<Char, Glyph>) {
  require pieces.size > 0
  require every piece in pieces {
    every c in piece { letters.has(c) }
  }

  claim parts_in(marked(pieces), letters, []) == pieces.map(piece => glyphs_of(piece, letters))

  if pieces.size == 1 {
    piece_reads_back(pieces[0], [], letters, [])
  } else {
    piece_reads_back(pieces[0], ['|'] + marked(pieces[1..]), letters, [])
    pieces_read_back(pieces[1..], letters)
  }
}

proof fn piece_reads_back(piece: [Char], rest: [Char], letters: Map<Char, Glyph>, begun: [Glyph]) {
  require every c in piece { letters.has(c) }
  decreases piece.size

  claim parts_in(escaped(piece) + rest, letters, begun)
    == parts_in(rest, letters, begun + glyphs_of(piece, letters))

  if piece.first() is some(c) {
    prove piece == [c] + piece[1..]
    piece_reads_back(piece[1..], rest, letters, begun + [letters[c]])
  }
}

pub proof fn parts_read_back(parts: [List<Glyph>], face: Font, letters: Map<Char, Glyph>) {
  require parts.size > 0, is_alphabet(letters, face)
  require every glyph in joined(parts) {
    any _, known in letters { known == glyph }
  }

  spec pieces = parts.map(part => chars_of(part, face))
  claim parts_in(marked(pieces), letters, []) == parts

  prove every part in parts {
    every glyph in part { letters.get(char_of(glyph, face)) == glyph }
  }

  pieces_read_back(pieces, letters)
}

proof fn last_piece_is_marked(pieces: [List<Char>]) {
  require pieces.size > 0

  spec last = pieces.size - 1
  claim if last > 0 {
    marked(pieces) == marked(pieces[..last]) + ['|'] + escaped(pieces[last])
  }

  if last > 0 { last_piece_is_marked(pieces[1..]) }
}
