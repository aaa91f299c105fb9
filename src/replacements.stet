// Rules that replace a pair of glyphs, and the check that they always come to an end.
//
// A word is read from left to right. After a replacement, reading resumes at the first glyph that
// the replacement left there, and it never goes further back. So what becomes of a pair doesn't
// depend on its neighbors, and checking each pair alone covers every word.
part replacements/checking, replacements/tracing, replacements/applying
part replacements/meaning, proofs/replacements

import ./pairs { Glyph, Pair, PairTable }

// Which of a pair's glyphs stay, on their own sides of the new one. A file stores the row number.
pub table Keep | keeps_left: Bool | keeps_right: Bool {
  neither      | false            | false
  left         | true             | false
  right        | false            | true
  both         | true             | true
}

pub data Replacement { glyph: Glyph, keep: Keep }

// The shapes that the typesetter wants at a break too.
pub type Across = Set<Glyph>

// Replacements that have passed `check`. The outcomes that it found are the proof that `apply`
// ends.
pub type Replacements { pub readonly by_pair: PairTable<Replacement>, known: ProofOnly<Outcomes> }
  claim all_end(@by_pair)
  claim are_consistent(@by_pair, @known)
  claim every pair: Pair {
    if @by_pair.find(pair) is not none { @known.has(slot(@by_pair, pair)) }
  }
