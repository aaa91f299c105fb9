# Notes

## Open questions
- **Should a gap still be adjusted across a break?** SPEC.md only forbids ligatures there. Kerns do
  apply, since the f and l of `Auf|lage` are just the letters that need one. Replacements that keep
  a letter count as ligatures, and don't apply.
- **What about rules that end, but not in a lifetime?** Two hundred rules that keep letters can
  double a pair's work fifty times over, with no loop. A pair that takes more than 1,000,000
  replacements is rejected, with a message of its own. SPEC.md gives no such limit.
- **How limited is the width table, and how short is a list?** The table has at most 256 entries, so
  that a byte picks one, and a source may ask for fewer. A list holds one instruction for each glyph
  that may follow, and has no other limit.

## Rules that must always hold
1. No ligature forms across a break that I've marked in a word.
2. Setting a word always comes to an end. Rules that would replace a pair forever are rejected, and
   the loop that I'm shown is a real one.
3. The width error that I'm told is exactly the largest in the file, and no table of that size could
   have done better.
4. Sharing an instruction list never gives a letter a rule that I didn't write, or loses one.
5. If I decompile a file and compile it again, I get the same file.
6. A damaged file is refused, and a compile that fails leaves my files as they were.
