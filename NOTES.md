# Notes

## Open questions
- **What should `decompile` do with a file that another program laid out?** FORMAT.md allows files
  that `compile` never writes, such as one with an unused width entry, and no source can give their
  bytes back as rule 5 asks. So `decompile` fails on one, with exit code 1 and a message. It still
  prints the rules, which set every word the same, and `set` still accepts the file. The other
  choices are to refuse such files altogether, or to limit rule 5 to files that `compile` wrote.
- **Should a gap still be adjusted across a break?** SPEC.md only forbids ligatures there. Kerns do
  apply, since the f and l of `Auf|lage` are just the letters that need one. Replacements that keep
  a letter count as ligatures, and don't apply.
- **What about rules that end, but not in a lifetime?** Two hundred rules that keep letters can
  double a pair's work fifty times over, with no loop. A pair that takes more than 1,000,000
  replacements is rejected, with a message of its own. SPEC.md gives no such limit. Within it, a
  file of 400 bytes can turn eight letters into a million shapes, which `set` needs 230 MB to print.
  A lower limit would stop that.
- **How limited is the width table, and how short is a list?** The table has at most 256 entries, so
  that a byte picks one, and a source may ask for fewer. A list holds one instruction for each glyph
  that may follow, and has no other limit. Only whole lists are shared, so a letter with one rule
  more than its group has a list of its own.

## Rules that must always hold
1. No ligature forms across a break that I've marked in a word.
2. Setting a word always comes to an end. Rules that would replace a pair forever are rejected, and
   the loop that I'm shown is a real one.
3. The width error that I'm told is exactly the largest in the file, and no table of that size could
   have done better.
4. Sharing an instruction list never gives a letter a rule that I didn't write, or loses one.
5. If I decompile a file and compile it again, I get the same file.
6. A damaged file is refused. Rejected rules leave my files as they were, and a compile never leaves
   half of a file.

## Other rules
- A pair may have one replacement and one kern. A second of either is a mistake, even if it says the
  same thing or the first came from a group.
- Only the first mistake or loop in a source is reported. A loop is rejected even if no word could
  reach it.
- Lines end with LF or CR LF. Any other line break in the middle of one, such as a lone CR or
  U+2028, is a mistake, even in a comment.
- A metrics file that has a loop is refused with the loop shown, by `decompile` as well as by `set`.
- A width is from 0 to 2^31 - 1, and a kern from -2^31 to 2^31 - 1. Kerns are never rounded.
- Widths that share an entry get the middle of their range, rounded down. Merging starts at the
  narrowest, and stops once the rest fit. A width of 0 may be merged like any other.
- Decompiling gives the widths that the file holds, and not the ones that were first written.
- `keeping neither` means the same as no `keeping`.
- Letters are matched by code point, so é and e with a combining accent are different.
- If a word has a letter that the font lacks, `set` prints none of the words.
- `compile` replaces an existing output, unless that is its own source.
- If that output is standard output, as with `-o /dev/stdout`, the report goes to standard error.
