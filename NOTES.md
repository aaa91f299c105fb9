# Notes

## Open questions
None.

## Rules that must always hold
1. No ligature forms across a break, typed or listed. Whatever `--across` names, the letters on its
   two sides never join into one shape.
2. Setting a word always comes to an end. Rules that would replace a pair forever are rejected, and
   the loop that I'm shown is a real one.
3. The width error that I'm told is exactly the largest in the file, and no table of that size could
   have done better.
4. Sharing an instruction list never gives a letter a rule that I didn't write, or loses one.
5. If I decompile a file that `compile` wrote and compile it again, I get the same file. If another
   program laid the file out differently, `decompile` prints its rules and exits with 1.
6. A damaged file is refused. Rejected rules leave my files as they were, and a compile never leaves
   half of a file.
7. A word is broken at just the places that I typed and those that the list decides, whatever the
   order of its lines. No `join` removes a break that I typed.
8. The survey shows each word just as `set` sets it with the same list and the same `--across`.
9. Without `--across`, no replacement is made at a break, and each part is set as it would be alone.
10. A word with no break, typed or listed, is set the same with any `--across`.
11. Several lists break a word just as one list of all their patterns would.
12. A shown loop names every replacement that's made in going round it.
13. No width is changed while a table entry is left unused.

## Other rules
- Kerns apply across a break (settled by the owner). A replacement that keeps a letter does so just
  if `--across` names the shape that it makes.
- `--across fl` never joins the letters of `Auf|lage` (settled by the owner). The name is accepted,
  and serves for any replacement that keeps a letter.
- A named shape between two kept letters is made at a break, and goes before it (settled by the
  owner). So `--across arc` sets `c|t` as `c arc t`. Any replacement is then made for `c arc`, and
  only a named one for `arc t`.
- `Auf||lage` is one word of a manuscript, and is shown as typed. In a pattern, `||` is a mistake
  (both settled by the owner).
- Every character that isn't alphabetic or `|` separates a manuscript's words, even one that can't be
  seen or a hyphen at a line's end (settled by the owner).
- A pair that takes more than 1,000,000 replacements is rejected, with a message of its own, even if
  it would end (settled by the owner).
- The width table has at most 256 entries, and an instruction list has no limit on its length
  (settled by the owner). Only whole lists are shared.
- `set` and `survey` accept a file that another program laid out.
- A pair may have one replacement and one kern. A second of either is a mistake, even if it says the
  same thing or the first came from a group.
- Only a source's earliest line with a mistake is reported. A repeated pair is a mistake on the line
  that first repeats it, and if that line repeats several, any one is named.
- One loop, or a pair that takes too long, is reported only when no line has a mistake. A loop is
  rejected even if no word could reach it.
- Lines end with LF or CR LF. Any other line break in the middle of one, such as a lone CR or
  U+2028, is a mistake, even in a comment.
- A metrics file that has a loop is refused with the loop shown, by `decompile` as well as by `set`.
- A width is from 0 to 2^31 - 1, and a kern from -2^31 to 2^31 - 1. Kerns are never rounded.
- Widths that share an entry get the middle of their range, rounded down. Merging starts at the
  narrowest, and stops once the rest fit, even partway through a run of close widths. A width
  that's nearer to the next entry then shares that one. A width of 0 may be merged like any other.
- Decompiling gives the widths that the file holds, and not the ones that were first written.
- `keeping neither` means the same as no `keeping`.
- Letters are matched by code point, so é and e with a combining accent are different.
- If a word has a letter that the font lacks, `set` prints none of the words.
- `compile` replaces an existing output, unless that is its own source.
- If that output is standard output, as with `-o /dev/stdout`, the report goes to standard error.
- A word that `set` refuses is named as it was typed, without its listed breaks.
- To a pattern, the letters `\|` and `\\` are like a hyphen: they end a match, and aren't alphabetic.
- `survey` skips a word that has a lacking letter even if it wouldn't have been listed.
- In a manuscript, any kind of line break separates words, but only LF counts for a line's number.
- A SHAPE that couldn't be a glyph's name is refused like one that the font lacks, as it was typed.
- The metrics file is read first, then the names after `--across` and then the lists, each in the
  order given, and then the words or the text. Only the first of them that's at fault is reported.
