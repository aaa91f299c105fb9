# Notes

## Rules that must always hold
1. No ligature forms across a break, typed or listed. `--across` may name any glyph, even `fl`, but
   the letters on a break's two sides never join into one shape.
2. Setting a word always comes to an end. Rules that would replace a pair forever are rejected. The
   loop that I'm shown is a real one, and has every replacement that's made in going round it.
3. The width error that I'm told is exactly the largest in the file, and no table of that size could
   have done better. No width is changed while a table entry is left unused.
4. Sharing an instruction list never gives a letter a rule that I didn't write, or loses one.
5. If I decompile a file that `compile` wrote and compile it again, I get the same file. If another
   program laid the file out differently, `decompile` prints its rules and exits with 1.
6. A damaged file is refused. Rejected rules leave my files as they were, and a compile never leaves
   half of a file.
7. A word is broken at just the places that I typed and those that my patterns decide, whatever
   their order, and whether they're in one list or several. No `join` removes a break that I typed.
8. The survey shows each word just as `set` sets it with the same lists and the same `--across`.
9. Without `--across`, no replacement is made at a break, and each part is set as it would be alone.
   A word with no break, typed or listed, is set the same with any `--across`.

## Other rules

### Sources
- Lines end with LF or CR LF. Any other line break in the middle of one, such as a lone CR or
  U+2028, is a mistake, even in a comment.
- A width is from 0 to 2^31 - 1, and a kern from -2^31 to 2^31 - 1. Kerns are never rounded.
- `keeping neither` means the same as no `keeping`.
- A pair may have one replacement and one kern. A second of either is a mistake on the line that
  first repeats it, even if it says the same thing or the first came from a group.
- Only the earliest line with a mistake is reported. If it repeats several pairs, any one is named.
- A loop is rejected even if no word could reach it. A pair that takes more than 1,000,000
  replacements is rejected, with a message of its own, even if it would end. One of these is
  reported, and only when no line has a mistake.

### Metrics files
- The middle of the widths that share an entry is rounded down. Merging starts at the narrowest, and
  stops once the rest fit, even partway through a run of close widths. A width that's nearer to the
  next entry then shares that one. A width of 0 may be merged like any other.
- An instruction list has no limit on its length, and only whole lists are shared.
- `compile` replaces an existing output, unless that is its own source. If the output is standard
  output, as with `-o /dev/stdout`, the report goes to standard error.
- Decompiling gives the widths that the file holds, and not the ones that were first written.
- `set` and `survey` accept a file that another program laid out.
- A file that has a loop is refused with the loop shown, by `decompile` as well as by `set`.

### Words and manuscripts
- The metrics file is read first, then the names after `--across` and then the lists, each in the
  order given, and then the words or the text. Only the first of them that's at fault is reported.
- A SHAPE that couldn't be a glyph's name is refused like one that the font lacks, as it was typed.
- Letters are matched by code point, so é and e with a combining accent are different.
- If a word has a letter that the font lacks, `set` prints none of the words. A word that it refuses
  is named as it was typed, without its listed breaks.
- Kerns apply across a break.
- Once `--across arc` has set `c|t` as `c arc t`, any replacement is made for `c arc`, and only a
  named one for `arc t`.
- To a pattern, the letters `\|` and `\\` are like a hyphen: they end a match, and aren't alphabetic.
- `Auf||lage` is one word of a manuscript, and is shown as typed.
- `survey` skips a word that has a lacking letter even if it wouldn't have been listed.
- Only LF counts for the number of a manuscript's line.
