# Reviews

## 2027-01-08, at ab3dc0b

One small bug, and no wrong shape, width, loop or file. `face.lgm` below is compiled from
examples/face.lig.

### Bug: the mistake that's reported isn't always a source's first

    glyph A 722
    glyph T 611
    glyph o 500
    kern T and o by -80
    kern T and o by -70
    kern A and T by -60
    kern A and T by -50

- **Right answer:** `ligc compile m.lig -o m.lgm` reports line 5, where `T o` gets a second kern.
  NOTES.md says "Only the first mistake or loop in a source is reported".
- **What it did:** `ligc: m.lig:7: "A T" already has a kern, on line 6`. With `glyph x` added as
  line 8, it reports line 8.
- **Harm:** little. The message is true and the source is refused, but a typesetter can't take the
  lines above it to be sound.

### For the owner to decide

Each of these was seen. They could be meant, so they aren't counted as bugs.

1. **A second `--breaks` drops the first list, with no warning.** Say that a.brk has `break auf|l`
   and b.brk has `break f|lich`. Then `set face.lgm --breaks a.brk --breaks b.brk Auflage` prints
   `Auflage: A u fl a g e = 3166` and exits with 0, so the ligature forms where a list marked a
   break. `survey` does the same, and the first list needn't even exist. Many commands let the last
   option win, but repeats of `--across` add up, and no page says that this one differs. Should it
   be refused, or should both lists be used?
2. **`--across fl` is accepted and does nothing** for `Auf|lage`, though the ticket's words would
   make the ligature. This is the first open question in NOTES.md. Nothing is said at run time.
3. **A soft hyphen or a zero-width non-joiner can hide a word from the survey.** A text of just
   `Auf`, U+00AD and `lage` gives `words: 2, listed: 0, skipped: 0`. This is settled, and README.md
   warns of it, but the survey itself gives no sign.
4. **A pattern with a combining accent doesn't match the precomposed letter.** With `break höf|lich`,
   where the ö is o and U+0308, `set` gives `höflich: h ö fl i c h = 2778` with no warning. A
   manuscript that's spelled that way does get one, as `missing: U+0308`.
5. **A width of 0 may be merged.** With `width-table 2` and the widths 0, 200, 800 and 1000, a glyph
   that should take no room becomes 100 wide. The report does list it.
6. **`compile` overwrites any file but its own source.** `compile short.lig -o other.lig` destroys
   the rules in other.lig. An empty source also compiles, so if the first half of
   `decompile typo.lgm | compile /dev/stdin -o face.lgm` fails, face.lgm is left with no glyphs.

### What was tried

- About 14,000 random fonts against a separate model, written from README.md. They agreed on which
  have a loop. For the 3,377 that don't, they agreed on the least width error, and on the shapes and
  totals of `set` and all of `survey`, with random lists, typed breaks and named shapes. Each file
  came back from being decompiled.
- 4,000 altered metrics files with good checksums. None caused a panic, and `decompile` exited with
  0 just when the bytes came back.
- Odd names (`,`, `=`, `-`, `--`, `/`, `|`, a space, `keeping`), empty words, the extreme widths and
  kerns, and text in UTF-16.
- Output to the source by a symbolic link, a hard link and a redirection, through a link to another
  file, to a folder and to a full device.
- A font of every Unicode character (2 s), a manuscript of 9 million words (0.4 s), and 4,000 glyphs
  in one group, each with rules of its own too, so that no list is shared (6 s, and 1.4 GB).

## 2027-01-08, at 4347c67

A second review of the same code, which looked where the first didn't. It found one more small bug.

### Bug: widths go on being merged after the rest fit

    width-table 4
    glyph a 100
    glyph b 200
    glyph c 300
    glyph d 400
    glyph e 500
    glyph f 501
    glyph g 600

- **Right answer:** `compile` makes the entries 150, 350, 500 and 600, so e and g are exact and f is
  1 out. NOTES.md says "Merging starts at the narrowest, and stops once the rest fit", and once e
  and f share the third entry, g fits in the fourth.
- **What it did:** e, f and g all became 550, and it reported `7 different, in 3 of 4 table entries`.
- **How often:** examples/press.lig with `width-table 7` uses 6 entries, and takes ffl from 833 to
  777. Of 500 fonts with 60 random widths and a table of 16, 60 left one or two entries unused.
- **Harm:** little. The largest error is still the least possible, and every change is reported, but
  some letters get a wrong width while the table has room. If the note means that a run of close
  widths is always merged whole, it should say so.

### For the owner to decide

Each of these was seen, and could be meant.

1. **A loop can be shown without the rule that closes it.** Say that line 4 is
   `replace f and i with gap keeping both`, which would end, and line 5 is
   `replace f and gap with f`. The only step shown is
   `line 4: "f i" becomes "f gap i", which leads to "f i" again`. That's true, but line 5 is never
   named, and it may be the one to mend.
2. **More can hide a word from the survey than README.md warns of.** `Auf-` at a line's end with
   `lage` on the next line is two words, and neither is listed. So is `Auflage` with U+200B, U+200D
   or U+2060 after its f, and those can't be seen either.
3. **A table's bars are taken for breaks.** The Markdown row `|auf|los|` is surveyed as the one word
   `auf|los`.
4. **`compile` can fail after it has replaced the file.** With standard output closed or on a full
   disk, it exits with 2, but the new file is in place, whole. A script can't take a failure to mean
   that the old font is still there.
5. **Two lists that are joined by `cat` are refused if the second has a byte order mark.** The
   message is `expected break or join, but found "break"`, with the mark unseen inside the quotes.
   Joining them is the only way to use two lists.

### What was tried

All of this was on the release build.

- Every table size from 1 to 17 for examples/press.lig.
- The limit's edge: a pair that takes 1,000,000 replacements is compiled and set, and one that takes
  1,000,001 is refused.
- Which characters are alphabetic, for all of Unicode 14, and which match in a pattern, for every
  two of its 2,843 letters and marks that have case. Both agreed with Python, but for three more
  matches that later versions of Unicode added, such as U+FB05 with U+FB06.
- Two writers and a reader of one file at once, while a third writer was killed at random. All 1,000
  reads got one whole font, and no stray file was left.
- 9,000 sources, lists and texts that were altered, and some cut short. None caused a panic, and
  each refusal had a line number and no results.
- Named pipes, `decompile | compile | survey`, a dangling link, `..` after a linked folder, names of
  255 bytes and names that aren't UTF-8, and options among the words.
- A list of 500,000 whole words on a book of as many (4 s), one word of 4.5 million letters, one
  with a million breaks and named shapes, 80,000 words in one `set`, and the round trip of 6,000
  glyphs in 500 kerning classes (each command under 1 s).
