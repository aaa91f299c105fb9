# Reviews

## 2027-01-08, at ab3dc0b

One small bug, and no wrong shape, width, loop or file. `face.lgm` below is compiled from
examples/face.lig.

### Bug: the mistake that's reported isn't always a source's first

    glyph A 722
    glyph T 611
    glyph o 500
    kern T and o by -80
    kern T and o by -70
    kern A and T by -60
    kern A and T by -50

- **Right answer:** `ligc compile m.lig -o m.lgm` reports line 5, where `T o` gets a second kern.
  NOTES.md says "Only the first mistake or loop in a source is reported".
- **What it did:** `ligc: m.lig:7: "A T" already has a kern, on line 6`. With `glyph x` added as
  line 8, it reports line 8.
- **Harm:** little. The message is true and the source is refused, but a typesetter can't take the
  lines above it to be sound.

### For the owner to decide

Each of these was seen. They could be meant, so they aren't counted as bugs.

1. **A second `--breaks` drops the first list, with no warning.** Say that a.brk has `break auf|l`
   and b.brk has `break f|lich`. Then `set face.lgm --breaks a.brk --breaks b.brk Auflage` prints
   `Auflage: A u fl a g e = 3166` and exits with 0, so the ligature forms where a list marked a
   break. `survey` does the same, and the first list needn't even exist. Many commands let the last
   option win, but repeats of `--across` add up, and no page says that this one differs. Should it
   be refused, or should both lists be used?
2. **`--across fl` is accepted and does nothing** for `Auf|lage`, though the ticket's words would
   make the ligature. This is the first open question in NOTES.md. Nothing is said at run time.
3. **A soft hyphen or a zero-width non-joiner can hide a word from the survey.** A text of just
   `Auf`, U+00AD and `lage` gives `words: 2, listed: 0, skipped: 0`. This is settled, and README.md
   warns of it, but the survey itself gives no sign.
4. **A pattern with a combining accent doesn't match the precomposed letter.** With `break höf|lich`,
   where the ö is o and U+0308, `set` gives `höflich: h ö fl i c h = 2778` with no warning. A
   manuscript that's spelled that way does get one, as `missing: U+0308`.
5. **A width of 0 may be merged.** With `width-table 2` and the widths 0, 200, 800 and 1000, a glyph
   that should take no room becomes 100 wide. The report does list it.
6. **`compile` overwrites any file but its own source.** `compile short.lig -o other.lig` destroys
   the rules in other.lig. An empty source also compiles, so if the first half of
   `decompile typo.lgm | compile /dev/stdin -o face.lgm` fails, face.lgm is left with no glyphs.

### What was tried

- About 14,000 random fonts against a separate model, written from README.md. They agreed on which
  have a loop. For the 3,377 that don't, they agreed on the least width error, and on the shapes and
  totals of `set` and all of `survey`, with random lists, typed breaks and named shapes. Each file
  came back from being decompiled.
- 4,000 altered metrics files with good checksums. None caused a panic, and `decompile` exited with
  0 just when the bytes came back.
- Odd names (`,`, `=`, `-`, `--`, `/`, `|`, a space, `keeping`), empty words, the extreme widths and
  kerns, and text in UTF-16.
- Output to the source by a symbolic link, a hard link and a redirection, through a link to another
  file, to a folder and to a full device.
- A font of every Unicode character (2 s), a manuscript of 9 million words (0.4 s), and 4,000 glyphs
  in one group, each with rules of its own too, so that no list is shared (6 s, and 1.4 GB).
