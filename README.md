# ligc

Compiles letter widths, ligatures and spacing rules into a small binary metrics file
([FORMAT.md](FORMAT.md)), sets sample words from that file, surveys a manuscript's ligatures, and
decompiles the file for editing.

Build it with `stet release -o out/ligc`. Then:

    $ out/ligc compile examples/press.lig -o press.lgm
    30 glyphs in 283 bytes
    replacements: 10 pairs, as 9 instructions in 4 lists
    kerns: 35 pairs, as 15 instructions in 3 lists
    widths: 17 different, in 16 of 16 table entries
    largest width error: 2 font units
      i  278  ->  279
      j  281  ->  279
      l  278  ->  279
      t  278  ->  279
    $ out/ligc set press.lgm office 'Auf|lage'
    office: o ffi c e = 2216
      shape  width  gap
      o        500
      ffi      828
      c        444
      e        444

    Auf|lage: A u f l a g e = 3250
      shape  width  gap
      A        722
      u        503
      f        333  +25
      l        279
      a        444
      g        500
      e        444
    $ out/ligc decompile press.lgm > edited.lig

In a word, `|` marks a break, and `\|` and `\\` are the letters `|` and `\`. Put `--` before words
that begin with a hyphen. The exit code is 1 if the rules, the metrics file, a shape's name, a list,
a text or a word is refused, and 2 for a wrong command line or a file that can't be read or written.
If another program laid a file out in a way that `compile` wouldn't, `decompile` prints its rules,
says that they would compile to different bytes, and exits with 1.

## Writing rules

A source is UTF-8 text, with one statement on each line. `//` begins a comment, and measurements are
whole font units. [examples/press.lig](examples/press.lig) has every kind of statement.

| Statement | Meaning |
|-|-|
| `width-table 16` | Use at most 16 different widths. The default, and the most, is 256 |
| `glyph f 333` | Declare a glyph and its width, above any rule that names it |
| `replace f and i with fi` | `f i` becomes `fi` |
| `replace Q and u with u.low keeping left` | `Q u` becomes `Q u.low` |
| `replace f and h with f.short keeping right` | `f h` becomes `f.short h` |
| `replace c and t with arc keeping both` | `c t` becomes `c arc t` |
| `kern A Á and V W by -80` | Narrow the gap in these four pairs. A `replace` can have such groups too |

A name of one character is a letter that words can use. It can also be written by its code, as in
`U+0020`. A longer name is a shape that only a replacement makes. It's made of letters, digits, `.`,
`_` and `-`, and can't be `and`, `with` or `by`.

Replacements are made from left to right. After each one, reading resumes at the first glyph of its
result and no further back, so build `ffi` from `ff and i`, and not from `f and fi`. Kerns then apply
between the finished shapes. Rules that would never finish are rejected:

    ligc: loop.lig:4: "f i" would be replaced forever:
      line 4: "f i" becomes "f.alt i", which leads to "f.alt i"
      line 5: "f.alt i" becomes "f i", which leads to "f i" again

Under each step come the pairs that are replaced before the next one, in the order that they're
first replaced. Each is given only once in the whole message.

    ligc: gap.lig:4: "f i" would be replaced forever:
      line 4: "f i" becomes "f gap i", which leads to "f i" again
        on the way, line 5: "f gap" becomes "f"

## Listing breaks

`set` and `survey` take `--breaks LIST`. A list suits any font, and has the encoding, comments and
line ends of a source.

| Statement | Meaning |
|-|-|
| `break f\|lich` | Break wherever these letters occur |
| `join pf\|licht` | Make no break here, though a shorter pattern would |
| `break auf\|l at start` | Only if no alphabetic character comes directly before. `at end` asks for none directly after, and `at both` for both |

Unicode's letters and marks are *alphabetic*. A pattern is made of those, with at least one `|`, each
between two of them. It matches before any replacement, overlaps included, ignoring case (by simple
folding) and ignoring typed breaks. So `auf|l at start` matches `Neu-Auflage`, but not `Neu|auflage`.

Of the matches that have a `|` at some place, the pattern with the most alphabetic characters
decides it, and `break` wins a tie. A listed break acts like a typed one and is shown as one, and no
`join` removes a break that you typed. A list's first mistake is reported with its line.

Give the option once for each list, as in `--breaks house.brk --breaks book.brk`. The lists act as
one, in any order, so a `join` in one can overrule a shorter `break` in another.

## Using a shape at a break

A break stops every replacement, unless you give `set` or `survey` the option `--across SHAPE`:

    $ out/ligc compile examples/short.lig -o short.lgm > /dev/null
    $ out/ligc set short.lgm --across f.short 'Auf|heft' 'Auf|lage' | grep =
    Auf|heft: A u f.short h e f t = 3087
    Auf|lage: A u f l a g e = 3246

A replacement that makes a named shape, and keeps one letter or both, is then made at a break too,
typed or listed. **One that keeps neither letter is a ligature, and never crosses a break,** so
`--across fl` leaves `Auf|lage` as it is.

The pair is the shape that reading has reached before the break, and the first letter after it,
before that letter's own replacements. Reading resumes at the first glyph of the result, so another
named shape may follow at the same break. A shape that's put between two kept letters goes before
the break. Several bars in a row act as one, and a bar at either end of a word has no pair.

Give the option once for each shape, in any order. SHAPE is spelled as in a source, and one that
begins with a hyphen is joined on, as in `--across=-alt`. A name that the font lacks is refused, and
a glyph that no replacement makes changes nothing.

## Surveying a manuscript

    $ out/ligc compile examples/face.lig -o face.lgm > /dev/null
    $ out/ligc survey face.lgm examples/book.txt --breaks examples/house.brk
    3 Auf|lage: A u f l a g e = 3246
    2 office: o ffi c e = 2216
    1 Pflicht: P fl i c h t = 2612
    1 auf|lage: a u f l a g e = 2968
    1 fit: fi t = 834
    1 höf|lich: h ö f l i c h = 2858
    words: 15, listed: 9, skipped: 2
    missing: Z ß

The text has to be UTF-8. Its words are the longest runs of alphabetic characters, with any `|`
between them as typed breaks, and it has no escapes. A word is listed if two neighboring letters
have a replacement, even one that a break stops. Each line has a count, and the first line that `set`
prints. The commonest come first, with ties in code point order. A word with a letter that the font
lacks is skipped, and `missing` names those letters. The totals count every occurrence.

Beware of three things, of which the survey gives no sign:
- **Every character that isn't alphabetic or `|` separates words.** A word that has one is surveyed
  in pieces, and may go unlisted. So `Auf-` at a line's end, with `lage` on the next, is
  two words. So is `Auflage` with an unseen character after its f, such as a soft hyphen (U+00AD), a
  zero-width space (U+200B), non-joiner (U+200C) or joiner (U+200D), or a word joiner (U+2060). Put
  such words together first, with a `|` where there's a break.
- **A table's bars are taken for breaks.** The row `|auf|los|` is the one word `auf|los`, unless you
  put spaces around its bars.
- **A pattern with a combining accent doesn't match the precomposed letter,** here or in `set`. If
  the ö of `break höf|lich` is o and U+0308, it doesn't break a `höflich` whose ö is U+00F6. Spell
  your lists as your texts are spelled.

## What's proved, and what's only tested

The proofs begin once a source has been read as glyphs and rules, a list as patterns, a manuscript
as words and the names after `--across` as glyphs. They stop before anything is printed, and don't
rule out a panic or running out of memory.

Proved:
- **Shapes.** A word with no break gets the shapes that come of making one replacement at a time,
  from left to right. In any word, each shape has its width from the table, and its kern with the
  next shape.
- **Breaks.** A word is split at just the breaks that you typed and those that the list decides, in
  any font and with any escapes, so no `join` removes one of yours. It's shown with just those
  breaks. Without `--across`, each part gets just the shapes that it would get alone.
- **Named shapes.** A replacement is made across a break just if `--across` names its shape and it
  keeps at least one letter. The two sides never join into one shape. If no such replacement exists,
  the names change nothing, and a word with no break is set the same whatever is named.
- **Listed breaks.** A list breaks a word wherever a matching `break` has a `|`, unless the longest
  patterns that match with a `|` there are all `join`s. It breaks it nowhere else. The order of its
  patterns makes no difference, and nor do repeats. Which characters are alphabetic, and which
  differ only in case, is only tested.
- **The survey.** It lists a word just if the font has all of its letters, and a replacement for two
  that are next to each other. Each gets the first line that `set` makes for it with the same list
  and named shapes.
- **Loops.** Replacements are accepted just if every pair is finished within the limit. (That the
  limit is 1,000,000 replacements is only tested.) That check always ends, and so does setting any
  word with accepted rules, from a source or a file, with any named shapes. A loop that's found is
  real: each pair leads to the next, and none would ever be finished. Every pair that's replaced in
  going round it is among its steps or their pairs on the way. (That those pairs are all replaced,
  and come once each and in the right place, is only tested.) A pair that's only said to take too
  long would be finished in the end.
- **Shared lists.** Looking up a pair gives just the replacement and the kern that were written for
  it, and none if there were none. Once a source has been read, it's only refused if a pair is
  written twice or isn't finished in time.
- **Widths.** No compiled width is further from the one you wrote than the largest error, and unless
  that is 0, one is exactly that far. The table is within its size, and no table of that many
  whole-unit widths has a smaller largest error. Widths that share an entry get the middle of their
  range, and one that has an entry to itself is exact. No width is changed unless the table has all
  the entries that you allowed it.
- **The file.** The bytes that `compile` saves are accepted, and read as the names, widths,
  replacements and kerns that were compiled. This assumes that a name's spelling reads back, which
  is only tested, though on every letter that there is. A file whose checksum doesn't match is never
  accepted.
- **Your files.** Only `compile` changes a file, and only after the rules have compiled and it has
  seen that the file isn't their source.

Only tested:
- Reading a source, passing each command's steps from one to the next, and all that's printed:
  shapes, gaps, totals, the largest error, and a loop's steps and line numbers. The whole command is
  compared with a plain model ([src/commands/model.tests](src/commands/model.tests)), on generated sources whose rules
  have groups of up to four of seven glyphs, with no shapes named, some and all.
- Finding the glyph for each name after `--across`, and the order in which faults are reported.
- Reading a list, finding a manuscript's words, and the survey's counts, order and missing letters.
  `set --breaks` and `survey` are compared with a second model
  ([src/commands/list_model.tests](src/commands/list_model.tests)), on generated lists of up to 12 short patterns.
- Several lists act as one list of all their patterns. That's tried on up to four generated lists.
- A book of 500,000 different words is surveyed with 50,000 patterns, which takes about a second.
  That time grows with the number of `|` in all the matches.
- A pair that's written twice is always refused, and glyphs with the same instructions share a list.
- The mistake that's reported is a source's earliest, and comes before any loop.
- The bytes are the ones that FORMAT.md describes.
- Decompiling a compiled file and compiling it again gives the same bytes. For a file that another
  program laid out, it gives a font that sets words the same, and `decompile` fails just if the
  bytes would differ.
- A file that's cut short, has a bit flipped or has malformed tables is refused.
- A loop in a metrics file is shown as it would be in a source, less the line numbers.
- Checking for loops takes little memory, however many pairs share a list.
- A crash or a failing disk never leaves half of a metrics file.

Checked at run time:
- A file's checksum, tables and loops, each time that it's read.
- That a file is laid out as `compile` would do it, each time that it's decompiled.
- That some glyph uses each entry of the width table, each time that one is compiled.
