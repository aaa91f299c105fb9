# ligc

`ligc` is a command for typesetters who tune how a font's letters combine. It compiles their rules
into a small binary *metrics file* ([FORMAT.md](FORMAT.md)). From that file it can *set* a word,
which means working out the word's shapes and widths. It can also list the words of a manuscript in
which letters might join, and turn the file back into rules.

- A *glyph* is a letter, or any other shape that the font has.
- A *ligature* is one shape that takes the place of two, as when f and l join into fl.
- A *kern* widens or narrows the gap between two shapes.
- A *break* is a boundary inside a word, written `|`, across which no ligature forms. The German
  compound `Auf|lage` has one, so that its f and l stay apart.

## A first example

Build the command with `stet release -o out/ligc`. Then compile a few rules, and set a word with and
without a break:

    $ cat examples/first.lig
    glyph f 333
    glyph l 278
    glyph y 500
    glyph fl 556
    replace f and l with fl
    kern f and l by 25
    $ out/ligc compile examples/first.lig -o first.lgm
    4 glyphs in 52 bytes
    replacements: 1 pair, as 1 instruction in 1 list
    kerns: 1 pair, as 1 instruction in 1 list
    widths: 4 different, in 4 of 256 table entries
    largest width error: 0 font units
    $ out/ligc set first.lgm fly 'f|ly'
    fly: fl y = 1056
      shape  width  gap
      fl       556
      y        500

    f|ly: f l y = 1136
      shape  width  gap
      f        333  +25
      l        278
      y        500

The first line for each word has its shapes and their total width, in font units.

## Commands

| Command | What it does |
|-|-|
| `ligc compile RULES -o METRICS` | Writes a metrics file, and reports any widths that had to change |
| `ligc set METRICS WORD...` | Prints each word's shapes, widths and gaps |
| `ligc survey METRICS TEXT` | Lists the words of a manuscript in which a ligature could form |
| `ligc decompile METRICS` | Prints the file as rules that you can edit |

In a word, `|` marks a break, and `\|` and `\\` are the letters `|` and `\`. Put `--` before words
that begin with a hyphen. The exit code is 1 if the rules, the metrics file, a shape's name, a list,
a text or a word is refused, and 2 for a wrong command line or a file that can't be read or written.
If another program laid a file out in a way that `compile` wouldn't, `decompile` prints its rules,
says that they would compile to different bytes, and exits with 1.

## Writing rules

A file of rules is called a *source*. It is UTF-8 text, with one statement on each line. `//` begins
a comment, and measurements are whole font units. [examples/press.lig](examples/press.lig) has every
kind of statement.

| Statement | Meaning |
|-|-|
| `width-table 16` | Use at most 16 different widths. The default, and the most, is 256 |
| `glyph f 333` | Declare a glyph and its width, above any rule that names it |
| `replace f and i with fi` | `f i` becomes `fi` |
| `replace Q and u with u.low keeping left` | `Q u` becomes `Q u.low` |
| `replace f and h with f.short keeping right` | `f h` becomes `f.short h` |
| `replace c and t with arc keeping both` | `c t` becomes `c arc t` |
| `kern A Á and V W by -80` | Narrow the gap in these four pairs. A `replace` can have such groups too |

A name of one character is a letter that words can use. It can also be written by its code, as in
`U+0020`. A longer name is a shape that only a replacement makes. It's made of letters, digits, `.`,
`_` and `-`, and can't be `and`, `with` or `by`.

Replacements are made from left to right. After each one, reading resumes at the first glyph of its
result and no further back, so build `ffi` from `ff and i`, and not from `f and fi`. Kerns then apply
between the finished shapes.

### Shared widths

If a font has more different widths than its table has entries, close widths share an entry.
`compile` then reports the largest error, and each width that changed:

    $ out/ligc compile examples/press.lig -o press.lgm
    30 glyphs in 283 bytes
    replacements: 10 pairs, as 9 instructions in 4 lists
    kerns: 35 pairs, as 15 instructions in 3 lists
    widths: 17 different, in 16 of 16 table entries
    largest width error: 2 font units
      i  278  ->  279
      j  281  ->  279
      l  278  ->  279
      t  278  ->  279

### Loops

Rules that would replace a pair forever are rejected, and the loop is shown:

    $ cat examples/loop.lig
    glyph f 333
    glyph i 278
    glyph f.alt 320
    replace f and i with f.alt keeping right
    replace f.alt and i with f keeping right
    $ out/ligc compile examples/loop.lig -o loop.lgm
    ligc: examples/loop.lig:4: "f i" would be replaced forever:
      line 4: "f i" becomes "f.alt i", which leads to "f.alt i"
      line 5: "f.alt i" becomes "f i", which leads to "f i" again

Under each step come the pairs that are replaced before the next one, in the order that they're
first replaced. Each is given only once in the whole message.

    $ cat examples/gap.lig
    glyph f 333
    glyph i 278
    glyph gap 20
    replace f and i with gap keeping both
    replace f and gap with f
    $ out/ligc compile examples/gap.lig -o gap.lgm
    ligc: examples/gap.lig:4: "f i" would be replaced forever:
      line 4: "f i" becomes "f gap i", which leads to "f i" again
        on the way, line 5: "f gap" becomes "f"

## Listing breaks

To save typing each break, write patterns in a list like [examples/house.brk](examples/house.brk),
and give `set` or `survey` the option `--breaks LIST`. A list suits any font, and has the encoding,
comments and line ends of a source.

| Statement | Meaning |
|-|-|
| `break f\|lich` | Break wherever these letters occur |
| `join pf\|licht` | Make no break here, though a shorter pattern would |
| `break auf\|l at start` | Only if no alphabetic character comes directly before. `at end` asks for none directly after, and `at both` for both |

Unicode's letters and marks are *alphabetic*. A pattern is made of those, with at least one `|`, each
between two of them. It matches before any replacement, overlaps included, ignoring case (by simple
folding) and ignoring typed breaks. So `auf|l at start` matches `Neu-Auflage`, but not `Neu|auflage`.

Of the matches that have a `|` at some place, the pattern with the most alphabetic characters
decides it, and `break` wins a tie. A listed break acts like a typed one and is shown as one, and no
`join` removes a break that you typed. A list's first mistake is reported with its line.

Give the option once for each list, as in `--breaks house.brk --breaks book.brk`. The lists act as
one, in any order, so a `join` in one can overrule a shorter `break` in another.

## Using a shape at a break

A break stops every replacement, unless you give `set` or `survey` the option `--across SHAPE`:

    $ out/ligc compile examples/short.lig -o short.lgm > /dev/null
    $ out/ligc set short.lgm --across f.short 'Auf|heft' 'Auf|lage' | grep =
    Auf|heft: A u f.short h e f t = 3087
    Auf|lage: A u f l a g e = 3246

A replacement that makes a named shape, and keeps one letter or both, is then made at a break too,
typed or listed. **One that keeps neither letter is a ligature, and never crosses a break,** so
`--across fl` leaves `Auf|lage` as it is.

The pair is the shape that reading has reached before the break, and the first letter after it,
before that letter's own replacements. Reading resumes at the first glyph of the result, so another
named shape may follow at the same break. A shape that's put between two kept letters goes before
the break. Several bars in a row act as one, and a bar at either end of a word has no pair.

Give the option once for each shape, in any order. SHAPE is spelled as in a source, and one that
begins with a hyphen is joined on, as in `--across=-alt`. A name that the font lacks is refused, and
a glyph that no replacement makes changes nothing.

## Surveying a manuscript

`survey` shows how the words of a text would be set, so that you can see which need a break:

    $ out/ligc compile examples/face.lig -o face.lgm > /dev/null
    $ out/ligc survey face.lgm examples/book.txt --breaks examples/house.brk
    3 Auf|lage: A u f l a g e = 3246
    2 office: o ffi c e = 2216
    1 Pflicht: P fl i c h t = 2612
    1 auf|lage: a u f l a g e = 2968
    1 fit: fi t = 834
    1 höf|lich: h ö f l i c h = 2858
    words: 15, listed: 9, skipped: 2
    missing: Z ß

The text has to be UTF-8. Its words are the longest runs of alphabetic characters, with any `|`
between them as typed breaks, and it has no escapes. A word is listed if two neighboring letters
have a replacement, even one that a break stops. Each line has a count, and the first line that `set`
prints. The commonest come first, with ties in code point order. A word with a letter that the font
lacks is skipped, and `missing` names those letters. The totals count every occurrence.

Beware of three things, of which the survey gives no sign:
- **Every character that isn't alphabetic or `|` separates words.** A word that has one is surveyed
  in pieces, and may go unlisted. So `Auf-` at a line's end, with `lage` on the next, is
  two words. So is `Auflage` with an unseen character after its f, such as a soft hyphen (U+00AD), a
  zero-width space (U+200B), non-joiner (U+200C) or joiner (U+200D), or a word joiner (U+2060). Put
  such words together first, with a `|` where there's a break.
- **A table's bars are taken for breaks.** The row `|auf|los|` is the one word `auf|los`, unless you
  put spaces around its bars.
- **A pattern with a combining accent doesn't match the precomposed letter,** here or in `set`. If
  the ö of `break höf|lich` is o and U+0308, it doesn't break a `höflich` whose ö is U+00F6. Spell
  your lists as your texts are spelled.

## What's proved, and what's only tested

A proof covers every input, and a test only those that it tries. The proofs begin once the input has
been read as rules, patterns, words and glyphs, and they stop before anything is printed. They don't
rule out a panic or running out of memory.

### Proved
- **Shapes.** A word with no break gets the shapes that come of making one replacement at a time,
  from left to right. In any word, each shape has its width from the table, and its kern.
- **Breaks.** A word is split and shown with just the breaks that you typed and those that the
  patterns decide, in any order. Without `--across`, each part gets the shapes it would get alone.
- **Named shapes.** A replacement is made at a break just if its shape is named and it keeps a
  letter. The two sides never join into one shape.
- **The survey.** It lists just the words that the font can set and that have two neighboring
  letters with a replacement, each with the line that `set` makes for it.
- **Rules.** A pair gets just the replacement and the kern that you wrote for it. Once they've been
  read, rules are refused just if they give a pair two of either, or take too many replacements.
- **Loops.** Checking for loops always ends, and so does making a word's shapes. A loop that's found
  is real, and leaves out no pair that it replaces. A pair that's said to take too long would end.
- **Widths.** The largest error is exact, and no table of the allowed size has a smaller one. Widths
  that share an entry get the middle of their range, and none changes unless the table is full.
- **The file.** It reads back as the font that was compiled, provided that each name's spelling
  does. A file with a wrong checksum is never accepted.
- **Your files.** Only `compile` changes a file, and only once the rules have compiled and it has
  seen that the file isn't their source.

### Only tested
- **Reading.** Tests cover how sources, lists, manuscripts and names are read, including which
  characters are alphabetic or differ only in case, and that every letter's spelling reads back.
- **Whole commands.** All that's printed, the survey's counts and order, and the use of several
  lists are tested by running the command. On small generated inputs, it's compared with plain
  models of [fonts](src/commands/model.tests) and of [lists](src/commands/list_model.tests).
- **Refusals.** The earliest fault is the one reported. A pair may take 1,000,000 replacements. A
  loop, in a source or a file, shows only pairs that are replaced, once each and in the right place.
- **The file.** Its bytes follow FORMAT.md, with equal instruction lists shared. Decompiling and
  compiling gives the same font, and the same bytes unless `decompile` says otherwise. A file that's
  cut short, has a bit flipped or is malformed is refused, and a crash never leaves half of one.
- **Size.** Checking for loops takes little memory, however many pairs share a list. A book of
  500,000 different words is surveyed with 50,000 patterns in about a second, though that time
  grows with the number of `|` in all the matches.

### Checked on every run
Reading a file checks its checksum, tables and loops. `decompile` also checks that it's laid out as
`compile` would do it, and `compile` checks that some glyph uses each entry of the width table.

To run the proofs and the tests, use `stet prove --thorough` and `stet test --thorough --scripts`.
