// These tests run the real main on a simulated machine.
import server/scenarios {
  CommandResult, check_all_or_nothing, check_concurrent, read_file, read_file_bytes, run_command,
  write_file,
}
import crc
import shlex
import ./list_model { Statement, Statements, Typing }
import ./model { Draft, Glyph, Glyphs, Group, Line, Word, spell }

const press: Str = embed "../examples/press.lig"

// Runs `scene` on a machine where `rules` are in NAME.lig, and have been compiled into NAME.lgm.
fn with_font(name: Str, rules: Str, scene: fn()) {
  scenarios.run(main, autostart: false, files: [("{name}.lig", rules)], () => {
    expect run_command("compile {name}.lig -o {name}.lgm").exit_code == 0
    scene()
  })
}

test "compile reports the largest error, and each width that changed" with scenarios {
  stdout = """
    30 glyphs in 283 bytes
    replacements: 10 pairs, as 9 instructions in 4 lists
    kerns: 35 pairs, as 15 instructions in 3 lists
    widths: 17 different, in 16 of 16 table entries
    largest width error: 2 font units
      i  278  ->  279
      j  281  ->  279
      l  278  ->  279
      t  278  ->  279

    """
  with_font("press", press, () => {
    expect run_command("compile press.lig -o other.lgm") == CommandResult { stdout }
    write_file("tiny.lig", "glyph a 1")
    expect run_command("compile tiny.lig -o other.lgm").stdout.ends_with("error: 0 font units\n")
  })
}

test "compile merges no more widths once the rest fit" with scenarios {
  rules = """
    width-table 4
    glyph a 100
    glyph b 200
    glyph c 300
    glyph d 400
    glyph e 500
    glyph f 501
    glyph g 600
    """
  stdout = """
    7 glyphs in 59 bytes
    replacements: 0 pairs, as 0 instructions in 0 lists
    kerns: 0 pairs, as 0 instructions in 0 lists
    widths: 7 different, in 4 of 4 table entries
    largest width error: 50 font units
      a  100  ->  150
      b  200  ->  150
      c  300  ->  350
      d  400  ->  350
      f  501  ->  500

    """
  with_font("press", press, () => {
    write_file("widths.lig", rules)
    expect run_command("compile widths.lig -o widths.lgm") == CommandResult { stdout }
  })
}

test "set prints each word's shapes and widths" with scenarios {
  stdout = """
    fl: fl = 556
      shape  width  gap
      fl       556

    f|l: f l = 637
      shape  width  gap
      f        333  +25
      l        279

    """
  with_font("press", press, () => {
    expect run_command("set press.lgm fl 'f|l'") == CommandResult { stdout }
  })
}

test "decompile prints rules that compile to the same file" with scenarios {
  with_font("press", press, () => {
    write_file("again.lig", run_command("decompile press.lgm").stdout)
    expect run_command("compile again.lig -o again.lgm").exit_code == 0
    expect read_file_bytes("again.lgm") == read_file_bytes("press.lgm")
  })
}

test "decompile says so if a file wouldn't come back, and still prints its rules" with scenarios {
  // The width entries are 100, 50 and 7, and the last is unused.
  var file = concat(["LIGM"])
  file.extend([1, 2, 1, 'a', 1, 'b', 3, 3, 100, 50, 7, 0, 1, 1, 0, 0, 0, 1, 0, 0, 0])
  file.put_be32(crc.crc32(0, file))
  stdout = "width-table 3\n\nglyph a 100\nglyph b 50\n"
  stderr = "ligc: other.lgm: these rules set words as the file does, but would compile to different bytes\n"
  with_font("press", press, () => {
    write_file("other.lgm", file)
    expect run_command("decompile other.lgm") == CommandResult { exit_code: 1, stdout, stderr }

    write_file("again.lig", stdout)
    expect run_command("compile again.lig -o again.lgm").exit_code == 0
    expect run_command("decompile again.lgm") == CommandResult { stdout }
    sample = run_command("set other.lgm ab")
    expect sample.stdout.starts_with("ab: a b = 150\n")
      and sample == run_command("set again.lgm ab")
  })
}

test "a loop is shown, and the old file is kept" with scenarios {
  rules = """
    glyph f 333
    glyph i 278
    glyph f.alt 320
    replace f and i with f.alt keeping right
    replace f.alt and i with f keeping right
    """
  stderr = """
    ligc: loop.lig:4: "f i" would be replaced forever:
      line 4: "f i" becomes "f.alt i", which leads to "f.alt i"
      line 5: "f.alt i" becomes "f i", which leads to "f i" again

    """
  with_font("press", press, () => {
    write_file("loop.lig", rules)
    before = read_file_bytes("press.lgm")
    expect run_command("compile loop.lig -o press.lgm") == CommandResult { exit_code: 1, stderr }
    expect read_file_bytes("press.lgm") == before
  })
}

test "a loop in a metrics file is shown too" with scenarios {
  // f i becomes g i, and g i becomes f i.
  var file = concat(["LIGM"])
  file.extend([1, 3, 1, 'f', 1, 'g', 1, 'i', 1, 1, 9, 0, 0, 0])
  file.extend([3, 1, 2, 6, 1, 2, 2, 0, 0, 1, 2, 1, 0, 0, 0, 0])
  file.put_be32(crc.crc32(0, file))
  stderr = """
    ligc: loop.lgm: "f i" would be replaced forever:
      "f i" becomes "g i", which leads to "g i"
      "g i" becomes "f i", which leads to "f i" again

    """
  with_font("press", press, () => {
    write_file("loop.lgm", file)
    for command in ["set loop.lgm f", "decompile loop.lgm"] {
      expect run_command(command) == CommandResult { exit_code: 1, stderr }
    }
  })
}

test "a loop is shown with the rule that closes it" with scenarios {
  rules = """
    glyph f 333
    glyph i 278
    glyph gap 20
    replace f and i with gap keeping both
    replace f and gap with f
    """
  stderr = """
    ligc: gap.lig:4: "f i" would be replaced forever:
      line 4: "f i" becomes "f gap i", which leads to "f i" again
        on the way, line 5: "f gap" becomes "f"

    """
  with_font("press", press, () => {
    write_file("gap.lig", rules)
    expect run_command("compile gap.lig -o gap.lgm") == CommandResult { exit_code: 1, stderr }
  })
}

test "a loop in a metrics file is shown with the rule that closes it" with scenarios {
  // f i becomes f g i, and f g becomes f.
  var file = concat(["LIGM"])
  file.extend([1, 3, 1, 'f', 1, 'g', 1, 'i', 1, 1, 9, 0, 0, 0])
  file.extend([2, 2, 1, 0, 2, 7, 0, 0, 1, 1, 1, 0, 0, 0, 0])
  file.put_be32(crc.crc32(0, file))
  stderr = """
    ligc: loop.lgm: "f i" would be replaced forever:
      "f i" becomes "f g i", which leads to "f i" again
        on the way, "f g" becomes "f"

    """
  with_font("press", press, () => {
    write_file("loop.lgm", file)
    for command in ["set loop.lgm f", "survey loop.lgm press.lig", "decompile loop.lgm"] {
      expect run_command(command) == CommandResult { exit_code: 1, stderr }
    }
  })
}

test "the earliest line that has a mistake is reported" with scenarios {
  rules = """
    glyph A 722
    glyph T 611
    glyph o 500
    kern T and o by -80
    kern T and o by -70
    kern A and T by -60
    kern A and T by -50
    """
  stderr = "ligc: twice.lig:5: \"T o\" already has a kern, on line 4\n"
  with_font("press", press, () => {
    for last in ["", "glyph x", "replace A A and T with o"] {
      write_file("twice.lig", "{rules}\n{last}\n")
      expect run_command("compile twice.lig -o twice.lgm") == CommandResult { exit_code: 1, stderr }
    }
  })
}

test "a loop isn't reported while a line has a mistake" with scenarios {
  rules = """
    glyph f 333
    glyph i 278
    replace f and i with f keeping right
    kern f and i by 5
    kern f and i by 6
    """
  stderr = "ligc: both.lig:5: \"f i\" already has a kern, on line 4\n"
  with_font("press", press, () => {
    write_file("both.lig", rules)
    expect run_command("compile both.lig -o both.lgm") == CommandResult { exit_code: 1, stderr }
  })
}

table Refusal | arguments: Str                     | exit_code: u8 | message: Str {
  no_letter   | "set press.lgm fit fix"            | 1             | `fix: the font has no letter "x"`
  bad_escape  | `set press.lgm 'f\i'`              | 1             | `f\i: a \ has to be followed by | or \`
  bad_rule    | "compile bad.lig -o press.lgm"     | 1             | "bad.lig:2: expected: width-table ENTRIES"
  bad_list    | "set press.lgm a --breaks bad.lig" | 1             | `bad.lig:1: expected break or join, but found "glyph"`
  not_metrics | "decompile press.lig"              | 1             | "press.lig: this isn't a metrics file"
  no_rules    | "compile gone -o press.lgm"        | 2             | "gone: no such file or folder"
  no_metrics  | "set gone a"                       | 2             | "gone: no such file or folder"
  no_list     | "set press.lgm a --breaks gone"    | 2             | "gone: no such file or folder"
  no_text     | "survey press.lgm gone"            | 2             | "gone: no such file or folder"
  same_file   | "compile press.lig -o ./press.lig" | 2             | "./press.lig: the metrics file would overwrite the rules"
}

test "each refusal has its message and exit code" with scenarios {
  with_font("press", press, () => {
    write_file("bad.lig", "glyph a 1\nwidth-table")
    before = read_file_bytes("press.lgm")
    for refusal in Refusal.all {
      expect run_command(refusal.arguments)
        == CommandResult { exit_code: refusal.exit_code, stderr: "ligc: {refusal.message}\n" }
    }

    expect read_file("press.lig") == press and read_file_bytes("press.lgm") == before
    expect ["", "set press.lgm", "compile press.lig"].all(line => run_command(line).exit_code == 2)
  })
}

test "whatever fails, the metrics file is the old one or the new one" with scenarios {
  with_font("press", press, () => {
    write_file("tiny.lig", "glyph a 1")
    check_all_or_nothing("compile tiny.lig -o press.lgm", reads: ["decompile press.lgm"])
  })
}

test "a file can be read while it's being compiled" with scenarios {
  with_font("press", press, () => {
    write_file("tiny.lig", "glyph a 1")
    check_concurrent("compile tiny.lig -o press.lgm", "decompile press.lgm")
  })
}

// ## Lists of breaks

const face_rules: Str = embed "../examples/face.lig"
const house: Str = embed "../examples/house.brk"

test "compile counts the pairs, and the instructions and lists that they share" with scenarios {
  stdout = """
    23 glyphs in 181 bytes
    replacements: 5 pairs, as 5 instructions in 2 lists
    kerns: 6 pairs, as 3 instructions in 1 list
    widths: 11 different, in 11 of 256 table entries
    largest width error: 0 font units

    """
  with_font("face", face_rules, () => {
    expect run_command("compile face.lig -o other.lgm") == CommandResult { stdout }
  })
}

test "set breaks words where the list says, and no join removes a typed break" with scenarios {
  stdout = """
    Auf|lage: A u f l a g e = 3246
      shape  width  gap
      A        722
      u        500
      f        333  +25
      l        278
      a        444
      g        500
      e        444

    höf|lich: h ö f l i c h = 2858
      shape  width  gap
      h        500
      ö        500
      f        333  +25
      l        278
      i        278
      c        444
      h        500

    Pflicht: P fl i c h t = 2612
      shape  width  gap
      P        556
      fl       556
      i        278
      c        444
      h        500
      t        278

    Pf|licht: P f l i c h t = 2692
      shape  width  gap
      P        556
      f        333  +25
      l        278
      i        278
      c        444
      h        500
      t        278

    stoff|lich: s t o ff l i c h = 3297
      shape  width  gap
      s        389
      t        278
      o        500
      ff       605  +25
      l        278
      i        278
      c        444
      h        500

    Auf|lage: A u f l a g e = 3246
      shape  width  gap
      A        722
      u        500
      f        333  +25
      l        278
      a        444
      g        500
      e        444

    """
  with_font("face", face_rules, () => {
    write_file("house.brk", house)
    expect run_command(
      "set face.lgm --breaks house.brk Auflage höflich Pflicht 'Pf|licht' stofflich 'Auf|lage'"
    ) == CommandResult { stdout }
  })
}

test "set keeps an anchored pattern to its end of a word" with scenarios {
  stdout = """
    Neu-Auf|lage: N e u - A u f l a g e = 5245
      shape  width  gap
      N        722
      e        444
      u        500
      -        333
      A        722
      u        500
      f        333  +25
      l        278
      a        444
      g        500
      e        444

    Neu|auflage: N e u a u fl a g e = 4554
      shape  width  gap
      N        722
      e        444
      u        500
      a        444
      u        500
      fl       556
      a        444
      g        500
      e        444

    Au|f|lage: A u f l a g e = 3246
      shape  width  gap
      A        722
      u        500
      f        333  +25
      l        278
      a        444
      g        500
      e        444

    shelf|ful.: s h e l f f u l . = 3330
      shape  width  gap
      s        389
      h        500
      e        444
      l        278
      f        333  +25
      f        333
      u        500
      l        278
      .        250

    shelffuls: s h e l ff u l s = 3383
      shape  width  gap
      s        389
      h        500
      e        444
      l        278
      ff       605
      u        500
      l        278
      s        389

    of|f: o f f = 1191
      shape  width  gap
      o        500
      f        333  +25
      f        333

    office: o ffi c e = 2216
      shape  width  gap
      o        500
      ffi      828
      c        444
      e        444

    """
  with_font("face", face_rules, () => {
    write_file("ends.brk", "break AUF|L at start\r\nbreak f|ful at end\r\nbreak of|f at both\r\n")
    expect run_command(
      "set face.lgm --breaks ends.brk Neu-Auflage 'Neu|auflage' 'Au|flage' shelfful. shelffuls off office"
    ) == CommandResult { stdout }
  })
}

test "set decides each place apart, and a break wins a tie" with scenarios {
  stdout = """
    Auf|lage: A u f l a g e = 3246
      shape  width  gap
      A        722
      u        500
      f        333  +25
      l        278
      a        444
      g        500
      e        444

    f|f|f: f f f = 1049
      shape  width  gap
      f        333  +25
      f        333  +25
      f        333

    stoff|los: s t o ff l o s = 2964
      shape  width  gap
      s        389
      t        278
      o        500
      ff       605  +25
      l        278
      o        500
      s        389

    """
  with_font("face", face_rules, () => {
    write_file(
      "ties.brk",
      "join f|la\nbreak uf|l\nbreak f|f\nbreak f|f\njoin stof|flos\nbreak of|f|l\n",
    )
    expect run_command("set face.lgm --breaks ties.brk Auflage fff stofflos")
      == CommandResult { stdout }
  })
}

test "a pattern with a combining accent doesn't match the precomposed letter" with scenarios {
  with_font("face", face_rules, () => {
    write_file("accent.brk", "break ho\u{308}f|lich\n")
    sample = run_command("set face.lgm --breaks accent.brk höflich")
    expect sample.stdout.starts_with("höflich: h ö fl i c h = 2778\n")
  })
}

// ## Surveys

const book: Str = embed "../examples/book.txt"

test "survey counts words as they're shown, and names the lacking letters" with scenarios {
  stdout = """
    3 Auf|lage: A u f l a g e = 3246
    2 office: o ffi c e = 2216
    1 Pflicht: P fl i c h t = 2612
    1 auf|lage: a u f l a g e = 2968
    1 fit: fi t = 834
    1 höf|lich: h ö f l i c h = 2858
    words: 15, listed: 9, skipped: 2
    missing: Z ß

    """
  with_font("face", face_rules, () => {
    write_file("house.brk", house)
    write_file("book.txt", book)
    expect run_command("survey face.lgm book.txt --breaks house.brk") == CommandResult { stdout }
  })
}

test "survey needs no list" with scenarios {
  stdout = """
    1 Auflage: A u fl a g e = 3166
    1 shelfful: s h e l ff u l = 2994
    1 shelf|ful: s h e l f f u l = 3080
    words: 6, listed: 3, skipped: 0

    """
  with_font("face", face_rules, () => {
    write_file("plain.txt", "the shelf|ful, the shelfful | the Auflage")
    expect run_command("survey face.lgm plain.txt") == CommandResult { stdout }
  })
}

test "survey prints its totals even if there are no words" with scenarios {
  stdout = "words: 0, listed: 0, skipped: 0\n"
  with_font("face", face_rules, () => {
    write_file("empty.txt", "1984 | ...\n")
    write_file("empty.brk", "")
    expect run_command("survey face.lgm empty.txt --breaks empty.brk") == CommandResult { stdout }
  })
}

test "survey prints no results if the list has a mistake" with scenarios {
  stderr = "ligc: bad.brk:3: a pattern is letters with at least one |, each between two of them, but found \"auf|\"\n"
  with_font("face", face_rules, () => {
    write_file("book.txt", book)
    write_file("bad.brk", "break f|lich\n// prefixes\nbreak auf|\njoin pflicht\n")
    expect run_command("survey face.lgm book.txt --breaks bad.brk")
      == CommandResult { exit_code: 1, stderr }
  })
}

test "survey prints no results if the text isn't UTF-8" with scenarios {
  latin_1: List<u8> = [0xf6]
  stderr = "ligc: old.txt:3: this line isn't UTF-8 text\n"
  with_font("face", face_rules, () => {
    write_file("old.txt", concat(["office\r\n\nh", latin_1, "flich\n", latin_1]))
    expect run_command("survey face.lgm old.txt") == CommandResult { exit_code: 1, stderr }
  })
}

// ## Several lists

// Writes three sound lists, and bad.brk.
fn write_lists() {
  write_file("prefix.brk", "break auf|l")
  write_file("book.brk", "\u{feff}break f|lich\n")
  write_file("stems.brk", "join pf|licht\njoin uf|la\n")
  write_file("bad.brk", "break f|lich\nbreak auf|\n")
}

test "set uses every list that it's given" with scenarios {
  stdout = """
    Auf|lage: A u f l a g e = 3246
      shape  width  gap
      A        722
      u        500
      f        333  +25
      l        278
      a        444
      g        500
      e        444

    höf|lich: h ö f l i c h = 2858
      shape  width  gap
      h        500
      ö        500
      f        333  +25
      l        278
      i        278
      c        444
      h        500

    """
  with_font("face", face_rules, () => {
    write_lists()
    expect run_command("set face.lgm --breaks prefix.brk --breaks book.brk Auflage höflich")
      == CommandResult { stdout }
  })
}

test "survey uses every list, and a join in one overrules a shorter break in another"
    with scenarios {
  stdout = """
    2 Auf|lage: A u f l a g e = 3246
    1 Pflicht: P fl i c h t = 2612
    1 höf|lich: h ö f l i c h = 2858
    words: 5, listed: 4, skipped: 1
    missing: d n

    """
  lists = "--breaks book.brk --breaks prefix.brk --breaks stems.brk --breaks book.brk"
  with_font("face", face_rules, () => {
    write_lists()
    write_file("book.txt", "Auflage, höflich; Pflicht und Auf|lage\n")
    expect run_command("survey face.lgm book.txt {lists}") == CommandResult { stdout }
  })
}

test "only the first list that's at fault is reported, by its own name and line" with scenarios {
  mistake = "ligc: bad.brk:2: a pattern is letters with at least one |, each between two of them, but found \"auf|\"\n"
  with_font("face", face_rules, () => {
    write_lists()
    for command in ["set face.lgm Auflage", "survey face.lgm absent.txt"] {
      expect run_command("{command} --breaks stems.brk --breaks bad.brk --breaks absent.brk")
        == CommandResult { exit_code: 1, stderr: mistake }
      expect run_command("{command} --breaks stems.brk --breaks absent.brk --breaks bad.brk")
        == CommandResult { exit_code: 2, stderr: "ligc: absent.brk: no such file or folder\n" }
    }
  })
}

// ## Named shapes at a break

const short_rules: Str = embed "../examples/short.lig"
const auf_list = "break auf|h at start\nbreak auf|l at start\n"

test "compile counts the replacements that keep a letter too" with scenarios {
  stdout = """
    23 glyphs in 228 bytes
    replacements: 10 pairs, as 10 instructions in 6 lists
    kerns: 4 pairs, as 4 instructions in 3 lists
    widths: 14 different, in 14 of 256 table entries
    largest width error: 0 font units

    """
  with_font("short", short_rules, () => {
    expect run_command("compile short.lig -o other.lgm") == CommandResult { stdout }
  })
}

test "set makes a named shape at a break, and no other" with scenarios {
  stdout = """
    Auf|heft: A u f.short h e f t = 3087
      shape    width  gap
      A          722
      u          500   -5
      f.short    305  +10
      h          500
      e          444
      f          333
      t          278

    Aufheft: A u f.short h.plain e f t = 3067
      shape    width  gap
      A          722
      u          500   -5
      f.short    305
      h.plain    490
      e          444
      f          333
      t          278

    Auf|lage: A u f l a g e = 3246
      shape  width  gap
      A        722
      u        500
      f        333  +25
      l        278
      a        444
      g        500
      e        444

    stoff|haft: s t o ff h a f t = 3327
      shape  width  gap
      s        389
      t        278
      o        500
      ff       605
      h        500
      a        444
      f        333
      t        278

    f||j: f.short j = 583
      shape    width  gap
      f.short    305
      j          278

    |hof|: h o f = 1333
      shape  width  gap
      h        500
      o        500
      f        333

    """
  with_font("short", short_rules, () => {
    expect run_command(
      "set short.lgm --across f.short 'Auf|heft' Aufheft 'Auf|lage' 'stoff|haft' 'f||j' '|hof|'"
    ) == CommandResult { stdout }
  })
}

test "named shapes follow each other at a listed break, in any order and with repeats"
    with scenarios {
  stdout = """
    Auf|heft: A u f.short h.plain e f t = 3067
      shape    width  gap
      A          722
      u          500   -5
      f.short    305
      h.plain    490
      e          444
      f          333
      t          278

    stoff|haft: s t o ff.short h a f t = 3299
      shape     width  gap
      s           389
      t           278
      o           500
      ff.short    577
      h           500
      a           444
      f           333
      t           278

    Auf|lage: A u f l a g e = 3246
      shape  width  gap
      A        722
      u        500
      f        333  +25
      l        278
      a        444
      g        500
      e        444

    """
  with_font("short", short_rules, () => {
    write_file("auf.brk", auf_list)
    expect run_command(
      "set short.lgm --breaks auf.brk --across h.plain --across f.short --across ff.short --across f.short Aufheft 'stoff|haft' Auflage"
    ) == CommandResult { stdout }
  })
}

test "the shape after a break meets the rest of its part, and a letter may be named by its code"
    with scenarios {
  stdout = """
    Q|ui: Q u.low i.low = 1502
      shape  width  gap
      Q        722
      u.low    510
      i.low    270

    Qu|i: Q u.low i = 1510
      shape  width  gap
      Q        722
      u.low    510
      i        278

    aus|flog: a u ſ fl o g = 2800
      shape  width  gap
      a        444
      u        500
      ſ        300
      fl       556
      o        500
      g        500

    """
  with_font("short", short_rules, () => {
    expect run_command("set short.lgm --across u.low --across U+017F 'Q|ui' 'Qu|i' 'aus|flog'")
      == CommandResult { stdout }
  })
}

test "a name changes nothing if no replacement at the break makes it" with scenarios {
  stdout = """
    Auf|heft: A u f h e f t = 3135
      shape  width  gap
      A        722
      u        500
      f        333  +25
      h        500
      e        444
      f        333
      t        278

    """
  with_font("short", short_rules, () => {
    expect run_command("set short.lgm --across h.plain --across g 'Auf|heft'")
      == CommandResult { stdout }
  })
}

test "survey lists the same words, with their named shapes" with scenarios {
  stdout = """
    2 Auf|heft: A u f.short h e f t = 3087
    1 Auf|lage: A u f l a g e = 3246
    1 Auf||heft: A u f.short h e f t = 3087
    1 fit: fi t = 834
    words: 8, listed: 5, skipped: 1
    missing: Z

    """
  with_font("short", short_rules, () => {
    write_file("auf.brk", auf_list)
    write_file("book.txt", "Aufheft, Auf|heft; Auflage Auf||heft\nfit Zug hof-heft\n")
    expect run_command("survey short.lgm book.txt --across f.short --breaks auf.brk")
      == CommandResult { stdout }
  })
}

test "the first name that the font lacks is refused, after the file and before the list"
    with scenarios {
  stderr = "ligc: the font has no glyph \"f.narrow\"\n"
  options = "--breaks bad.brk --across f.short --across f.narrow --across f.wide"
  with_font("short", short_rules, () => {
    write_file("bad.brk", "break auf|\n")
    for command in ["set short.lgm {options} 'Auf|heft'", "survey short.lgm gone {options}"] {
      expect run_command(command) == CommandResult { exit_code: 1, stderr }
    }

    for command in ["set short.lig {options} a", "survey short.lig gone {options}"] {
      expect run_command(command).stderr == "ligc: short.lig: this isn't a metrics file\n"
    }
  })
}

test "a name is refused as it was typed, even if no glyph could have it" with scenarios {
  with_font("short", short_rules, () => {
    for name in ["U+005A", "F.short", "and", "", "f.short h.plain", "f.short,h.plain", "U+D800"] {
      expect run_command("set short.lgm --across '{name}' a")
        == CommandResult { exit_code: 1, stderr: "ligc: the font has no glyph \"{name}\"\n" }
    }
  })
}

test "only set and survey take a name, and the option needs one" with scenarios {
  with_font("short", short_rules, () => {
    expect run_command("set short.lgm a --across").exit_code == 2
    expect run_command("compile short.lig -o other.lgm --across f.short").exit_code == 2
    expect run_command("decompile short.lgm --across f.short").exit_code == 2
  })
}

test "a ligature doesn't form across a break, even if it's named" with scenarios {
  with_font("short", short_rules, () => {
    write_file("auf.brk", auf_list)
    write_file("book.txt", "Auflage stof|fig fit")
    for command in ["set short.lgm Auflage 'stof|fig' fit", "survey short.lgm book.txt"] {
      plain = run_command("{command} --breaks auf.brk")
      expect plain.stdout.contains("Auf|lage: A u f l a g e = 3246\n")
      expect run_command("{command} --breaks auf.brk --across fl --across ff") == plain
    }
  })
}

// ## Drawn lists, words and manuscripts

type Typings = List<Typing> where it.size <= 4

// Each test runs with no shape named, and with both of the font's.
const namings: List<Text> = ["", "--across variant --across joined"]

fn list_text(list: [Statement]) -> Text { list.map(statement => statement.text()).join("") }

test "a drawn list gives what typing the model's breaks would" (
  list: Statements,
  drawn: Typings,
  last: Typing,
) with scenarios {
  set_time_limit(120s)

  // Each pattern is set too, so that none depends on a lucky word.
  words = (drawn + list.map(statement => statement.letters()) + [last]).map(
    word => word.map(key => if key is :lacking { :accented } else { key })
  )
  typed = words.map(word => list_model.typed(word))
  marked = words.map(word => list_model.shown(list, word))
  with_font("small", list_model.rules, () => {
    write_file("drawn.brk", list_text(list))
    for across in namings {
      by_hand = run_command("set small.lgm {across} -- {shlex.join(marked)}")
      expect by_hand.exit_code == 0
      expect run_command("set small.lgm {across} --breaks drawn.brk -- {shlex.join(typed)}")
        == by_hand
    }
  })
}

test "a drawn manuscript gives the model's survey, with the lines that set prints" (
  list: Statements,
  drawn: Typings,
) with scenarios {
  set_time_limit(120s)
  text = (drawn + list.map(statement => statement.letters())).flat_map(run => run + [:hyphen])
  with_font("small", list_model.rules, () => {
    write_file("drawn.brk", list_text(list))
    write_file("drawn.txt", list_model.typed(text))
    for across in namings {
      options = "--breaks drawn.brk {across}"
      stdout = list_model.surveyed(list, text, word => {
        "{run_command("set small.lgm {options} '{word}'").stdout.lines()[0]}"
      })

      expect run_command("survey small.lgm drawn.txt {options}") == CommandResult { stdout }
    }
  })
}

// The files differ in ways that would spoil a list that was made by joining their bytes.
data ListFile { list: Statements, has_byte_order_mark: Bool, has_last_line_end: Bool }
type ListFiles = List<ListFile> where it.size <= 4

test "drawn lists act as one list of all their patterns, in any order" (
  files: ListFiles,
  drawn: Typings,
  last: Typing,
) with scenarios {
  set_time_limit(120s)
  statements = files.flat_map(file => file.list)
  words = (drawn + statements.map(statement => statement.letters()) + [last]).map(
    word => list_model.typed(word.map(key => if key is :lacking { :accented } else { key }))
  )
  with_font("small", list_model.rules, () => {
    write_file("drawn.brk", list_text(statements))
    var options = List<Text>()
    for at, file in files {
      lines = list_text(file.list)
      mark = if file.has_byte_order_mark { "\u{feff}" } else { "" }
      write_file(
        "{at}.brk",
        "{mark}{if file.has_last_line_end { lines } else { lines.trim_end() }}",
      )
      options.push("--breaks {at}.brk")
    }

    write_file("drawn.txt", words.join(" "))
    for (command, operands) in [("set", shlex.join(words)), ("survey", "drawn.txt")] {
      as_one = run_command("{command} small.lgm --breaks drawn.brk -- {operands}")
      expect as_one.exit_code == 0
      for order in [options, options.reversed(), options + options] {
        expect run_command("{command} small.lgm {order.join(" ")} -- {operands}") == as_one
      }
    }
  })
}

// ## Drawn sources, from their text to all that's printed

type Lines = List<Line> where it.size <= 24
type SampleWords = List<Word> where it.size <= 4

fn compile_draft(draft: Draft) -> CommandResult {
  write_file("drawn.lig", draft.text())
  run_command("compile drawn.lig -o drawn.lgm")
}

// Returns the lines that aren't blank, without the spaces that line up their columns.
fn unaligned(text: Str) -> List<Text> {
  text.lines().map(line => line.words().list().join(" ")).filter(line => line != "")
}

fn every_pair() -> List<(Glyph, Glyph)> {
  Glyph.all.flat_map(left => Glyph.all.map(right => (left, right)))
}

// Checks what `compile` printed, and returns the widths that it says the file has.
fn expect_true_report(draft: Draft, printed: Str) -> Map<Text, Int> {
  lines = unaligned(printed)
  declared = draft.declared()
  expect lines[0] == "{declared.size} glyphs in {read_file_bytes("drawn.lgm")?.size else 0} bytes"

  replaced = every_pair().count(((left, right)) => draft.replacement(left, right) is not none)
  kerned = every_pair().count(((left, right)) => draft.kern(left, right) is not none)
  expect lines[1].starts_with("replacements: {replaced} pair")
  expect lines[2].starts_with("kerns: {kerned} pair")

  var stored = Map.of_pairs(declared)
  for line in lines[5..] {
    [name, was, "->", now] = line.words().list() else panic("this isn't a change: {line}")
    expect was.to_int() == stored[name] and now != was
    stored[name] = now.to_int() else panic("this isn't a width: {now}")
  }

  error = declared.map(((name, width)) => (stored[name] - width).abs()).max() else 0
  expect error == draft.least_error()
  expect lines[4] == "largest width error: {error} font unit{if error == 1 { "" } else { "s" }}"

  different = Set.of(declared.map(glyph => glyph.1)).size
  used = Set.of(stored.values()).size
  expect used == min(different, draft.glyphs.entries)
  expect lines[3]
    == "widths: {different} different, in {used} of {draft.glyphs.entries} table entries"
  stored
}

// Checks that `set` prints the model's shapes, widths, gaps and totals.
fn expect_true_samples(draft: Draft, stored: Map<Text, Int>, named: [Glyph], words: [Word]) {
  options = named.map(glyph => "--across '{glyph.spelling}'").join(" ")
  typed = words.map(model.typed)
  set = run_command("set drawn.lgm {options} -- {shlex.join(typed)}")
  expect set.exit_code == 0 and set.stderr == ""
  expect unaligned(set.stdout) == words.flat_map(word => draft.sample(word, stored, named))
}

// Returns the number of the line that replaces a pair, and how a loop shows that.
fn shown_replacement(draft: Draft, pair: (Glyph, Glyph)) -> (Int, Text) {
  (at, made) = draft.replacement(pair.0, pair.1) else panic("no rule for {pair}")
  line = draft.line_number(at)
  (line, "line {line}: \"{spell([pair.0, pair.1])}\" becomes \"{spell(made)}\"")
}

// Checks that a loop is real and whole: each step is its line's rule, setting its pair meets the
// next, and each pair that's replaced between them is shown the first time.
fn expect_real_loop(draft: Draft, stderr: Str) {
  pairs = stderr.lines().filter(line => line.starts_with("  line ")).map(step => {
    names = step.split('"').list()[1].words().list()
    (model.glyph_named(names[0]), model.glyph_named(names[1]))
  })

  expect pairs.size > 0 and Set.of(pairs).size == pairs.size
  var expected = "", named = Set.of(pairs)
  for step, pair in pairs {
    next = pairs[(step + 1) % pairs.size]
    between = draft.replaced_between(pair, next) else panic("{pair} doesn't lead to {next}")

    (line, shown) = shown_replacement(draft, pair)
    if step == 0 {
      expected.add(
        "ligc: drawn.lig:{line}: \"{spell([pair.0, pair.1])}\" would be replaced forever:"
      )
    }

    expected.add("\n  {shown}, which leads to \"{spell([next.0, next.1])}\"")
    if next == pairs[0] { expected.add(" again") }
    for other in between {
      if named.add(other) {
        expected.add("\n    on the way, {shown_replacement(draft, other).1}")
      }
    }
  }

  expect stderr == "{expected}\n"
}

// Returns each message that could be shown if the last line repeats a pair.
fn conflict_messages(draft: Draft) -> List<Text> {
  last = draft.lines.size - 1
  alone = Draft { glyphs: draft.glyphs, lines: [draft.lines[last]] }
  var messages = List<Text>()
  for (left, right) in every_pair() {
    start = "ligc: drawn.lig:{draft.line_number(last)}: \"{spell([left, right])}\" already has a"
    if alone.replacement(left, right) is not none
        and draft.replacement(left, right) is some((at, _))
        and at < last {
      messages.push("{start} replacement, on line {draft.line_number(at)}\n")
    }

    if alone.kern(left, right) is not none
        and draft.kern(left, right) is some((at, _))
        and at < last {
      messages.push("{start} kern, on line {draft.line_number(at)}\n")
    }
  }

  messages
}

// Adds the lines one by one. Each has to be accepted unless it repeats a pair or makes a loop, and
// is then left out, so that the draft goes on growing.
fn accepted_draft(glyphs: Glyphs, lines: [Line]) -> Draft {
  var draft = Draft { glyphs }
  for line in lines {
    draft.lines.push(line)
    before = read_file_bytes("drawn.lgm")
    compiled = compile_draft(draft)
    conflicts = conflict_messages(draft)
    if compiled.exit_code == 0 {
      expect conflicts.is_empty() and every_pair().all(pair => draft.ends(pair))
      continue
    }

    expect compiled.exit_code == 1 and compiled.stdout == ""
    expect read_file_bytes("drawn.lgm") == before
    if conflicts.is_empty() {
      expect_real_loop(draft, compiled.stderr)
    } else {
      expect conflicts.has(compiled.stderr)
    }

    _ = draft.lines.pop()
  }

  draft
}

test "a drawn source gives the model's shapes, widths and error, through its file" (
  glyphs: Glyphs,
  lines: Lines,
  words: SampleWords,
  named: Group,
) with scenarios {
  set_time_limit(120s)
  scenarios.run(main, autostart: false, () => {
    draft = accepted_draft(glyphs, lines)
    compiled = compile_draft(draft)
    expect compiled.exit_code == 0 and compiled.stderr == ""
    stored = expect_true_report(draft, compiled.stdout)

    // Each pair is set with a break and without one, so no rule depends on a lucky word.
    var samples = copy words
    for (left, right) in every_pair() {
      samples.push([:letter(left), :letter(right)])
      samples.push([:letter(left), :mark, :letter(right)])
    }

    expect_true_samples(draft, stored, [], samples)

    // A named shape may be made from another shape, and may meet the next letter or the next break.
    for (left, right) in every_pair() {
      pair: Word = [:letter(left), :letter(right)]
      samples.push(pair + [:mark] + pair + [:mark, :letter(right), :mark, :mark, :letter(left)])
    }

    expect_true_samples(draft, stored, named.members(), samples)
    expect_true_samples(draft, stored, Glyph.all, samples)

    decompiled = run_command("decompile drawn.lgm")
    write_file("again.lig", decompiled.stdout)
    expect decompiled.exit_code == 0
      and run_command("compile again.lig -o again.lgm").exit_code == 0
    expect read_file_bytes("again.lgm") == read_file_bytes("drawn.lgm")
  })
}

// Left to itself, a drawn source seldom has a loop of more than two steps. Here a ring of pairs is
// planted after the drawn lines, which may lead into it or repeat one of its pairs.
test "a drawn loop is shown with its real steps and their lines" (
  glyphs: Glyphs,
  lines: Lines,
  ring: Group,
  others: Group,
  keeps_left: Bool,
) with scenarios {
  set_time_limit(120s)
  var planted = copy lines
  members = ring.members()
  for at, member in members {
    one = Group { first: member, others: [] }
    next = members[(at + 1) % members.size]
    planted.push(
      if keeps_left {
        :replace(others, one, next, :left)
      } else {
        :replace(one, others, next, :right)
      }
    )
  }

  scenarios.run(main, autostart: false, () => {
    expect accepted_draft(glyphs, planted).lines.size < planted.size
  })
}

// Nor does a drawn loop often replace anything on the way. Here each step of a planted ring first
// makes a pair that the drawn lines replace, and the next step takes up whatever that leaves.
test "a drawn loop is shown with all that's replaced on the way" (
  glyphs: Glyphs,
  lines: Lines,
  ring: Group,
) with scenarios {
  set_time_limit(120s)
  after: Glyph = :keyword
  apart =
    lines.filter(line => line is :replace(_, rights, _, _) and not rights.members().has(after))
  scenarios.run(main, autostart: false, () => {
    draft = accepted_draft(glyphs, apart)
    var planted = copy draft.lines
    members = ring.members()
    for at, member in members {
      new = Glyph.all.first_where(glyph => draft.replacement(member, glyph) is not none) else :f
      last = draft.last_shape([member, new])
      next = members[(at + 1) % members.size]
      planted.push(:replace(group_of(member), group_of(after), new, :both))
      planted.push(:replace(group_of(last), group_of(after), next, :right))
    }

    expect accepted_draft(glyphs, planted).lines.size < planted.size
  })
}

fn group_of(glyph: Glyph) -> Group { Group { first: glyph, others: [] } }

// A line that's a mistake wherever it is, and how its message starts. A ? stands for a Latin-1
// byte.
table Fault    | line: Str                  | message: Str {
  unreadable   | "glyph x"                  | "expected: glyph NAME WIDTH"
  undeclared   | "kern f and x by 1"        | `the glyph "x" isn't declared`
  redeclared   | "glyph f 1"                | `the glyph "f" was already declared`
  second_table | "width-table 1"            | "the width table's size was already given"
  line_break   | "// a\rb"                  | "a line has to end with LF or CR LF"
  not_utf8     | "// ?"                     | "this line isn't UTF-8 text"
  left_twice   | "kern é é and f by 1"      | `"é f" already has a kern`
  right_twice  | "replace é and f f with f" | `"é f" already has a replacement`
}

// Compiles the draft with each fault in place of the line at its position.
fn compile_with_faults(draft: Draft, faults: Map<Int, Fault>) -> CommandResult {
  var lines = draft.text().lines().map(line => "{line}\n")
  for at, fault in faults { lines[draft.line_number(at) - 1] = "{fault.line}\n" }
  write_file("drawn.lig", lines.join("").bytes
    .map(byte => if byte == '?' { u8(0xe9) } else { byte }))
  run_command("compile drawn.lig -o drawn.lgm")
}

type Faults = List<(u8, Fault)> where it.size <= 3

test "a drawn source's mistakes are reported from the top as they're mended, and then its loop" (
  glyphs: Glyphs,
  lines: Lines,
  planted: Faults,
) with scenarios {
  set_time_limit(120s)
  scenarios.run(main, autostart: false, () => {
    var draft = Draft { glyphs, lines: lines + [:comment] }
    var faults = Map.of(planted, ((at, fault)) => (Int(at) % draft.lines.size, fault))
    for at in 0..draft.lines.size {
      starts: List<Text> = if faults.get(at) is some(fault) {
        ["ligc: drawn.lig:{draft.line_number(at)}: {fault.message}"]
      } else {
        conflict_messages(Draft { glyphs, lines: draft.lines[..at + 1] })
      }

      if starts.is_empty() { continue }
      compiled = compile_with_faults(draft, faults)
      expect compiled.exit_code == 1 and starts.any(start => compiled.stderr.starts_with(start))
      draft.lines[at] = :comment
      _ = faults.swap_remove(at)
    }

    mended = compile_draft(draft)
    if mended.exit_code != 0 { expect_real_loop(draft, mended.stderr) }
  })
}
