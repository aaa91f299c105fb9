// Worked cases of `--across`, which names the shapes that may be made at a break.
import server/scenarios { CommandResult, run_command, write_file }
import ../main { with_font }
import ../test_fonts { short_rules }

const auf_list = "break auf|h at start\nbreak auf|l at start\n"

test "set makes a named shape at a break, and no other" with scenarios {
  stdout = """
    Auf|heft: A u f.short h e f t = 3087
      shape    width  gap
      A          722
      u          500   -5
      f.short    305  +10
      h          500
      e          444
      f          333
      t          278

    Aufheft: A u f.short h.plain e f t = 3067
      shape    width  gap
      A          722
      u          500   -5
      f.short    305
      h.plain    490
      e          444
      f          333
      t          278

    Auf|lage: A u f l a g e = 3246
      shape  width  gap
      A        722
      u        500
      f        333  +25
      l        278
      a        444
      g        500
      e        444

    stoff|haft: s t o ff h a f t = 3327
      shape  width  gap
      s        389
      t        278
      o        500
      ff       605
      h        500
      a        444
      f        333
      t        278

    f||j: f.short j = 583
      shape    width  gap
      f.short    305
      j          278

    |hof|: h o f = 1333
      shape  width  gap
      h        500
      o        500
      f        333

    """
  with_font("short", short_rules, () => {
    expect run_command(
      "set short.lgm --across f.short 'Auf|heft' Aufheft 'Auf|lage' 'stoff|haft' 'f||j' '|hof|'"
    ) == CommandResult { stdout }
  })
}

test "named shapes follow each other at a listed break, in any order and with repeats"
    with scenarios {
  stdout = """
    Auf|heft: A u f.short h.plain e f t = 3067
      shape    width  gap
      A          722
      u          500   -5
      f.short    305
      h.plain    490
      e          444
      f          333
      t          278

    stoff|haft: s t o ff.short h a f t = 3299
      shape     width  gap
      s           389
      t           278
      o           500
      ff.short    577
      h           500
      a           444
      f           333
      t           278

    Auf|lage: A u f l a g e = 3246
      shape  width  gap
      A        722
      u        500
      f        333  +25
      l        278
      a        444
      g        500
      e        444

    """
  with_font("short", short_rules, () => {
    write_file("auf.brk", auf_list)
    expect run_command(
      "set short.lgm --breaks auf.brk --across h.plain --across f.short --across ff.short --across f.short Aufheft 'stoff|haft' Auflage"
    ) == CommandResult { stdout }
  })
}

test "the shape after a break meets the rest of its part, and a letter may be named by its code"
    with scenarios {
  stdout = """
    Q|ui: Q u.low i.low = 1502
      shape  width  gap
      Q        722
      u.low    510
      i.low    270

    Qu|i: Q u.low i = 1510
      shape  width  gap
      Q        722
      u.low    510
      i        278

    aus|flog: a u ſ fl o g = 2800
      shape  width  gap
      a        444
      u        500
      ſ        300
      fl       556
      o        500
      g        500

    """
  with_font("short", short_rules, () => {
    expect run_command("set short.lgm --across u.low --across U+017F 'Q|ui' 'Qu|i' 'aus|flog'")
      == CommandResult { stdout }
  })
}

test "a name changes nothing if no replacement at the break makes it" with scenarios {
  stdout = """
    Auf|heft: A u f h e f t = 3135
      shape  width  gap
      A        722
      u        500
      f        333  +25
      h        500
      e        444
      f        333
      t        278

    """
  with_font("short", short_rules, () => {
    expect run_command("set short.lgm --across h.plain --across g 'Auf|heft'")
      == CommandResult { stdout }
  })
}

test "survey lists the same words, with their named shapes" with scenarios {
  stdout = """
    2 Auf|heft: A u f.short h e f t = 3087
    1 Auf|lage: A u f l a g e = 3246
    1 Auf||heft: A u f.short h e f t = 3087
    1 fit: fi t = 834
    words: 8, listed: 5, skipped: 1
    missing: Z

    """
  with_font("short", short_rules, () => {
    write_file("auf.brk", auf_list)
    write_file("book.txt", "Aufheft, Auf|heft; Auflage Auf||heft\nfit Zug hof-heft\n")
    expect run_command("survey short.lgm book.txt --across f.short --breaks auf.brk")
      == CommandResult { stdout }
  })
}

test "the first name that the font lacks is refused, after the file and before the list"
    with scenarios {
  stderr = "ligc: the font has no glyph \"f.narrow\"\n"
  options = "--breaks bad.brk --across f.short --across f.narrow --across f.wide"
  with_font("short", short_rules, () => {
    write_file("bad.brk", "break auf|\n")
    for command in ["set short.lgm {options} 'Auf|heft'", "survey short.lgm gone {options}"] {
      expect run_command(command) == CommandResult { exit_code: 1, stderr }
    }

    for command in ["set short.lig {options} a", "survey short.lig gone {options}"] {
      expect run_command(command).stderr == "ligc: short.lig: this isn't a metrics file\n"
    }
  })
}

test "a name is refused as it was typed, even if no glyph could have it" with scenarios {
  with_font("short", short_rules, () => {
    for name in ["U+005A", "F.short", "and", "", "f.short h.plain", "f.short,h.plain", "U+D800"] {
      expect run_command("set short.lgm --across '{name}' a")
        == CommandResult { exit_code: 1, stderr: "ligc: the font has no glyph \"{name}\"\n" }
    }
  })
}

test "only set and survey take a name, and the option needs one" with scenarios {
  with_font("short", short_rules, () => {
    expect run_command("set short.lgm a --across").exit_code == 2
    expect run_command("compile short.lig -o other.lgm --across f.short").exit_code == 2
    expect run_command("decompile short.lgm --across f.short").exit_code == 2
  })
}

test "a ligature doesn't form across a break, even if it's named" with scenarios {
  with_font("short", short_rules, () => {
    write_file("auf.brk", auf_list)
    write_file("book.txt", "Auflage stof|fig fit")
    for command in ["set short.lgm Auflage 'stof|fig' fit", "survey short.lgm book.txt"] {
      plain = run_command("{command} --breaks auf.brk")
      expect plain.stdout.contains("Auf|lage: A u f l a g e = 3246\n")
      expect run_command("{command} --breaks auf.brk --across fl --across ff") == plain
    }
  })
}
