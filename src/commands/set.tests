// Worked cases of `set`, with typed breaks and with one list.
import server/scenarios { CommandResult, run_command, write_file }
import ../main { with_font }
import ../test_fonts { face_rules, press }

const house: Str = embed "../../examples/house.brk"

test "set prints each word's shapes and widths" with scenarios {
  stdout = """
    fl: fl = 556
      shape  width  gap
      fl       556

    f|l: f l = 637
      shape  width  gap
      f        333  +25
      l        279

    """
  with_font("press", press, () => {
    expect run_command("set press.lgm fl 'f|l'") == CommandResult { stdout }
  })
}

test "set breaks words where the list says, and no join removes a typed break" with scenarios {
  stdout = """
    Auf|lage: A u f l a g e = 3246
      shape  width  gap
      A        722
      u        500
      f        333  +25
      l        278
      a        444
      g        500
      e        444

    höf|lich: h ö f l i c h = 2858
      shape  width  gap
      h        500
      ö        500
      f        333  +25
      l        278
      i        278
      c        444
      h        500

    Pflicht: P fl i c h t = 2612
      shape  width  gap
      P        556
      fl       556
      i        278
      c        444
      h        500
      t        278

    Pf|licht: P f l i c h t = 2692
      shape  width  gap
      P        556
      f        333  +25
      l        278
      i        278
      c        444
      h        500
      t        278

    stoff|lich: s t o ff l i c h = 3297
      shape  width  gap
      s        389
      t        278
      o        500
      ff       605  +25
      l        278
      i        278
      c        444
      h        500

    Auf|lage: A u f l a g e = 3246
      shape  width  gap
      A        722
      u        500
      f        333  +25
      l        278
      a        444
      g        500
      e        444

    """
  with_font("face", face_rules, () => {
    write_file("house.brk", house)
    expect run_command(
      "set face.lgm --breaks house.brk Auflage höflich Pflicht 'Pf|licht' stofflich 'Auf|lage'"
    ) == CommandResult { stdout }
  })
}

test "set keeps an anchored pattern to its end of a word" with scenarios {
  stdout = """
    Neu-Auf|lage: N e u - A u f l a g e = 5245
      shape  width  gap
      N        722
      e        444
      u        500
      -        333
      A        722
      u        500
      f        333  +25
      l        278
      a        444
      g        500
      e        444

    Neu|auflage: N e u a u fl a g e = 4554
      shape  width  gap
      N        722
      e        444
      u        500
      a        444
      u        500
      fl       556
      a        444
      g        500
      e        444

    Au|f|lage: A u f l a g e = 3246
      shape  width  gap
      A        722
      u        500
      f        333  +25
      l        278
      a        444
      g        500
      e        444

    shelf|ful.: s h e l f f u l . = 3330
      shape  width  gap
      s        389
      h        500
      e        444
      l        278
      f        333  +25
      f        333
      u        500
      l        278
      .        250

    shelffuls: s h e l ff u l s = 3383
      shape  width  gap
      s        389
      h        500
      e        444
      l        278
      ff       605
      u        500
      l        278
      s        389

    of|f: o f f = 1191
      shape  width  gap
      o        500
      f        333  +25
      f        333

    office: o ffi c e = 2216
      shape  width  gap
      o        500
      ffi      828
      c        444
      e        444

    """
  with_font("face", face_rules, () => {
    write_file("ends.brk", "break AUF|L at start\r\nbreak f|ful at end\r\nbreak of|f at both\r\n")
    expect run_command(
      "set face.lgm --breaks ends.brk Neu-Auflage 'Neu|auflage' 'Au|flage' shelfful. shelffuls off office"
    ) == CommandResult { stdout }
  })
}

test "set decides each place apart, and a break wins a tie" with scenarios {
  stdout = """
    Auf|lage: A u f l a g e = 3246
      shape  width  gap
      A        722
      u        500
      f        333  +25
      l        278
      a        444
      g        500
      e        444

    f|f|f: f f f = 1049
      shape  width  gap
      f        333  +25
      f        333  +25
      f        333

    stoff|los: s t o ff l o s = 2964
      shape  width  gap
      s        389
      t        278
      o        500
      ff       605  +25
      l        278
      o        500
      s        389

    """
  with_font("face", face_rules, () => {
    write_file(
      "ties.brk",
      "join f|la\nbreak uf|l\nbreak f|f\nbreak f|f\njoin stof|flos\nbreak of|f|l\n",
    )
    expect run_command("set face.lgm --breaks ties.brk Auflage fff stofflos")
      == CommandResult { stdout }
  })
}

test "a pattern with a combining accent doesn't match the precomposed letter" with scenarios {
  with_font("face", face_rules, () => {
    write_file("accent.brk", "break ho\u{308}f|lich\n")
    sample = run_command("set face.lgm --breaks accent.brk höflich")
    expect sample.stdout.starts_with("höflich: h ö fl i c h = 2778\n")
  })
}
