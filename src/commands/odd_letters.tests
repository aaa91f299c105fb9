// Worked cases of a font whose letters include a bar, a backslash, a hyphen and a space.
import server/scenarios { CommandResult, run_command }
import ../main { with_font }

const marks = """
  width-table 7
  glyph c 444
  glyph t 278
  glyph f 333
  glyph l 280
  glyph | 200
  glyph \\ 278
  glyph U+002D 333  // a hyphen
  glyph U+0020 250
  glyph arc 40
  glyph fl 556
  replace f and l with fl keeping neither
  replace c and t with arc keeping both
  kern arc and t by -10
  kern f and l t by 25
  """

test "odd letters are reported and decompiled, and only an unseen one by its code" with scenarios {
  summary = """
    10 glyphs in 101 bytes
    replacements: 2 pairs, as 2 instructions in 2 lists
    kerns: 3 pairs, as 3 instructions in 2 lists
    widths: 8 different, in 7 of 7 table entries
    largest width error: 1 font unit
      t  278  ->  279
      l  280  ->  279
      \\  278  ->  279

    """
  rules = """
    width-table 7

    glyph c 444
    glyph t 279
    glyph f 333
    glyph l 279
    glyph | 200
    glyph \\ 279
    glyph - 333
    glyph U+0020 250
    glyph arc 40
    glyph fl 556

    replace c and t with arc keeping both
    replace f and l with fl

    kern f and t l by 25
    kern arc and t by -10

    """
  with_font("marks", marks, () => {
    expect run_command("compile marks.lig -o marks.lgm") == CommandResult { stdout: summary }
    expect run_command("decompile marks.lgm") == CommandResult { stdout: rules }
  })
}

test "set takes escaped letters, and after -- a word that begins with a hyphen" with scenarios {
  stdout = """
    f\\|l: f | l = 812
      shape  width  gap
      f        333
      |        200
      l        279

    -\\\\|fl: - \\ fl = 1168
      shape  width  gap
      -        333
      \\        279
      fl       556

    """
  with_font("marks", marks, () => {
    expect run_command(`set marks.lgm -- 'f\|l' '-\\|fl'`) == CommandResult { stdout }
  })
}

test "a named shape between two kept letters is made at a break, and is kerned" with scenarios {
  stdout = """
    c|t: c arc t = 753
      shape  width  gap
      c        444
      arc       40  -10
      t        279

    f|l: f l = 637
      shape  width  gap
      f        333  +25
      l        279

    """
  with_font("marks", marks, () => {
    expect run_command("set marks.lgm --across arc --across fl 'c|t' 'f|l'")
      == CommandResult { stdout }
  })
}
