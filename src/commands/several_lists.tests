// Worked cases of `--breaks` given more than once.
import server/scenarios { CommandResult, run_command, write_file }
import ../main { with_font }
import ../test_fonts { face_rules }

// Writes three sound lists, and bad.brk.
fn write_lists() {
  write_file("prefix.brk", "break auf|l")
  write_file("book.brk", "\u{feff}break f|lich\n")
  write_file("stems.brk", "join pf|licht\njoin uf|la\n")
  write_file("bad.brk", "break f|lich\nbreak auf|\n")
}

test "set uses every list that it's given" with scenarios {
  stdout = """
    Auf|lage: A u f l a g e = 3246
      shape  width  gap
      A        722
      u        500
      f        333  +25
      l        278
      a        444
      g        500
      e        444

    höf|lich: h ö f l i c h = 2858
      shape  width  gap
      h        500
      ö        500
      f        333  +25
      l        278
      i        278
      c        444
      h        500

    """
  with_font("face", face_rules, () => {
    write_lists()
    expect run_command("set face.lgm --breaks prefix.brk --breaks book.brk Auflage höflich")
      == CommandResult { stdout }
  })
}

test "survey uses every list, and a join in one overrules a shorter break in another"
    with scenarios {
  stdout = """
    2 Auf|lage: A u f l a g e = 3246
    1 Pflicht: P fl i c h t = 2612
    1 höf|lich: h ö f l i c h = 2858
    words: 5, listed: 4, skipped: 1
    missing: d n

    """
  lists = "--breaks book.brk --breaks prefix.brk --breaks stems.brk --breaks book.brk"
  with_font("face", face_rules, () => {
    write_lists()
    write_file("book.txt", "Auflage, höflich; Pflicht und Auf|lage\n")
    expect run_command("survey face.lgm book.txt {lists}") == CommandResult { stdout }
  })
}

test "only the first list that's at fault is reported, by its own name and line" with scenarios {
  mistake = "ligc: bad.brk:2: a pattern is letters with at least one |, each between two of them, but found \"auf|\"\n"
  with_font("face", face_rules, () => {
    write_lists()
    for command in ["set face.lgm Auflage", "survey face.lgm absent.txt"] {
      expect run_command("{command} --breaks stems.brk --breaks bad.brk --breaks absent.brk")
        == CommandResult { exit_code: 1, stderr: mistake }
      expect run_command("{command} --breaks stems.brk --breaks absent.brk --breaks bad.brk")
        == CommandResult { exit_code: 2, stderr: "ligc: absent.brk: no such file or folder\n" }
    }
  })
}
