// Worked cases of `compile` and `decompile`.
import server/scenarios {
  CommandResult, check_all_or_nothing, check_concurrent, read_file_bytes, run_command, write_file,
}
import ../hand_made { Layout }
import ../main { with_font }
import ../test_fonts { face_rules, press, short_rules }

test "compile reports the largest error, and each width that changed" with scenarios {
  stdout = """
    30 glyphs in 283 bytes
    replacements: 10 pairs, as 9 instructions in 4 lists
    kerns: 35 pairs, as 15 instructions in 3 lists
    widths: 17 different, in 16 of 16 table entries
    largest width error: 2 font units
      i  278  ->  279
      j  281  ->  279
      l  278  ->  279
      t  278  ->  279

    """
  with_font("press", press, () => {
    expect run_command("compile press.lig -o other.lgm") == CommandResult { stdout }
    write_file("tiny.lig", "glyph a 1")
    expect run_command("compile tiny.lig -o other.lgm").stdout.ends_with("error: 0 font units\n")
  })
}

test "compile merges no more widths once the rest fit" with scenarios {
  rules = """
    width-table 4
    glyph a 100
    glyph b 200
    glyph c 300
    glyph d 400
    glyph e 500
    glyph f 501
    glyph g 600
    """
  stdout = """
    7 glyphs in 59 bytes
    replacements: 0 pairs, as 0 instructions in 0 lists
    kerns: 0 pairs, as 0 instructions in 0 lists
    widths: 7 different, in 4 of 4 table entries
    largest width error: 50 font units
      a  100  ->  150
      b  200  ->  150
      c  300  ->  350
      d  400  ->  350
      f  501  ->  500

    """
  with_font("press", press, () => {
    write_file("widths.lig", rules)
    expect run_command("compile widths.lig -o widths.lgm") == CommandResult { stdout }
  })
}

test "compile counts the pairs, and the instructions and lists that they share" with scenarios {
  stdout = """
    23 glyphs in 181 bytes
    replacements: 5 pairs, as 5 instructions in 2 lists
    kerns: 6 pairs, as 3 instructions in 1 list
    widths: 11 different, in 11 of 256 table entries
    largest width error: 0 font units

    """
  with_font("face", face_rules, () => {
    expect run_command("compile face.lig -o other.lgm") == CommandResult { stdout }
  })
}

test "compile counts the replacements that keep a letter too" with scenarios {
  stdout = """
    23 glyphs in 228 bytes
    replacements: 10 pairs, as 10 instructions in 6 lists
    kerns: 4 pairs, as 4 instructions in 3 lists
    widths: 14 different, in 14 of 256 table entries
    largest width error: 0 font units

    """
  with_font("short", short_rules, () => {
    expect run_command("compile short.lig -o other.lgm") == CommandResult { stdout }
  })
}

test "whatever fails, the metrics file is the old one or the new one" with scenarios {
  with_font("press", press, () => {
    write_file("tiny.lig", "glyph a 1")
    check_all_or_nothing("compile tiny.lig -o press.lgm", reads: ["decompile press.lgm"])
  })
}

test "a file can be read while it's being compiled" with scenarios {
  with_font("press", press, () => {
    write_file("tiny.lig", "glyph a 1")
    check_concurrent("compile tiny.lig -o press.lgm", "decompile press.lgm")
  })
}

test "decompile prints rules that compile to the same file" with scenarios {
  with_font("press", press, () => {
    write_file("again.lig", run_command("decompile press.lgm").stdout)
    expect run_command("compile again.lig -o again.lgm").exit_code == 0
    expect read_file_bytes("again.lgm") == read_file_bytes("press.lgm")
  })
}

test "decompile says so if a file wouldn't come back, and still prints its rules" with scenarios {
  layout = Layout {
    glyphs: [2, 1, 'a', 1, 'b'],
    widths: [3, 3, 100, 50, 7, 0, 1],  // The entries are 100, 50 and 7, and the last is unused.
    replacements: [1, 0, 0, 0],
    kerns: [1, 0, 0, 0],
  }

  stdout = "width-table 3\n\nglyph a 100\nglyph b 50\n"
  stderr = "ligc: other.lgm: these rules set words as the file does, but would compile to different bytes\n"
  with_font("press", press, () => {
    write_file("other.lgm", layout.file())
    expect run_command("decompile other.lgm") == CommandResult { exit_code: 1, stdout, stderr }

    write_file("again.lig", stdout)
    expect run_command("compile again.lig -o again.lgm").exit_code == 0
    expect run_command("decompile again.lgm") == CommandResult { stdout }
    sample = run_command("set other.lgm ab")
    expect sample.stdout.starts_with("ab: a b = 150\n")
      and sample == run_command("set again.lgm ab")
  })
}
