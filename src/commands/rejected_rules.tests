// Worked cases of loops, and of sources with several mistakes.
import server/scenarios { CommandResult, read_file_bytes, run_command, write_file }
import ../hand_made { Layout }
import ../main { with_font }
import ../test_fonts { press }

const loop_rules: Str = embed "../../examples/loop.lig"
const gap_rules: Str = embed "../../examples/gap.lig"

test "a loop is shown, and the old file is kept" with scenarios {
  stderr = """
    ligc: loop.lig:4: "f i" would be replaced forever:
      line 4: "f i" becomes "f.alt i", which leads to "f.alt i"
      line 5: "f.alt i" becomes "f i", which leads to "f i" again

    """
  with_font("press", press, () => {
    write_file("loop.lig", loop_rules)
    before = read_file_bytes("press.lgm")
    expect run_command("compile loop.lig -o press.lgm") == CommandResult { exit_code: 1, stderr }
    expect read_file_bytes("press.lgm") == before
  })
}

// Returns a file of the letters f, g and i, which have these replacements, one width and no kerns.
fn file_with(replacements: List<u8>) -> List<u8> {
  Layout {
    glyphs: [3, 1, 'f', 1, 'g', 1, 'i'],
    widths: [1, 1, 9, 0, 0, 0],
    replacements,
    kerns: [1, 0, 0, 0, 0],
  }.file()
}

test "a loop in a metrics file is shown too" with scenarios {
  // f i becomes g i, and g i becomes f i.
  file = file_with([3, 1, 2, 6, 1, 2, 2, 0, 0, 1, 2])
  stderr = """
    ligc: loop.lgm: "f i" would be replaced forever:
      "f i" becomes "g i", which leads to "g i"
      "g i" becomes "f i", which leads to "f i" again

    """
  with_font("press", press, () => {
    write_file("loop.lgm", file)
    for command in ["set loop.lgm f", "decompile loop.lgm"] {
      expect run_command(command) == CommandResult { exit_code: 1, stderr }
    }
  })
}

test "a loop is shown with the rule that closes it" with scenarios {
  stderr = """
    ligc: gap.lig:4: "f i" would be replaced forever:
      line 4: "f i" becomes "f gap i", which leads to "f i" again
        on the way, line 5: "f gap" becomes "f"

    """
  with_font("press", press, () => {
    write_file("gap.lig", gap_rules)
    expect run_command("compile gap.lig -o gap.lgm") == CommandResult { exit_code: 1, stderr }
  })
}

test "a loop in a metrics file is shown with the rule that closes it" with scenarios {
  // f i becomes f g i, and f g becomes f.
  file = file_with([2, 2, 1, 0, 2, 7, 0, 0, 1, 1])
  stderr = """
    ligc: loop.lgm: "f i" would be replaced forever:
      "f i" becomes "f g i", which leads to "f i" again
        on the way, "f g" becomes "f"

    """
  with_font("press", press, () => {
    write_file("loop.lgm", file)
    for command in ["set loop.lgm f", "survey loop.lgm press.lig", "decompile loop.lgm"] {
      expect run_command(command) == CommandResult { exit_code: 1, stderr }
    }
  })
}

test "the earliest line that has a mistake is reported" with scenarios {
  rules = """
    glyph A 722
    glyph T 611
    glyph o 500
    kern T and o by -80
    kern T and o by -70
    kern A and T by -60
    kern A and T by -50
    """
  stderr = "ligc: twice.lig:5: \"T o\" already has a kern, on line 4\n"
  with_font("press", press, () => {
    for last in ["", "glyph x", "replace A A and T with o"] {
      write_file("twice.lig", "{rules}\n{last}\n")
      expect run_command("compile twice.lig -o twice.lgm") == CommandResult { exit_code: 1, stderr }
    }
  })
}

test "a loop isn't reported while a line has a mistake" with scenarios {
  rules = """
    glyph f 333
    glyph i 278
    replace f and i with f keeping right
    kern f and i by 5
    kern f and i by 6
    """
  stderr = "ligc: both.lig:5: \"f i\" already has a kern, on line 4\n"
  with_font("press", press, () => {
    write_file("both.lig", rules)
    expect run_command("compile both.lig -o both.lgm") == CommandResult { exit_code: 1, stderr }
  })
}
