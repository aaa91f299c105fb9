// These tests run the real main on a simulated machine.
import server/scenarios {
  CommandResult, check_all_or_nothing, check_concurrent, read_file, read_file_bytes, run_command,
  write_file,
}

const press: Str = embed "../examples/press.lig"
const looping = """
  glyph f 333
  glyph i 278
  glyph f.alt 320
  replace f and i with f.alt keeping right
  replace f.alt and i with f keeping right
  """

// Runs `scene` on a machine where press.lig has been compiled into press.lgm.
fn with_press(scene: fn()) {
  scenarios.run(
    main,
    autostart: false,
    files: [("press.lig", press), ("loop.lig", looping), ("tiny.lig", "glyph a 1")],
    () => {
      expect run_command("compile press.lig -o press.lgm").exit_code == 0
      scene()
    },
  )
}

test "compile reports the largest error, and each width that changed" with scenarios {
  stdout = """
    30 glyphs in 283 bytes
    replacements: 10 pairs, as 9 instructions in 4 lists
    kerns: 35 pairs, as 15 instructions in 3 lists
    widths: 17 different, in 16 of 16 table entries
    largest width error: 2 font units
      i  278  ->  279
      j  281  ->  279
      l  278  ->  279
      t  278  ->  279

    """
  with_press(() => {
    expect run_command("compile press.lig -o other.lgm") == CommandResult { stdout }
    expect run_command("compile tiny.lig -o other.lgm").stdout.ends_with("error: 0 font units\n")
  })
}

test "set prints each word's shapes and widths" with scenarios {
  stdout = """
    fl: fl = 556
      shape  width  gap
      fl       556

    f|l: f l = 637
      shape  width  gap
      f        333  +25
      l        279

    """
  with_press(() => {
    expect run_command("set press.lgm fl 'f|l'") == CommandResult { stdout }
  })
}

test "decompile prints rules that compile to the same file" with scenarios {
  with_press(() => {
    write_file("again.lig", run_command("decompile press.lgm").stdout)
    expect run_command("compile again.lig -o again.lgm").exit_code == 0
    expect read_file_bytes("again.lgm") == read_file_bytes("press.lgm")
  })
}

test "a loop is shown, and the old file is kept" with scenarios {
  stderr = """
    ligc: loop.lig:4: "f i" would be replaced forever:
      line 4: "f i" becomes "f.alt i", which leads to "f.alt i"
      line 5: "f.alt i" becomes "f i", which leads to "f i" again

    """
  with_press(() => {
    before = read_file_bytes("press.lgm")
    expect run_command("compile loop.lig -o press.lgm") == CommandResult { exit_code: 1, stderr }
    expect read_file_bytes("press.lgm") == before
  })
}

table Refusal | arguments: Str                     | exit_code: u8 | message: Str {
  no_letter   | "set press.lgm fit fix"            | 1             | `fix: the font has no letter "x"`
  not_metrics | "decompile press.lig"              | 1             | "press.lig: this isn't a metrics file"
  no_rules    | "compile gone -o press.lgm"        | 2             | "gone: no such file or folder"
  no_metrics  | "set gone a"                       | 2             | "gone: no such file or folder"
  same_file   | "compile press.lig -o ./press.lig" | 2             | "./press.lig: the metrics file would overwrite the rules"
}

test "each refusal has its message and exit code" with scenarios {
  with_press(() => {
    for refusal in Refusal.all {
      expect run_command(refusal.arguments)
        == CommandResult { exit_code: refusal.exit_code, stderr: "ligc: {refusal.message}\n" }
    }

    expect read_file("press.lig") == press
    expect ["", "set press.lgm", "compile press.lig"].all(line => run_command(line).exit_code == 2)
  })
}

test "whatever fails, the metrics file is the old one or the new one" with scenarios {
  with_press(() => check_all_or_nothing("compile tiny.lig -o press.lgm", reads: [
    "decompile press.lgm",
  ]))
}

test "a file can be read while it's being compiled" with scenarios {
  with_press(() => check_concurrent("compile tiny.lig -o press.lgm", "decompile press.lgm"))
}
