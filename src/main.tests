// How tests run the real main on a simulated machine, and the refusals of every command. The other
// tests of the whole program are in commands/.
import server/scenarios { CommandResult, read_file, read_file_bytes, run_command, write_file }
import ./test_fonts { press }

// Runs `scene` on a machine that has the command, and no files.
pub fn with_ligc(scene: fn()) { scenarios.run(main, autostart: false, scene) }

// Runs `scene` on a machine where `rules` are in NAME.lig, and have been compiled into NAME.lgm.
pub fn with_font(name: Str, rules: Str, scene: fn()) {
  scenarios.run(main, autostart: false, files: [("{name}.lig", rules)], () => {
    expect run_command("compile {name}.lig -o {name}.lgm").exit_code == 0
    scene()
  })
}

table Refusal | arguments: Str                     | exit_code: u8 | message: Str {
  no_letter   | "set press.lgm fit fix"            | 1             | `fix: the font has no letter "x"`
  bad_escape  | `set press.lgm 'f\i'`              | 1             | `f\i: a \ has to be followed by | or \`
  bad_rule    | "compile bad.lig -o press.lgm"     | 1             | "bad.lig:2: expected: width-table ENTRIES"
  bad_list    | "set press.lgm a --breaks bad.lig" | 1             | `bad.lig:1: expected break or join, but found "glyph"`
  not_metrics | "decompile press.lig"              | 1             | "press.lig: this isn't a metrics file"
  torn        | "decompile torn.lgm"               | 1             | "torn.lgm: this file is damaged: its checksum doesn't match"
  no_rules    | "compile gone -o press.lgm"        | 2             | "gone: no such file or folder"
  no_metrics  | "set gone a"                       | 2             | "gone: no such file or folder"
  no_list     | "set press.lgm a --breaks gone"    | 2             | "gone: no such file or folder"
  no_text     | "survey press.lgm gone"            | 2             | "gone: no such file or folder"
  same_file   | "compile press.lig -o ./press.lig" | 2             | "./press.lig: the metrics file would overwrite the rules"
}

test "each refusal has its message and exit code" with scenarios {
  with_font("press", press, () => {
    write_file("bad.lig", "glyph a 1\nwidth-table")
    write_file("torn.lgm", "LIGM\u{1}not the tables")
    before = read_file_bytes("press.lgm")
    for refusal in Refusal.all {
      expect run_command(refusal.arguments)
        == CommandResult { exit_code: refusal.exit_code, stderr: "ligc: {refusal.message}\n" }
    }

    expect read_file("press.lig") == press and read_file_bytes("press.lgm") == before
    expect ["", "set press.lgm", "compile press.lig"].all(line => run_command(line).exit_code == 2)
  })
}
