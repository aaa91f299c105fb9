// Compares `set --breaks` and `survey` with list_model.tests, on drawn lists, words and
// manuscripts.
import shlex
import server/scenarios { CommandResult, run_command, write_file }
import ../main { with_font }
import ./list_model { Statement, Statements, Typing }

type Typings = List<Typing> where it.size <= 4

// Each test runs with no shape named, and with both of the font's.
const namings: List<Text> = ["", "--across variant --across joined"]

fn list_text(list: [Statement]) -> Text { list.map(statement => statement.text()).join("") }

test "a drawn list gives what typing the model's breaks would" (
  list: Statements,
  drawn: Typings,
  last: Typing,
) with scenarios {
  set_time_limit(120s)

  // Each pattern is set too, so that none depends on a lucky word.
  words = (drawn + list.map(statement => statement.letters()) + [last]).map(
    word => word.map(key => if key is :lacking { :accented } else { key })
  )
  typed = words.map(word => list_model.typed(word))
  marked = words.map(word => list_model.shown(list, word))
  with_font("small", list_model.rules, () => {
    write_file("drawn.brk", list_text(list))
    for across in namings {
      by_hand = run_command("set small.lgm {across} -- {shlex.join(marked)}")
      expect by_hand.exit_code == 0
      expect run_command("set small.lgm {across} --breaks drawn.brk -- {shlex.join(typed)}")
        == by_hand
    }
  })
}

test "a drawn manuscript gives the model's survey, with the lines that set prints" (
  list: Statements,
  drawn: Typings,
) with scenarios {
  set_time_limit(120s)
  text = (drawn + list.map(statement => statement.letters())).flat_map(run => run + [:hyphen])
  with_font("small", list_model.rules, () => {
    write_file("drawn.brk", list_text(list))
    write_file("drawn.txt", list_model.typed(text))
    for across in namings {
      options = "--breaks drawn.brk {across}"
      stdout = list_model.surveyed(list, text, word => {
        "{run_command("set small.lgm {options} '{word}'").stdout.lines()[0]}"
      })

      expect run_command("survey small.lgm drawn.txt {options}") == CommandResult { stdout }
    }
  })
}

// The files differ in ways that would spoil a list that was made by joining their bytes.
data ListFile { list: Statements, has_byte_order_mark: Bool, has_last_line_end: Bool }
type ListFiles = List<ListFile> where it.size <= 4

test "drawn lists act as one list of all their patterns, in any order" (
  files: ListFiles,
  drawn: Typings,
  last: Typing,
) with scenarios {
  set_time_limit(120s)
  statements = files.flat_map(file => file.list)
  words = (drawn + statements.map(statement => statement.letters()) + [last]).map(
    word => list_model.typed(word.map(key => if key is :lacking { :accented } else { key }))
  )
  with_font("small", list_model.rules, () => {
    write_file("drawn.brk", list_text(statements))
    var options = List<Text>()
    for at, file in files {
      lines = list_text(file.list)
      mark = if file.has_byte_order_mark { "\u{feff}" } else { "" }
      write_file(
        "{at}.brk",
        "{mark}{if file.has_last_line_end { lines } else { lines.trim_end() }}",
      )
      options.push("--breaks {at}.brk")
    }

    write_file("drawn.txt", words.join(" "))
    for (command, operands) in [("set", shlex.join(words)), ("survey", "drawn.txt")] {
      as_one = run_command("{command} small.lgm --breaks drawn.brk -- {operands}")
      expect as_one.exit_code == 0
      for order in [options, options.reversed(), options + options] {
        expect run_command("{command} small.lgm {order.join(" ")} -- {operands}") == as_one
      }
    }
  })
}
