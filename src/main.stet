// The ligc command. Only this module reads or writes anything.
import cli
import io
import system
import ./breaks { BreakList }
import ./compiler
import ./decompiler
import ./font { Font }
import ./metrics_file
import ./names { Name }
import ./patterns
import ./report
import ./replacements { Across }
import ./samples { Setter }
import ./source
import ./survey
import ./text_file { Mistake }

// Compiles letter widths, ligatures and spacing rules into a binary metrics file.
type Command =
  | compile(rules: cli.File, Output)  // write a metrics file, and report its largest width error
  // print the shapes and widths of words, where | marks a break
  | set(metrics: cli.File, words: Words, Breaking)
  // list the words of a text in which a ligature could form
  | survey(metrics: cli.File, text: cli.File, Breaking)
  | decompile(metrics: cli.File)  // print a metrics file as rules that can be edited

data Output {
  out: cli.File,  // the metrics file to write
}

data Breaking {
  breaks: List<cli.File>,  // a list of patterns that say where to break words; several act as one
  across: List<Text>,      // make this shape at a break too, unless it joins two letters
}

type Words = List<Text> where it.size > 0

Command is cli.Cli
Output is cli.Cli { out as "-o --out" }
Breaking is cli.Cli { breaks as "--breaks LIST", across as "--across SHAPE" }

// Only `compile_file` changes a file, so its claims cover all that's saved.
claim never uses files except [files.read, compile_file]

data Failure { exit_code: u8, message: Text }

// A file or a word was refused, or a file wouldn't come back from its rules.
fn refused(message: Str) -> Failure { Failure { exit_code: 1, message } }

// The command line was wrong, or a file couldn't be read or written.
fn unusable(message: Str) -> Failure { Failure { exit_code: 2, message } }

fn main() -> u8 {
  command = cli.read<Command>("ligc") catch e { return cli.report(e) }
  run(command) catch e {
    failure = match e {
      Failure(own) => own
      io.Error(reason) => unusable(reason.unquoted())
    }

    io.print_error("ligc: {failure.message}")
    return failure.exit_code
  }

  0
}

fn run(command: Command) {
  match command {
    :compile(rules, output) => {
      is_stdout_taken = is_stdout(output.out)
      summary = compile_file(rules, output.out)
      if is_stdout_taken { io.print_error(summary.trim_end()) } else { print(summary) }
    }
    :set(metrics, words, breaking) => print(set_words(load_setter(metrics, breaking), words))
    :survey(metrics, text, breaking) => print(survey_file(load_setter(metrics, breaking), text))
    :decompile(metrics) => decompile_file(metrics)
  }
}

fn print(text: Str) { io.with_stdout(add => add(text)) }

// Whether what's printed would end up in `out`. Nothing ends up in a terminal or in /dev/null.
fn is_stdout(out: cli.File) -> Bool {
  io.stat(out.path()) is some(found)
    and found.kind is not :char_device
    and io.is_same_file(out.path(), "/dev/stdout")
}

fn compile_file(rules: cli.File, out: cli.File) -> Text {
  // Nothing is saved unless the rules compiled, and then only by a save that's all or nothing.
  claim never uses files except [files.read, io.save]
  claim before io.save(_, _, _) { compiler.compile returned _ }

  // Nothing is saved over the rules, by any of their names.
  claim before io.save(saved, _, _) { io.is_same_file(rules.path(), saved) returned false }

  // What's saved meets `decode`'s condition for giving the compiled font back, if names read back.
  claim before io.save(_, file, _) {
    last compiler.compile returned compiled
      and metrics_file.is_file_of(file, compiled.font)
      and if compiled.font.names.all(names.reads_back) { metrics_file.is_whole(compiled.font) }
  }

  if io.is_same_file(rules.path(), out.path()) {
    fail unusable("{out.text()}: the metrics file would overwrite the rules")
  }

  written = source.parse(io.read(rules.path())) catch Mistake(e) { fail located(rules, e) }
  compiled = compiler.compile(written) catch e { fail located(rules, e) }
  file = metrics_file.encode(compiled.font)
  io.save(out.path(), file)
  report.describe(compiled, written.widths, file.size)
}

fn located(file: cli.File, mistake: Mistake) -> Failure {
  refused("{file.text()}:{mistake.line}: {mistake.message}")
}

// The rules are printed even if they wouldn't give the same file, so that any font can be edited.
fn decompile_file(metrics: cli.File) {
  file = io.read(metrics.path())
  face = decode(metrics, file)
  print(decompiler.decompile(face))
  if not decompiler.comes_back(file, face) {
    reason = "these rules set words as the file does, but would compile to different bytes"
    fail refused("{metrics.text()}: {reason}")
  }
}

fn decode(metrics: cli.File, file: [u8]) -> Font {
  metrics_file.decode(file) catch bad { fail refused("{metrics.text()}: {bad}") }
}

// Only the first fault is reported, so this order is a rule: the metrics file, then the names and
// then the lists. The words or the text come after all three.
fn load_setter(metrics: cli.File, breaking: Breaking) -> Setter {
  face = decode(metrics, io.read(metrics.path()))
  across = find_shapes(face, breaking.across)
  list = read_lists(breaking.breaks)
  Setter(face, list, across)
}

fn find_shapes(face: Font, arguments: [Text]) -> Across {
  var across = Across()
  if arguments.is_empty() { return across }
  glyph_of = face.glyphs_by_name()
  for argument in arguments {
    if read_name(argument) is some(name) and glyph_of.get(name) is some(glyph) {
      across.add(glyph)
    } else {
      fail refused("the font has no glyph \"{argument}\"")
    }
  }

  across
}

fn read_name(argument: Str) -> Name? {
  names.parse(try system.raw_name_bytes(argument).into_text())
}

fn read_lists(lists: [cli.File]) -> BreakList {
  BreakList(lists.flat_map(list => {
    patterns.parse(io.read(list.path())) catch Mistake(e) { fail located(list, e) }
  }))
}

fn set_words(setter: Setter, words: [Text]) -> Text {
  described = words.map(argument => {
    word = system.raw_name_bytes(argument).into_text()
      else fail refused("{argument}: this word isn't UTF-8 text")
    sample = setter.sample(word) catch bad { fail refused("{word}: {bad}") }
    samples.describe(setter.face, sample)
  })

  described.join("\n")
}

fn survey_file(setter: Setter, text: cli.File) -> Text {
  counts = survey.count_words(io.read(text.path())) catch Mistake(e) { fail located(text, e) }
  survey.of(setter, counts).describe()
}
