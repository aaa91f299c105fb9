import ./compiler
import ./metrics_file
import ./replacements { Keep }
import ./source
import ./widths { Width }

fn file_of(text: Str) -> List<u8> {
  metrics_file.encode(compiler.compile(source.parse(text)).font)
}

test "shared lists come out as groups, and shared widths as they were stored" {
  text = """
    glyph A 720  // Comments are lost.
    glyph Á 724
    glyph U+0020 250
    width-table 2
    kern A and A by -5
    kern Á and Á A by -5
    kern A and Á by -5
    replace A and U+0020 with Á keeping left
    """
  expected = """
    width-table 2

    glyph A 722
    glyph Á 722
    glyph U+0020 250

    replace A and U+0020 with Á keeping left

    kern A Á and A Á by -5

    """
  expect decompile(metrics_file.decode(file_of(text))) == expected
}

// These are the names that could most easily be taken for something else.
table Awkward | spelling: Str {
  slash       | "/"
  newline     | "U+000A"
  keeping     | "keeping"
  side        | "left"
  number      | "-5"
}

type Line = replace(Awkward, Awkward, Awkward, Keep) | kern(Awkward, Awkward, i32)
type FewEntries = Int where 1 <= it <= 6

test "a decompiled file compiles to the same bytes" (
  entries: FewEntries,
  wanted: [Width; 5],
  lines: List<Line>,
) {
  var text = "width-table {entries}\n"
  for at, name in Awkward.all { text.add("glyph {name.spelling} {wanted[at]}\n") }
  for line in lines {
    rule = match line {
      :replace(left, right, new, keep) =>
        "replace {left.spelling} and {right.spelling} with {new.spelling} keeping {keep.name}\n"
      :kern(left, right, gap) => "kern {left.spelling} and {right.spelling} by {gap}\n"
    }

    _ = file_of(text + rule) catch mistake {
      expect mistake.message.contains("already has") or mistake.message.contains("forever")
      continue
    }

    text.add(rule)
  }

  file = file_of(text)
  expect file_of(decompile(metrics_file.decode(file))) == file
}

test "an empty font comes back too" {
  expect decompile(metrics_file.decode(file_of(""))) == "width-table 256\n"
}
