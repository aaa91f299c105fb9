import codec
import leb128
import ./hand_made { Layout, with_checksum }
import ./pairs { Glyph, Pair }
import ./replacements { Keep }
import ./setting
import ./spelling { Parts }
import ./test_fonts { file_of }
import ./widths { Width }

test "shared lists come out as groups, and shared widths as they were stored" {
  text = """
    glyph A 720  // Comments are lost.
    glyph Á 724
    glyph U+0020 250
    width-table 2
    kern A and A by -5
    kern Á and Á A by -5
    kern A and Á by -5
    replace A and U+0020 with Á keeping left
    """
  expected = """
    width-table 2

    glyph A 722
    glyph Á 722
    glyph U+0020 250

    replace A and U+0020 with Á keeping left

    kern A Á and A Á by -5

    """
  expect decompile(metrics_file.decode(file_of(text))) == expected
}

// These are the names that could most easily be taken for something else.
table Awkward | spelling: Str {
  slash       | "/"
  newline     | "U+000A"
  keeping     | "keeping"
  side        | "left"
  number      | "-5"
}

type Line = replace(Awkward, Awkward, Awkward, Keep) | kern(Awkward, Awkward, i32)
type FewEntries = Int where 1 <= it <= 6

test "a decompiled file compiles to the same bytes" (
  entries: FewEntries,
  wanted: [Width; 5],
  lines: List<Line>,
) {
  var text = "width-table {entries}\n"
  for at, name in Awkward.all { text.add("glyph {name.spelling} {wanted[at]}\n") }
  for line in lines {
    rule = match line {
      :replace(left, right, new, keep) =>
        "replace {left.spelling} and {right.spelling} with {new.spelling} keeping {keep.name}\n"
      :kern(left, right, gap) => "kern {left.spelling} and {right.spelling} by {gap}\n"
    }

    _ = file_of(text + rule) catch mistake {
      expect mistake.message.contains("already has") or mistake.message.contains("forever")
      continue
    }

    text.add(rule)
  }

  file = file_of(text)
  expect file_of(decompile(metrics_file.decode(file))) == file
  expect comes_back(file, metrics_file.decode(file))
}

test "an empty font comes back too" {
  expect decompile(metrics_file.decode(file_of(""))) == "width-table 256\n"
}

test "an older file comes back, though it has merged widths and a spare entry" {
  hex = "4c49474d0107016101620163016401650166016704039601de02a6040000"
    + "01010202020100000000000000000100000000000000003efd21ba"
  file = codec.from_hex(hex) else panic("this isn't hex")
  face = metrics_file.decode(file)
  expect face.widths.capacity == 4 and face.widths.entries == [150, 350, 550]
  expect comes_back(file, face) and file_of(decompile(face)) == file
}

// ## Files that another program wrote

// Checks that the rules of an accepted file give the same font, and the same bytes just if
// `comes_back` says so.
fn expect_faithful(file: [u8], face: Font) {
  again = file_of(decompile(face))
  expect comes_back(file, face) == (again == file)

  remade = metrics_file.decode(again)
  expect comes_back(again, remade) and remade.names == face.names
  expect remade.widths.capacity == face.widths.capacity
  glyphs = List.filled_by(face.names.size, glyph => Glyph(glyph))
  for left in glyphs {
    for right in glyphs {
      pair = Pair { left, right }
      expect remade.replacements.by_pair.find(pair) == face.replacements.by_pair.find(pair)
      expect remade.kerns.find(pair) == face.kerns.find(pair)

      word: Parts = [[left], [right], [left, right] + glyphs]
      expect setting.set(remade, Set(), word) == setting.set(face, Set(), word)
    }
  }
}

// A file of the letters a and b, as `compile` would write it.
const usual = Layout {
  glyphs: [2, 1, 'a', 1, 'b'],
  widths: [3, 2, 50, 100, 1, 0],
  replacements: [2, 1, 1, 4, 0, 0, 1],
  kerns: [2, 1, 0, 5, 1, 0, 7, 0, 1],
}

test "a file that's laid out another way keeps its font, and isn't said to come back" {
  expect comes_back(usual.file(), metrics_file.decode(usual.file()))

  layout = each(
    Layout { ..usual, widths: [3, 3, 100, 50, 7, 0, 1] },     // out of order, and one unused
    Layout { ..usual, widths: [3, 2, 100, 50, 0, 1] },        // out of order
    Layout { ..usual, widths: [3, 3, 7, 50, 100, 2, 1] },     // unused
    Layout { ..usual, widths: [3, 2, 50, 50, 0, 1] },         // repeated
    Layout { ..usual, widths: [0x83, 0, 2, 50, 100, 1, 0] },  // padded
    Layout { ..usual, glyphs: [2, 1, 'a', 6, 'U', '+', '0', '0', '6', '2'] },
    Layout { ..usual, replacements: [2, 0, 1, 1, 4, 1, 0] },  // out of order
    Layout { ..usual, replacements: [2, 0, 1, 0, 1, 0, 0] },  // unused, and would loop
    Layout { ..usual, kerns: [2, 1, 0, 5, 1, 0, 5, 0, 1] },   // repeated
  )
  file = layout.file()
  face = metrics_file.decode(file)
  expect not comes_back(file, face)
  expect_faithful(file, face)
}

test "with any one byte changed and a new checksum, a file is refused or keeps its font" {
  set_time_limit(120s)
  for at in usual.header.size..usual.contents().size {
    for byte in 0..256 {
      var contents = usual.contents()
      contents[at] = u8(byte)
      file = with_checksum(contents)
      face = metrics_file.decode(file) catch _ { continue }
      expect_faithful(file, face)
    }
  }
}

// A table for three glyphs. Its numbers are taken modulo whatever they pick from.
data DrawnTable<T> { first: T, others: List<T>, picks: [u8; 3] }
type DrawnList<T> = [T?; 3]
type ReplacementCode = Int where 0 <= it < 3 * 4

fn lists_bytes<T: Plain>(drawn: DrawnTable<DrawnList<T>>, code_of: fn(T) -> u64) -> List<u8> {
  var out = List<u8>()
  count = 1 + drawn.others.size
  leb128.put(edit out, u64(count))
  for at in 0..count {
    list = if at == 0 { drawn.first } else { drawn.others[at - 1] }
    out.push(u8(list.count(action => action is not none)))
    for right, action in list {
      some(one) = action else continue
      out.push(u8(right))
      leb128.put(edit out, code_of(one))
    }
  }

  for pick in drawn.picks { leb128.put(edit out, u64(Int(pick) % count)) }
  out
}

// Returns the loop that `compile` shows for these replacements, without its line numbers.
fn loop_in_source(drawn: DrawnTable<DrawnList<ReplacementCode>>) -> Text? {
  spelled: List<Text> = ["a", "/", "aa"]
  var lists = copy drawn.others
  lists.insert(0, drawn.first)
  var text = spelled.map(name => "glyph {name} 1\n").join("")
  for left, pick in drawn.picks {
    for right, action in lists[Int(pick) % lists.size] {
      some(code) = action else continue
      text.add("replace {spelled[left]} and {spelled[right]} with {spelled[code / 4]}")
      text.add(" keeping {Keep.all[code % 4].name}\n")
    }
  }

  _ = file_of(text) catch mistake {
    var shown = copy mistake.message
    for line in 1..=text.count("\n") { shown = shown.replace("line {line}: ", "") }
    return shown
  }

  none
}

test "a file with any tables keeps its font, or has its loop shown" (
  entries: [Width; 4],
  entry_picks: [u8; 3],
  replaced: DrawnTable<DrawnList<ReplacementCode>>,
  kerned: DrawnTable<DrawnList<i32>>,
) {
  var width_bytes: List<u8> = [5, 4]
  for width in entries { leb128.put(edit width_bytes, u64(width)) }
  for pick in entry_picks { width_bytes.push(pick % 4) }
  file = Layout {
    glyphs: [3, 1, 'a', 1, '/', 2, 'a', 'a'],
    widths: width_bytes,
    replacements: lists_bytes(replaced, code => u64(code)),
    kerns: lists_bytes(kerned, gap => leb128.zigzag(gap)),
  }.file()

  face = metrics_file.decode(file) catch bad {
    expect bad is :endless(_) and loop_in_source(replaced) == "{bad}"
    return
  }

  for glyph, pick in entry_picks { expect face.widths.width(glyph) == entries[pick % 4] }
  expect_faithful(file, face)
}
