// Writes and reads the binary metrics file. FORMAT.md gives its layout.
import crc
import cursor { Cursor }
import leb128
import ./font { Font, Gap }
import ./names { Name }
import ./pairs { Instruction, PairTable }
import ./replacements { Endless, Keep, Replacement }
import ./widths { Width, WidthTable }

const magic = "LIGM"
const version: u8 = 1
const header_size = 5
const checksum_size = 4

pub table BadFile | message: Str {
  not_metrics     | "this isn't a metrics file"
  unknown_version | "this file is in an unknown version of the format"
  damaged         | "this file is damaged: its checksum doesn't match"
  malformed       | "this file's tables are malformed"
  endless         | "this file has replacements that loop or run away"
}

pub fn encode(face: Font) -> List<u8> {
  var out = copy magic.bytes
  out.push(version)
  put_number(edit out, face.names.size)
  for name in face.names { cursor.put_length_prefixed(edit out, "{name}") }

  put_number(edit out, face.widths.capacity)
  put_number(edit out, face.widths.entries.size)
  for width in face.widths.entries { put_number(edit out, width) }
  out.extend(face.widths.entry_of)

  put_pairs(edit out, face.replacements.by_pair, made => u64(made.glyph * 4 + Int(made.keep)))
  put_pairs(edit out, face.kerns, gap => leb128.zigzag(gap))
  out.put_be32(crc.crc32(0, out))
  out
}

fn put_pairs<A: Plain>(edit out: List<u8>, by_pair: PairTable<A>, code_of: fn(A) -> u64) {
  put_number(edit out, by_pair.lists.size)
  for list in by_pair.lists {
    put_number(edit out, list.size)
    for instruction in list {
      put_number(edit out, instruction.right)
      leb128.put(edit out, code_of(instruction.action))
    }
  }

  for list in by_pair.list_of { put_number(edit out, list) }
}

fn put_number(edit out: List<u8>, number: Size) { leb128.put(edit out, u64(number)) }

// Another program may have written the file, so a good checksum doesn't excuse any other check.
pub fn decode(file: [u8]) -> Font {
  if not file.starts_with(magic) { fail BadFile.not_metrics }
  if file.size < header_size + checksum_size { fail BadFile.damaged }
  if file[magic.size] != version { fail BadFile.unknown_version }
  end = file.size - checksum_size
  if file.be32(end) != crc.crc32(0, file[..end]) { fail BadFile.damaged }

  read_font(file[header_size..end]) catch cursor.Error(_) { fail BadFile.malformed }
}

fn read_font(body: [u8]) -> Font {
  var input = cursor.new(body)
  glyph_names = read_names(edit input)
  glyph_count = glyph_names.size
  fitted = read_widths(edit input, glyph_count)
  by_pair = read_pairs(edit input, glyph_count, code => replacement_of(code, glyph_count))
  kerns = read_pairs(edit input, glyph_count, code => Gap.of(leb128.from_zigzag(code)))
  if not input.is_at_end() { fail BadFile.malformed }

  checked = replacements.check(by_pair) catch Endless(_) { fail BadFile.endless }
  Font { names: glyph_names, widths: fitted, replacements: checked, kerns }
}

fn read_names(edit input: Cursor) -> List<Name> {
  var found = Set<Name>()
  for _ in 0..input.varint_size() {
    spelling = input.length_prefixed().utf8() else fail BadFile.malformed
    name = names.parse(spelling) else fail BadFile.malformed
    if found.has(name) { fail BadFile.malformed }
    found.add(name)
  }

  found.keys()
}

fn read_widths(edit input: Cursor, glyph_count: Size) -> WidthTable {
  capacity = read_number(edit input, 1, widths.max_capacity)
  var entries = List<Width>()
  for _ in 0..read_number(edit input, 0, capacity) {
    entries.push(read_number(edit input, 0, widths.max_width))
  }

  entry_of = input.bytes(glyph_count)
  if entry_of.any(entry => entry >= entries.size) { fail BadFile.malformed }
  WidthTable { capacity, entries, entry_of }
}

fn read_pairs<A: Plain>(
  edit input: Cursor,
  glyph_count: Size,
  action_of: fn(u64) -> A?,
) -> PairTable<A> {
  var lists = List<List<Instruction<A>>>()
  for _ in 0..input.varint_size() {
    invariant every list in lists { pairs.is_ascending(list) }

    var list = List<Instruction<A>>(), lowest = 0
    for _ in 0..input.varint_size() {
      invariant pairs.is_ascending(list) and every earlier in list { earlier.right < lowest }

      right = read_number(edit input, lowest, glyph_count - 1)
      action = action_of(input.varint()) else fail BadFile.malformed
      list.push(Instruction { right, action })
      lowest = right + 1
    }

    lists.push(list)
  }

  var list_of = List<Size>()
  for _ in 0..glyph_count { list_of.push(read_number(edit input, 0, lists.size - 1)) }
  PairTable.new(lists, list_of)
}

fn replacement_of(code: u64, glyph_count: Size) -> Replacement? {
  glyph = Int(code / 4)
  if glyph >= glyph_count { return none }
  Replacement { glyph, keep: Keep.all[Int(code % 4)] }
}

fn read_number(edit input: Cursor, low: Int, high: Int) -> Size {
  number = input.varint_size()
  if not low <= number <= high { fail BadFile.malformed }
  number
}
