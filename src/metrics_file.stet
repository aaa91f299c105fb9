// Writes and reads the binary metrics file. FORMAT.md gives its layout.
//
// Each part of the file has a spec function that gives its bytes. Its writer claims to append
// those, and its reader claims that if they come next, it returns the same value and moves past
// them.
import crc
import cursor { Cursor }
import leb128
import ./font { Font, Gap }
import ./loops
import ./names { Name }
import ./pairs { Instruction, PairTable }
import ./replacements { Endless, Keep, Replacement }
import ./widths { Width, WidthTable }

const magic = "LIGM"
const version: u8 = 1
const header_size = 5
const checksum_size = 4

pub type BadFile = not_metrics | unknown_version | damaged | malformed | endless(explanation: Text)

pub BadFile is Shown {
  fn text(self) -> Text {
    match self {
      :not_metrics => "this isn't a metrics file"
      :unknown_version => "this file is in an unknown version of the format"
      :damaged => "this file is damaged: its checksum doesn't match"
      :malformed => "this file's tables are malformed"
      :endless(explanation) => explanation
    }
  }
}

pub fn encode(face: Font) -> List<u8> {
  claim is_file_of(result, face)

  var out = copy magic.bytes
  out.push(version)
  put_names(edit out, face.names)
  put_widths(edit out, face.widths)
  put_pairs(edit out, face.replacements.by_pair)
  put_pairs(edit out, face.kerns)
  out.put_be32(crc.crc32(0, out))
  out
}

// Another program may have written the file, so a good checksum doesn't excuse any other check.
pub fn decode(file: [u8]) -> Font {
  // A font's file is accepted, and gives back every name, width, replacement and kern.
  claim every face: Font {
    if is_whole(face) and is_file_of(file, face) { succeeds and is_same(result, face) }
  }

  claim if succeeds { has_good_checksum(file) }

  if not file.starts_with(magic) { fail BadFile.not_metrics }
  if file.size < header_size + checksum_size { fail BadFile.damaged }
  if file[magic.size] != version { fail BadFile.unknown_version }
  end = file.size - checksum_size
  if file.be32(end) != crc.crc32(0, file[..end]) { fail BadFile.damaged }

  read_font(file[header_size..end]) catch cursor.Error(_) { fail BadFile.malformed }
}

pub spec fn is_file_of(file: [u8], face: Font) -> Bool {
  has_good_checksum(file) and file[..file.size - 4] == magic.bytes + [version] + font_bytes(face)
}

spec fn has_good_checksum(file: [u8]) -> Bool {
  file.size >= 4 and big_endian(file[file.size - 4..]) == crc.crc32_of(0, file[..file.size - 4])
}

spec fn is_same(a: Font, b: Font) -> Bool {
  a.names == b.names
    and a.widths == b.widths
    and a.replacements.by_pair == b.replacements.by_pair
    and a.kerns == b.kerns
}

// Whether the names can be read, and the tables are about just the glyphs that have names.
pub spec fn is_whole(face: Font) -> Bool {
  are_readable(face.names)
    and face.widths.entry_of.size == face.names.size
    and table_fits(face.replacements.by_pair, face.names.size)
    and table_fits(face.kerns, face.names.size)
}

spec fn font_bytes(face: Font) -> List<u8> {
  names_bytes(face.names)
    + widths_bytes(face.widths)
    + pairs_bytes(face.replacements.by_pair)
    + pairs_bytes(face.kerns)
}

fn read_font(body: [u8]) -> Font {
  claim every face: Font {
    if is_whole(face) and body == font_bytes(face) { succeeds and is_same(result, face) }
  }

  var input = cursor.new(body)
  glyph_names = read_names(edit input)
  glyph_count = glyph_names.size
  fitted = read_widths(edit input, glyph_count)
  by_pair = read_pairs<Replacement>(edit input, glyph_count)
  kerns = read_pairs<Gap>(edit input, glyph_count)
  if not input.is_at_end() { fail BadFile.malformed }

  checked = replacements.check(by_pair) catch Endless(endless) {
    fail BadFile.endless(loops.describe(endless, glyph_names, by_pair, _ => ""))
  }

  Font { names: glyph_names, widths: fitted, replacements: checked, kerns }
}

// ## Names

spec fn are_readable(glyph_names: [Name]) -> Bool {
  every at, name in glyph_names { names.reads_back(name) and not glyph_names[..at].has(name) }
}

spec fn name_bytes(name: Name) -> List<u8> { leb128.encoding("{name}".size) + "{name}".bytes }

spec fn names_bytes(glyph_names: [Name]) -> List<u8> {
  leb128.encoding(glyph_names.size) + glyph_names.flat_map(name_bytes)
}

fn put_names(edit out: List<u8>, glyph_names: [Name]) {
  claim out == old out + names_bytes(glyph_names)

  put_number(edit out, glyph_names.size)
  for at, name in glyph_names {
    invariant out
      == old out + leb128.encoding(glyph_names.size) + glyph_names[..at].flat_map(name_bytes)

    cursor.put_length_prefixed(edit out, "{name}")
  }
}

fn read_names(edit input: Cursor) -> List<Name> {
  claim every saved: List<Name> {
    if are_readable(saved) and (old input.rest).starts_with(names_bytes(saved)) {
      succeeds and result == saved and old input.rest == names_bytes(saved) + input.rest
    }
  }

  count = input.varint_size()
  var found = Set<Name>()
  for at in 0..count {
    invariant every saved: List<Name> {
      if are_readable(saved) and (old input.rest).starts_with(names_bytes(saved)) {
        count == saved.size
          and found.keys() == saved[..at]
          and old input.rest
            == leb128.encoding(count) + saved[..at].flat_map(name_bytes) + input.rest
      }
    }

    prove every saved: List<Name> {
      if are_readable(saved) and (old input.rest).starts_with(names_bytes(saved)) {
        input.rest.starts_with(name_bytes(saved[at]))
          and names.reads_back(saved[at])
          and not found.has(saved[at])
      }
    }

    name = read_name(edit input)
    prove found.has(name) == found.keys().has(name)
    if found.has(name) { fail BadFile.malformed }
    found.add(name)
  }

  found.keys()
}

fn read_name(edit input: Cursor) -> Name {
  claim every name: Name {
    if names.reads_back(name) and (old input.rest).starts_with(name_bytes(name)) {
      succeeds and result == name and old input.rest == name_bytes(name) + input.rest
    }
  }

  spelling = input.length_prefixed().utf8() else fail BadFile.malformed
  names.parse(spelling) else fail BadFile.malformed
}

// ## Widths

spec fn widths_bytes(fitted: WidthTable) -> List<u8> {
  leb128.encoding(fitted.capacity)
    + leb128.encoding(fitted.entries.size)
    + numbers_bytes(fitted.entries)
    + fitted.entry_of
}

fn put_widths(edit out: List<u8>, fitted: WidthTable) {
  claim out == old out + widths_bytes(fitted)

  put_number(edit out, fitted.capacity)
  put_number(edit out, fitted.entries.size)
  put_numbers(edit out, fitted.entries.map(width => Size(width)))
  out.extend(fitted.entry_of)
}

fn read_widths(edit input: Cursor, glyph_count: Size) -> WidthTable {
  claim every saved: WidthTable {
    if saved.entry_of.size == glyph_count and (old input.rest).starts_with(widths_bytes(saved)) {
      succeeds and result == saved and old input.rest == widths_bytes(saved) + input.rest
    }
  }

  capacity = read_number(edit input, 1, widths.max_capacity)
  count = read_number(edit input, 0, capacity)
  entries = read_numbers(edit input, count, widths.max_width).map(width => Width(width))
  entry_of = input.bytes(glyph_count)
  if entry_of.any(entry => entry >= entries.size) { fail BadFile.malformed }
  WidthTable { capacity, entries, entry_of }
}

// ## Instruction lists

// What an instruction does, as a number in the file.
trait Action {
  code(self) -> u64
  from_code(code: u64, glyph_count: Size) -> Self?
}

Replacement is Action {
  fn code(self) -> u64 { u64(@glyph * 4 + Int(@keep)) }

  fn from_code(code: u64, glyph_count: Size) -> Replacement? {
    glyph = Int(code / 4)
    if glyph >= glyph_count { return none }
    Replacement { glyph, keep: Keep.all[Int(code % 4)] }
  }
}

Gap is Action {
  fn code(self) -> u64 { leb128.zigzag(self) }
  fn from_code(code: u64, _glyph_count: Size) -> Gap? { Gap.of(leb128.from_zigzag(code)) }
}

spec fn table_fits<A: Action + Key + Plain>(by_pair: PairTable<A>, glyph_count: Size) -> Bool {
  by_pair.list_of.size == glyph_count
    and every list in by_pair.lists { list_fits(list, glyph_count) }
}

spec fn list_fits<A: Action + Key + Plain>(list: [Instruction<A>], glyph_count: Size) -> Bool {
  pairs.is_ascending(list)
    and every instruction in list { instruction_fits(instruction, glyph_count) }
}

spec fn instruction_fits<A: Action + Key + Plain>(
  instruction: Instruction<A>,
  glyph_count: Size,
) -> Bool {
  instruction.right < glyph_count
    and A.from_code(instruction.action.code(), glyph_count) == instruction.action
}

spec fn instruction_bytes<A: Action + Plain>(instruction: Instruction<A>) -> List<u8> {
  leb128.encoding(instruction.right) + leb128.encoding(Int(instruction.action.code()))
}

spec fn list_bytes<A: Action + Plain>(list: [Instruction<A>]) -> List<u8> {
  leb128.encoding(list.size) + list.flat_map(instruction => instruction_bytes(instruction))
}

spec fn lists_bytes<A: Action + Plain>(lists: [List<Instruction<A>>]) -> List<u8> {
  lists.flat_map(list => list_bytes(list))
}

spec fn pairs_bytes<A: Action + Plain>(by_pair: PairTable<A>) -> List<u8> {
  leb128.encoding(by_pair.lists.size) + lists_bytes(by_pair.lists) + numbers_bytes(by_pair.list_of)
}

fn put_pairs<A: Action + Plain>(edit out: List<u8>, by_pair: PairTable<A>) {
  claim out == old out + pairs_bytes(by_pair)

  put_number(edit out, by_pair.lists.size)
  for at, list in by_pair.lists {
    invariant out
      == old out + leb128.encoding(by_pair.lists.size) + lists_bytes(by_pair.lists[..at])

    put_list(edit out, list)
  }

  put_numbers(edit out, by_pair.list_of)
}

fn put_list<A: Action + Plain>(edit out: List<u8>, list: [Instruction<A>]) {
  claim out == old out + list_bytes(list)

  put_number(edit out, list.size)
  for at, instruction in list {
    invariant out
      == old out + leb128.encoding(list.size) + list[..at].flat_map(one => instruction_bytes(one))

    put_number(edit out, instruction.right)
    leb128.put(edit out, instruction.action.code())
  }
}

fn read_pairs<A: Action + Key + Plain>(edit input: Cursor, glyph_count: Size) -> PairTable<A> {
  claim every saved: PairTable<A> {
    if table_fits(saved, glyph_count) and (old input.rest).starts_with(pairs_bytes(saved)) {
      succeeds and result == saved and old input.rest == pairs_bytes(saved) + input.rest
    }
  }

  count = input.varint_size()
  var lists = List<List<Instruction<A>>>()
  for at in 0..count {
    invariant every list in lists { pairs.is_ascending(list) }
    invariant every saved: PairTable<A> {
      if table_fits(saved, glyph_count) and (old input.rest).starts_with(pairs_bytes(saved)) {
        count == saved.lists.size
          and lists == saved.lists[..at]
          and old input.rest == leb128.encoding(count) + lists_bytes(saved.lists[..at]) + input.rest
      }
    }

    lists.push(read_list<A>(edit input, glyph_count))
  }

  list_of = read_numbers(edit input, glyph_count, lists.size - 1)
  PairTable.new(lists, list_of)
}

fn read_list<A: Action + Key + Plain>(
  edit input: Cursor,
  glyph_count: Size,
) -> List<Instruction<A>> {
  claim if succeeds { pairs.is_ascending(result) }
  claim every saved: List<Instruction<A>> {
    if list_fits(saved, glyph_count) and (old input.rest).starts_with(list_bytes(saved)) {
      succeeds and result == saved and old input.rest == list_bytes(saved) + input.rest
    }
  }

  count = input.varint_size()
  var list = List<Instruction<A>>(), lowest = 0
  for at in 0..count {
    invariant pairs.is_ascending(list) and every earlier in list { earlier.right < lowest }
    invariant list.size == at and lowest == if at == 0 { 0 } else { list[at - 1].right + 1 }
    invariant every saved: List<Instruction<A>> {
      if list_fits(saved, glyph_count) and (old input.rest).starts_with(list_bytes(saved)) {
        count == saved.size
          and list == saved[..at]
          and old input.rest
            == leb128.encoding(count)
              + saved[..at].flat_map(one => instruction_bytes(one))
              + input.rest
      }
    }

    instruction = read_instruction<A>(edit input, lowest, glyph_count)
    list.push(instruction)
    lowest = instruction.right + 1
  }

  list
}

fn read_instruction<A: Action + Key + Plain>(
  edit input: Cursor,
  lowest: Int,
  glyph_count: Size,
) -> Instruction<A> {
  claim if succeeds { lowest <= result.right }
  claim every saved: Instruction<A> {
    if lowest <= saved.right
        and instruction_fits(saved, glyph_count)
        and (old input.rest).starts_with(instruction_bytes(saved)) {
      succeeds and result == saved and old input.rest == instruction_bytes(saved) + input.rest
    }
  }

  right = read_number(edit input, lowest, glyph_count - 1)
  action = A.from_code(input.varint(), glyph_count) else fail BadFile.malformed
  Instruction { right, action }
}

// ## Numbers

spec fn numbers_bytes(numbers: [Size]) -> List<u8> {
  numbers.flat_map(number => leb128.encoding(number))
}

fn put_numbers(edit out: List<u8>, numbers: [Size]) {
  claim out == old out + numbers_bytes(numbers)

  for number in numbers { put_number(edit out, number) }
}

fn put_number(edit out: List<u8>, number: Size) { leb128.put(edit out, u64(number)) }

fn read_numbers(edit input: Cursor, count: Size, high: Int) -> List<Size> {
  claim every saved: List<Size> {
    if saved.size == count
        and saved.all(number => number <= high)
        and (old input.rest).starts_with(numbers_bytes(saved)) {
      succeeds and result == saved and old input.rest == numbers_bytes(saved) + input.rest
    }
  }

  var numbers = List<Size>()
  for at in 0..count {
    invariant every saved: List<Size> {
      if saved.size == count
          and saved.all(number => number <= high)
          and (old input.rest).starts_with(numbers_bytes(saved)) {
        numbers == saved[..at] and old input.rest == numbers_bytes(saved[..at]) + input.rest
      }
    }

    numbers.push(read_number(edit input, 0, high))
  }

  numbers
}

fn read_number(edit input: Cursor, low: Int, high: Int) -> Size {
  claim every saved: Size {
    if low <= saved <= high and (old input.rest).starts_with(leb128.encoding(saved)) {
      succeeds and result == saved and old input.rest == leb128.encoding(saved) + input.rest
    }
  }

  number = input.varint_size()
  if not low <= number <= high { fail BadFile.malformed }
  number
}
