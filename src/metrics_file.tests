import ./hand_made { Layout, with_checksum }
import ./setting
import ./test_fonts { file_of, press }

test "the format, worked by hand" {
  text = """
    width-table 4
    glyph f 100
    glyph ff 300
    replace f and f with ff keeping right
    kern f ff and ff f by -3
    """
  expect file_of(text) == Layout {}.file()
  expect encode(decode(Layout {}.file())) == Layout {}.file()
}

test "tables that break the format are refused, despite a good checksum" {
  layout = each(
    Layout { glyphs: [2, 1, 'f', 1, 'f'] },
    Layout { glyphs: [2, 1, 'f', 0] },
    Layout { glyphs: [2, 1, 'f', 1, 0xff] },
    Layout { glyphs: [0xff, 0xff, 0xff, 0xff, 0xff, 1] },
    Layout { widths: [1, 2, 100, 101, 0, 1] },
    Layout { widths: [4, 2, 100, 101, 0, 2] },
    Layout { widths: [4, 1, 0x80, 0x80, 0x80, 0x80, 8, 0, 0] },
    Layout { replacements: [1, 1, 0, 8, 0, 0] },
    Layout { replacements: [1, 1, 2, 4, 0, 0] },
    Layout { replacements: [1, 0, 0, 1] },
    Layout { kerns: [1, 2, 1, 5, 0, 5, 0, 0] },
    Layout { kerns: [1, 2, 0, 5, 0, 5, 0, 0] },
    Layout { kerns: [1, 1, 0, 0x80, 0x80, 0x80, 0x80, 16, 0, 0] },
    Layout { kerns: [1, 0, 0] },
    Layout { kerns: [1, 0, 0, 0, 0] },
  )
  expect decode(layout.file()) fails :malformed
}

test "a loop, another version and another kind of file are refused" {
  expect decode(Layout { replacements: [1, 1, 0, 1, 0, 0] }.file()) fails :endless(_)
  expect decode(Layout { header: ['L', 'I', 'G', 'M', 2] }.file()) fails :unknown_version
  expect decode(press) fails :not_metrics
}

test "a file that's cut short or has any bit flipped is refused" {
  file = file_of(press)
  for at in 0..file.size {
    expect decode(file[..at]) fails _
    for bit in 0..8 {
      var damaged = copy file
      damaged[at] ^= u8(1 << bit)
      expect decode(damaged) fails _
    }
  }
}

test "an altered file with a new checksum is refused, or can set every pair" (
  position: u16,
  byte: u8,
) {
  var contents = file_of(press)
  contents.truncate(contents.size - checksum_size)
  contents[Int(position) % contents.size] = byte
  face = decode(with_checksum(contents)) catch _ { return }
  for left in 0..face.names.size {
    for right in 0..face.names.size {
      expect setting.set(face, Set(), [[left, right]]).all(placed => placed.glyph < face.names.size)
    }
  }
}
