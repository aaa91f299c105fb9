// Metrics files that tests lay out by hand, from FORMAT.md. They have to stay independent of
// `encode`, so this imports none of the program.
import crc

// A file's parts. By default it has the glyphs f and ff, one replacement and a shared list of
// kerns.
pub data Layout {
  header: List<u8> = ['L', 'I', 'G', 'M', 1],
  glyphs: List<u8> = [2, 1, 'f', 2, 'f', 'f'],
  widths: List<u8> = [4, 2, 100, 0xac, 2, 0, 1],
  replacements: List<u8> = [2, 1, 0, 6, 0, 0, 1],
  kerns: List<u8> = [1, 2, 0, 5, 1, 5, 0, 0],
}

pub fn Layout.contents(self) -> List<u8> { @header + @glyphs + @widths + @replacements + @kerns }
pub fn Layout.file(self) -> List<u8> { with_checksum(@contents()) }

pub fn with_checksum(take contents: List<u8>) -> List<u8> {
  contents.put_be32(crc.crc32(0, contents))
  contents
}
