// The example sources, and how tests turn a source into a font or a file.
import ./compiler
import ./font { Font }
import ./metrics_file
import ./source

pub const press: Str = embed "../examples/press.lig"
pub const face_rules: Str = embed "../examples/face.lig"
pub const short_rules: Str = embed "../examples/short.lig"

pub fn font_of(rules: Str) -> Font { compiler.compile(source.parse(rules)).font }
pub fn file_of(rules: Str) -> List<u8> { metrics_file.encode(font_of(rules)) }
