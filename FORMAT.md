# The metrics file

A *number* is an unsigned LEB128 varint. Glyphs, width entries and lists are counted from 0.

| Part | Contents |
|-|-|
| Header | The bytes `LIGM`, and a version byte, which is 1 |
| Glyphs | Their number. Then each one's name, spelled as in a source: a number of bytes, and that much UTF-8. No name appears twice |
| Widths | The table's capacity (a number from 1 to 256), the number of entries in use, and a number below 2^31 for each. Then a byte for each glyph, which picks its entry |
| Replacements | Instruction lists. An action is 4 times the new glyph, plus 1 to keep the left letter and 2 to keep the right |
| Kerns | Instruction lists. An action is a 32-bit gap in zigzag form, which counts 0, -1, 1, -2 and so on |
| Checksum | The CRC-32 of all that comes before it, in 4 bytes, highest first |

*Instruction lists* are the number of lists, the lists, and then a number for each glyph, which picks
the list to use when that glyph is on the left of a pair. Glyphs with the same instructions pick the
same list, and those with none pick an empty one. Replacements and kerns are listed apart, so that A
can share its kerns with Á even if only A has a ligature.

A *list* is the number of its instructions, and then two numbers for each: the glyph on the right of
the pair, and the action. The glyphs are in strictly ascending order.

A file comes back from being decompiled and compiled just if it's laid out as `compile` does it.
Each number is then as short as it can be, and only a letter that can't be seen is spelled by its
code. The width entries are in strictly ascending order, and all are used. The lists all differ, are
all used, and are in the order that glyphs first pick them. Other layouts are read too.
