glyph f 333
glyph i 278
glyph gap 20
replace f and i with gap keeping both
replace f and gap with f
