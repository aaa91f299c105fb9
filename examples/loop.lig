glyph f 333
glyph i 278
glyph f.alt 320
replace f and i with f.alt keeping right
replace f.alt and i with f keeping right
