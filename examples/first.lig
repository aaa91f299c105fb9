glyph f 333
glyph l 278
glyph y 500
glyph fl 556
replace f and l with fl
kern f and l by 25
