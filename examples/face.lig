// A face for the words of house.brk.

glyph A 722
glyph N 722
glyph P 556
glyph a 444
glyph c 444
glyph e 444
glyph f 333
glyph g 500
glyph h 500
glyph i 278
glyph l 278
glyph o 500
glyph s 389
glyph t 278
glyph u 500
glyph - 333
glyph . 250
glyph ö 500
glyph ff 605
glyph fi 556
glyph fl 556
glyph ffi 828
glyph ffl 833
replace f and f with ff
replace f and i with fi
replace f and l with fl
replace ff and i with ffi
replace ff and l with ffl
kern f ff and f l fl by 25
