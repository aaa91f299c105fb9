// A small roman face, in thousandths of an em.

width-table 16

glyph A 722
glyph Á 722
glyph Ä 722
glyph Q 722
glyph T 611
glyph V 722
glyph W 944
glyph a 444
glyph c 444
glyph e 444
glyph f 333
glyph g 500
glyph h 500
glyph i 278
glyph j 281
glyph l 278
glyph o 500
glyph r 333
glyph s 389
glyph t 278
glyph u 503
glyph . 250

glyph ff 605
glyph fi 556
glyph fl 556
glyph ffi 828
glyph ffl 833
glyph f.short 305
glyph u.low 500
glyph arc 0

replace f and f with ff
replace f and i with fi
replace f and l with fl
replace ff and i with ffi
replace ff and l with ffl
replace f and h j with f.short keeping right  // clear of the next letter's top
replace Q and u with u.low keeping left
replace c s and t with arc keeping both

kern A Á Ä and T V W by -80
kern T V W and A Á Ä by -90
kern T V W and a e o . by -70
kern f and f i l fi fl by 25  // They only meet at a break.
