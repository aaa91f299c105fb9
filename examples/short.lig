glyph A 722
glyph Q 722
glyph a 444
glyph e 444
glyph f 333
glyph g 500
glyph h 500
glyph i 278
glyph j 278
glyph l 278
glyph o 500
glyph s 389
glyph t 278
glyph u 500
glyph ſ 300
glyph ff 605
glyph fi 556
glyph fl 556
glyph f.short 305
glyph ff.short 577
glyph h.plain 490
glyph u.low 510
glyph i.low 270
replace f and f with ff
replace f and i with fi
replace f and l with fl
replace f and h j with f.short keeping right
replace ff and h with ff.short keeping right
replace f.short and h with h.plain keeping left
replace Q and u with u.low keeping left
replace u.low and i with i.low keeping left
replace s and f with ſ keeping right
kern f and h l by 25
kern f.short and h by 10
kern u and f.short by -5
