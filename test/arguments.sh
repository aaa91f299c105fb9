#!/bin/sh
# Runs the built program, $PROGRAM, on words whose bytes the runtime escapes.
set -eu

printf 'glyph U+00E9 444\nglyph U+10FEE9 7\n' > font.lig
"$PROGRAM" compile font.lig -o font.lgm > report

# An é in Latin-1 is refused, and isn't taken for the private-use letter that it's escaped as.
code=0
"$PROGRAM" set font.lgm "$(printf '\351')" > sample 2> errors || code=$?
test "$code" -eq 1
grep -q "this word isn't UTF-8 text" errors

# That letter itself can be set.
"$PROGRAM" set font.lgm "$(printf '\364\217\273\251')" > sample
grep -q ': U+10FEE9 = 7$' sample

# The same goes for a name after --across.
code=0
"$PROGRAM" set font.lgm --across "$(printf '\351')" '' > sample 2> errors || code=$?
test "$code" -eq 1
grep -q "the font has no glyph" errors
"$PROGRAM" set font.lgm --across "$(printf '\364\217\273\251')" '' > sample
