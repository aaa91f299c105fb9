#!/bin/sh
# Runs the built program, $PROGRAM, on fonts far larger than a real one.
set -eu

# Checks that NAME.lgm comes back from being decompiled and compiled.
round_trip() {
  "$PROGRAM" decompile "$1.lgm" > again.lig
  "$PROGRAM" compile again.lig -o again.lgm > report
  cmp "$1.lgm" again.lgm
}

# One pair passes through 100,000 rules. The widths are 0 to 99,999, so one of the 256 entries has
# to serve 391 of them.
awk 'BEGIN {
  print "glyph a 0"
  for (i = 0; i < 100000; i++) print "glyph g" i, i
  print "replace a and a with g0 keeping right"
  for (i = 1; i < 100000; i++) print "replace g" (i - 1), "and a with g" i, "keeping right"
}' > chain.lig
"$PROGRAM" compile chain.lig -o chain.lgm > report
grep -qx 'largest width error: 195 font units' report
"$PROGRAM" set chain.lgm aa 'a|a' > sample
grep -q '^aa: g99999 a = ' sample
grep -qx 'a|a: a a = 390' sample
round_trip chain

# The chain is followed at a break, as far as its shapes are named.
"$PROGRAM" set chain.lgm 'a|a' $(seq -f '--across=g%.0f' 0 19999) > sample
grep -q '^a|a: g19999 a = ' sample

# A loop goes through the whole chain 50,000 times on its way round. Each pair is shown once, without
# making those five billion replacements.
awk 'BEGIN {
  print "glyph b 0\nreplace g99999 and a with b"
  for (i = 0; i < 50000; i++) print "glyph r" i, "0\nglyph s" i, 0
  for (i = 0; i < 50000; i++) {
    print "replace a and r" i, "with a keeping both"
    print "replace b and r" i, "with s" i, "keeping left"
    print "replace b and s" i, "with a keeping right"
    print "replace a and s" i, "with r" (i + 1) % 50000, "keeping left"
  }
}' | cat chain.lig - > round.lig
code=0
"$PROGRAM" compile round.lig -o loop.lgm 2> errors || code=$?
test "$code" -eq 1
test "$(grep -c ', which leads to ' errors)" -eq 200000
test "$(grep -c '^    on the way, line ' errors)" -eq 100001

# One more rule closes the chain into a loop, and each of its steps is shown.
echo 'replace g99999 and a with g0 keeping right' >> chain.lig
code=0
"$PROGRAM" compile chain.lig -o loop.lgm 2> errors || code=$?
test "$code" -eq 1
test "$(grep -c ' becomes ' errors)" -eq 100000
test ! -e loop.lgm

# A million kerns, each on its own line, come down to the 10 lists that differ.
awk 'BEGIN {
  for (i = 0; i < 1000; i++) print "glyph g" i, 500
  for (i = 0; i < 1000; i++) for (j = 0; j < 1000; j++) print "kern g" i, "and g" j, "by", i % 10 - j
}' > kerns.lig
"$PROGRAM" compile kerns.lig -o kerns.lgm > report
grep -qx 'kerns: 1000000 pairs, as 10000 instructions in 10 lists' report
round_trip kerns

# One rule replaces ten billion pairs. They share one list, which is all that has to be checked.
awk 'BEGIN {
  print "glyph a 1\nglyph b 2"
  for (i = 1; i < 100000; i++) print "glyph g" i, 1
  printf "replace a"
  for (i = 1; i < 100000; i++) printf " g%d", i
  printf " and a"
  for (i = 1; i < 100000; i++) printf " g%d", i
  print " with b"
}' > groups.lig
"$PROGRAM" compile groups.lig -o groups.lgm > report
grep -qx 'replacements: 10000000000 pairs, as 100000 instructions in 1 list' report
"$PROGRAM" set groups.lgm aa > sample
grep -qx 'aa: b = 2' sample
round_trip groups
