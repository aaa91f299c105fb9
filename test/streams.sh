#!/bin/sh
# Runs the built program, $PROGRAM, with real pipes and redirections.
set -eu

echo 'glyph a 1' > a.lig
"$PROGRAM" compile a.lig -o a.lgm > a.report

# Checks that the metrics file and the report both arrived whole, and apart.
expect_apart() {
  cmp a.lgm sent.lgm
  cmp a.report report
}

# That's so whichever stream the file is sent to, by whatever name, and wherever that stream leads.
for out in /dev/stdout /dev/./stdout /dev/fd/1 /dev/fd/3; do
  "$PROGRAM" compile a.lig -o "$out" > sent.lgm 3>&1 2> report
  expect_apart
  "$PROGRAM" compile a.lig -o "$out" 3>&1 2> report | cat > sent.lgm
  expect_apart
done

"$PROGRAM" compile a.lig -o /dev/stderr > report 2> sent.lgm
expect_apart
"$PROGRAM" compile a.lig -o /dev/fd/3 > report 3> sent.lgm
expect_apart

# Throwing both away prints nothing.
"$PROGRAM" compile a.lig -o /dev/null > /dev/null 2> errors
test ! -s errors
