#!/bin/sh
# Runs the built program, $PROGRAM, with real pipes and redirections.
set -eu

echo 'glyph a 1' > a.lig
"$PROGRAM" compile a.lig -o a.lgm > a.report

# A metrics file that's sent to standard output arrives whole.
"$PROGRAM" compile a.lig -o /dev/stdout > sent.lgm 2> report
cmp a.lgm sent.lgm
