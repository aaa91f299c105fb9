#!/bin/sh
# Runs the built program, $PROGRAM, on a book of 500,000 words, with lists of 50,000 patterns.
set -eu

for letter in a b c d e f g h i j k l m; do echo "glyph $letter 1"; done > font.lig
printf 'glyph fl 1\nreplace f and l with fl\n' >> font.lig
"$PROGRAM" compile font.lig -o font.lgm > report

# Spells a number as six letters, none of which is f or l.
stem='function stem(n,  text, i) {
  for (i = 0; i < 6; i++) { text = substr("abcdeghijk", n % 10 + 1, 1) text; n = int(n / 10) }
  return text
}'

# The words all differ, and are all listed. One in ten has a pattern of its own.
awk "$stem"'BEGIN { for (n = 0; n < 500000; n++) print stem(n) "flame" }' > book.txt
awk "$stem"'BEGIN { for (n = 0; n < 500000; n += 10) print "break " stem(n) "f|l" }' > stems.brk
"$PROGRAM" survey font.lgm book.txt --breaks stems.brk > survey
test "$(grep -c 'f|lame: .* f l a m e = 11$' survey)" -eq 50000
test "$(grep -c 'flame: .* fl a m e = 10$' survey)" -eq 450000
grep -qx 'words: 500000, listed: 500000, skipped: 0' survey

# Every line matches every word, which mustn't take 25 billion steps.
awk 'BEGIN { for (n = 0; n < 25000; n++) print "join f|l\nbreak F|L" }' > repeats.brk
"$PROGRAM" survey font.lgm book.txt --breaks=repeats.brk > survey
test "$(grep -c 'f|lame: ' survey)" -eq 500000

# The whole book is one word, and comes through a pipe.
tr -d '\n' < book.txt | "$PROGRAM" survey font.lgm /dev/stdin --breaks stems.brk > survey
test "$(tr -cd '|' < survey | wc -c)" -eq 50000
grep -qx 'words: 1, listed: 1, skipped: 0' survey

# Each word has a break, and a named shape is made there. The same goes for the book as one word.
printf 'glyph f.short 2\nreplace f and h with f.short keeping right\n' >> font.lig
"$PROGRAM" compile font.lig -o font.lgm > report
tr l h < book.txt > short.txt
echo 'break f|h' > short.brk
"$PROGRAM" survey font.lgm short.txt --breaks short.brk --across f.short > survey
test "$(grep -c 'f|hame: .* f.short h a m e = 12$' survey)" -eq 500000
tr -d '\n' < short.txt > word.txt
"$PROGRAM" survey font.lgm word.txt --breaks short.brk --across f.short > survey
grep -q ' = 6000000$' survey
