#!/bin/sh
set -eu
# Runs the built program, $PROGRAM, on far more notes than a laboratory would have.
. "$(dirname "$0")/helpers.sh"

"$PROGRAM" sample --count 20000 > notes
"$PROGRAM" compare notes | grep -q 'different: 0,'

# Some made-up notes are ambiguous, so this exits with 1. But each was true when it was written.
expect_exit 1 "$PROGRAM" read notes
test "$(grep -cE '^V[0-9]+: (resolved|ambiguous|blocked)' out)" = 20000
grep -q '^duplicates: ' out

# Sorted by name, with the original last, they get the same paragraphs and the same comparison.
paragraphs() { awk -v RS= '!/^duplicates: / { gsub(/\n/, "|"); print }' "$1" | sort; }
mv out out_unsorted
sort notes > sorted
expect_exit 1 "$PROGRAM" read sorted
test "$(paragraphs out_unsorted | cksum)" = "$(paragraphs out | cksum)"
test "$(grep -c '^duplicates: ' out_unsorted)" = "$(grep -c '^duplicates: ' out)"
test "$("$PROGRAM" compare notes)" = "$("$PROGRAM" compare sorted)"

# One lineage of 20,000 generations, which inserts a letter and deletes it again.
awk 'BEGIN {
  print "V0: MKTAY"
  for (i = 1; i <= 20000; i++) print "V" i " = V" i - 1 " + " (i % 2 ? "K2KG" : "G3del")
}' > deep
expect_exit 0 "$PROGRAM" read deep
test "$(grep -c 'sequence: MKTAY$' out)" = 10001

# A lineage of 200,000 substitutions that's written upward, and then the same closed into a circle.
awk 'BEGIN { for (i = 200000; i >= 1; i--) print "V" i " = V" i - 1 " + " (i % 2 ? "K2R" : "R2K") }' > upward
{ cat upward; echo 'V0 = V200000'; } > circle
echo 'V0: MKTAY' >> upward
expect_exit 0 "$PROGRAM" read upward
test "$(grep -c 'sequence: MKTAY$' out)" = 100001
expect_exit 1 "$PROGRAM" read circle
test "$(grep -c ': blocked' out)" = 200001
for file in upward circle; do
  "$PROGRAM" compare "$file" | grep -q '^same: 200001, different: 0,'
done

# Nineteen notes each delete either of two A's in a 275-letter enzyme, and a descendant names them all.
awk 'BEGIN {
  for (i = 1; i <= 91; i++) pairs = pairs "AAG"
  print "WT: MK" pairs "\nV0 = WT + K2del"
  for (i = 1; i <= 19; i++) {
    print "V" i " = V" i - 1 " + A" 3 * (20 - i) "del"
    named = named " A" 3 * i "S"
  }
  print "Last = V19 +" named " (original)"
}' > doubtful
expect_exit 1 "$PROGRAM" read doubtful
test "$(grep -c ': resolved' out)" = 10
test "$(grep -c ': blocked' out)" = 11
expect_text out 'its parent V9 has too many histories'

# An original of 260,001 letters, whose list has an item for each.
awk 'BEGIN {
  printf "WT: M"
  for (i = 1; i <= 10000; i++) printf "ACDEFGHIKLMNPQRSTVWYACDEFG"
  printf " (always numbered -1"
  for (i = 1; i <= 10000; i++) for (c = 97; c <= 122; c++) printf ", %d%c", i, c
  print ")\nV1 = WT + M-1del E5000ddel\nV2 = V1 + G10000zGW"
}' > lettered
expect_exit 0 "$PROGRAM" read lettered
grep -q '^  changes from WT: M-1del E5000ddel G10000zGW$' out
"$PROGRAM" compare lettered | grep -q 'beyond the old reader: 3$'

# The largest range is counted, and never listed.
echo 'WT: MK (numbered -9223372036854775808..9223372036854775807)' > endless
expect_exit 2 "$PROGRAM" read endless
expect_text err '18446744073709551615 positions'
