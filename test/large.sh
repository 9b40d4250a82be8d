#!/bin/sh
set -eu
# Runs the built program, $PROGRAM, on far more notes than a laboratory would have.

"$PROGRAM" sample --count 20000 > notes
"$PROGRAM" compare notes | grep -q 'different: 0,'

# Some made-up notes are ambiguous, so this exits with 1. But each was true when it was written.
code=0
"$PROGRAM" read notes > out 2> err || code=$?
test "$code" = 1
test "$(grep -cE '^V[0-9]+: (resolved|ambiguous|blocked)' out)" = 20000
grep -q '^duplicates: ' out

# One lineage of 20,000 generations, which inserts a letter and deletes it again.
awk 'BEGIN {
  print "V0: MKTAY"
  for (i = 1; i <= 20000; i++) print "V" i " = V" i - 1 " + " (i % 2 ? "K2KG" : "G3del")
}' > deep
"$PROGRAM" read deep > out
test "$(grep -c 'sequence: MKTAY$' out)" = 10001
