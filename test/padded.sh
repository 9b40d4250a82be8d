#!/bin/sh
set -eu
# Runs $PROGRAM on notes with long runs of white space. Each run takes a few seconds, and would take
# many minutes if its time grew with the square of the padding.

expect_same() {
  printed=$(timeout 60 "$PROGRAM" compare "$1") || { echo "compare $1 failed or took a minute"; exit 1; }
  test "$printed" = "$2" || { echo "compare $1: expected '$2', but got '$printed'"; exit 1; }
}

# A spreadsheet with a column for each position, and every single substitution in 1,368 letters.
awk -v n=1368 -v sep='\t' 'BEGIN {
  aa = "ACDEFGHIKLMNPQRSTVWY"
  for (i = 1; i <= n; i++) { wt = wt substr(aa, i % 20 + 1, 1); row = row sep }
  print "WT: " wt
  for (i = 1; i <= n; i++) for (j = 1; j <= 20; j++) if (j != i % 20 + 1)
    print "V" (++v) " = WT +" substr(row, 1, i) substr(wt, i, 1) i substr(aa, j, 1) substr(row, i + 1)
}' > scan
expect_same scan 'same: 25993, different: 0, beyond the old reader: 0'

printf 'WT: MKTAAYW\nV1 = WT + K2R%50000sT3S\n' '' > spaced
expect_same spaced 'same: 2, different: 0, beyond the old reader: 0'
