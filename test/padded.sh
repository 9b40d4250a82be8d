#!/bin/sh
set -eu
# Runs $PROGRAM on notes with long runs of white space. Each run takes a few seconds, and would take
# many minutes if its time grew with the square of the padding.

expect_same() {
  printed=$(timeout 60 "$PROGRAM" compare "$1") || { echo "compare $1 failed or took a minute"; exit 1; }
  test "$printed" = "$2" || { echo "compare $1: expected '$2', but got '$printed'"; exit 1; }
}

# A spreadsheet with a column for each position, and every single substitution in 1,368 letters.
awk -v n=1368 -v sep='\t' 'BEGIN {
  aa = "ACDEFGHIKLMNPQRSTVWY"
  for (i = 1; i <= n; i++) { wt = wt substr(aa, i % 20 + 1, 1); row = row sep }
  print "WT: " wt
  for (i = 1; i <= n; i++) for (j = 1; j <= 20; j++) if (j != i % 20 + 1)
    print "V" (++v) " = WT +" substr(row, 1, i) substr(wt, i, 1) i substr(aa, j, 1) substr(row, i + 1)
}' > scan
expect_same scan 'same: 25993, different: 0, beyond the old reader: 0'

printf 'WT: MKTAAYW\nV1 = WT + K2R%50000sT3S\n' '' > spaced
expect_same spaced 'same: 2, different: 0, beyond the old reader: 0'

# A line of each kind, with a _ wherever white space may stand.
cat > gaps <<'END'
_
_#_a_comment_
_WT_:_MKT_AAYW_
_Noted_:_MK_#_a_comment_
_Listed_:_MKT_(numbered _1..2_,_2a_)_
_Same_=_WT_
_Stated_=_WT_(parent)_
_One_=_WT_+_K2R_
_Several_=_WT_+_M1L _K2R_,_T3S_/_A4G_+_A5G_,_
_Marked_=_One_+_R2K _T3S_(original)_#_a_comment_
_Shorter_=_WT_+_K2del _T3S_(parent)_
_Mismatched_=_WT_+_W2R _T3S_
_Orphaned_=_Nobody_+_K2R _T3S_
END

for padding in ' ' '\t' ' \t'; do
  awk -F _ -v padding="$padding" '
    BEGIN { while (length(padding) < 500000) padding = padding padding }
    { for (i = 1; i < NF; i++) printf "%s%s", $i, padding; print $NF }
  ' gaps > padded
  expect_same padded 'same: 9, different: 0, beyond the old reader: 2'
done
