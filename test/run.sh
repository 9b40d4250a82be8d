#!/bin/sh
set -eu
# Tests the output and exit codes of the built program, $PROGRAM. It runs in an empty folder.
. "$(dirname "$0")/helpers.sh"

printf 'WT: MKTAY\nV1 = WT + K2del\nV2 = V1 + A4G\nV3 = V1 + A3G\n' > notes
expect_exit 0 "$PROGRAM" read notes
expect_text out 'changes from WT: K2del A4G'
expect_text out 'duplicates: V2 V3'

expect_exit 0 "$PROGRAM" compare notes
expect_text out 'same: 1, different: 0, beyond the old reader: 3'

# In Latin-1, a degree sign is the byte B0.
printf 'WT: MKTAY\nV1 = WT + K2R # 37\260C\n' > latin
for command in read compare; do
  expect_exit 2 "$PROGRAM" "$command" latin
  expect_text err "variants: line 2: this line isn't UTF-8; save the notes as UTF-8"
done

expect_exit 2 "$PROGRAM" read missing
expect_text err 'no such file or folder'

expect_exit 3 sh -c '"$PROGRAM" read notes > /dev/full'
expect_text err 'the output is incomplete'

expect_exit 0 "$PROGRAM" --help
expect_text out usage
