#!/bin/sh
# Tests the output and exit codes of the built program, $PROGRAM. It runs in an empty folder.
set -eu
here=$(dirname "$0")
. "$here/helpers.sh"

cp "$here/../examples/office.txt" office.txt
expect_exit 0 "$PROGRAM" plan office.txt
diff "$here/office.plan" out
expect_exit 0 "$PROGRAM" labels office.txt
diff "$here/office.labels" out

grep -v '^cabinet B' office.txt > small.txt
expect_exit 1 "$PROGRAM" labels - < small.txt
expect_text err 'of shelving is lacking'
test ! -s out

expect_exit 2 "$PROGRAM" labels missing
expect_text err 'no such file or folder'

if [ -w /dev/full ]; then
  expect_exit 3 sh -c '"$PROGRAM" labels office.txt > /dev/full'
fi

expect_exit 0 "$PROGRAM" --help
expect_text out usage
