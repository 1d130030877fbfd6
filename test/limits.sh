#!/bin/sh
# Runs surveys that are at the limits of size, and just over them.
set -eu
. "$(dirname "$0")/helpers.sh"

# Writes a survey with this crate, these shelves and this line of files.
survey() {
  printf 'crate: %s\ncabinet A: %s\ndepartment D: shared\nrun R: growth 0%%\nfrom Hall: %s\n' "$@"
}

expect_too_large() {
  survey "$@" > survey
  for command in plan labels; do
    expect_exit 2 "$PROGRAM" $command survey
    test ! -s out
    grep -q 'too large.* 1,000,000 ' err
  done
}

expect_too_large '1 m' '4000000000 shelves of 1 m' '1 m'
expect_too_large '1 m' '1000001 shelves of 1 m' '1 m'
expect_too_large '1 mm' '4 x 900 mm' '900000 m, break every 1 mm'
expect_too_large '1 m' '1 mm' '1000.001 m, break every 1 mm'

# This is at all three limits at once.
survey '1 m' '1000000 shelves of 1 m' '1000000 m, break every 1 m' > survey
expect_exit 0 "$PROGRAM" plan survey
tail -n 2 out | grep -q 'take 1,000,000 crates and 1,000,000 shelves'
expect_exit 0 "$PROGRAM" labels survey
tail -n 5 out | grep -q '^CRATE 1000000 of 1000000$'

# Shelves that are lacking can be added, though the survey then lists over a million.
survey '1 m' '999999 shelves of 1 m' '600000.6 m, break every 600 mm' > survey
expect_exit 1 "$PROGRAM" labels survey
grep -q 'as 2 shelves of 1000 mm' err
echo 'cabinet B: 2 shelves of 1000 mm' >> survey
expect_exit 0 "$PROGRAM" labels survey
tail -n 2 out | grep -q 'cabinet B, shelf 2,'
