#!/bin/sh
# Runs the built program, $PROGRAM, with the real Python module, in an empty folder.
set -eu

cp "$(dirname "$0")/../examples/winter.json" issue.json
"$PROGRAM" issue.json > out
grep -qF 'Contracted positions unmet: 4' out
grep -qF 'Contracted positions unmet: none' out

# An issue always gets the same plan.
"$PROGRAM" issue.json > again
cmp out again

code=0
"$PROGRAM" missing.json 2> err || code=$?
test "$code" = 2
grep -qF 'no such file or folder' err

# Plans that couldn't be written don't count as printed.
code=0
"$PROGRAM" issue.json > /dev/full 2> err || code=$?
test "$code" = 1
grep -qF 'the output is incomplete' err

# A program that's parted from its folder can't start.
cp "$PROGRAM" alone
code=0
./alone issue.json 2> err || code=$?
test "$code" = 2
grep -qF 'alone.foreign' err
