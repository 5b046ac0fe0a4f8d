#!/bin/sh
# Runs the built program, $PROGRAM, in an empty folder.
set -eu

echo '{"title": "Winter", "sheets": [{"pages": 4, "color": "outer"}]}' > issue.json
"$PROGRAM" issue.json > out
grep -qF '═ 4 ═' out

code=0
"$PROGRAM" missing.json 2> err || code=$?
test "$code" = 2
grep -qF 'no such file or folder' err
