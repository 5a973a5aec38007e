#!/bin/sh
# Runs the built program, $PROGRAM, on the small example. It starts in an empty folder.
set -eu
examples=$(dirname "$0")/../examples

"$PROGRAM" "$examples/strait.json" -n 1000 > out
diff "$examples/strait.txt" out

"$PROGRAM" "$examples/strait.json" --service "$examples/strait-log.json" -n 300 --seed 2 --spans 4 > out
diff "$examples/strait-in-service.txt" out

code=0
"$PROGRAM" missing.json 2> err || code=$?
test "$code" = 2
grep -q 'no such file or folder' err

if [ -e /dev/full ]; then
  code=0
  "$PROGRAM" "$examples/strait.json" -n 10 > /dev/full 2> err || code=$?
  test "$code" = 3
  grep -q 'the report is incomplete' err
fi
