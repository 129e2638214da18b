#!/bin/sh
# Runs the built program, $PROGRAM, in an empty folder.
set -eu
demo=$(dirname "$0")/../demo

"$PROGRAM" init db "$demo/schema.json"
test "$("$PROGRAM" status db)" = 'readers see 0 transactions and 0 rows'

# A schema that isn't UTF-8 is refused, and no folder is made for it.
printf '\351' > latin1
code=0
"$PROGRAM" init other latin1 2> err || code=$?
test "$code" = 1
grep -q UTF-8 err
test ! -e other

code=0
"$PROGRAM" apply db "$demo/backlog.jsonl" --workers 3 --script "$demo/kill.script" > out || code=$?
test "$code" = 3
grep -qx 'gaps: 3, 5' out

"$PROGRAM" apply db "$demo/backlog.jsonl" --workers 2 > out
test "$("$PROGRAM" status db)" = 'readers see 8 transactions and 4 rows'
