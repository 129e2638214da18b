#!/bin/sh
# Runs the built program, $PROGRAM, in an empty folder.
set -eu
demo=$(dirname "$0")/../demo

"$PROGRAM" init db "$demo/schema.json"
test "$("$PROGRAM" status db)" = 'readers see 0 transactions and 0 rows'
