#!/bin/sh
# Runs the built program, $PROGRAM, on the demo. It starts in an empty folder.
set -eu
demo=$(dirname "$0")/../demo

"$PROGRAM" "$demo/spring.jsonl" > out
diff "$demo/spring.txt" out

# A journal that's been appended to itself must not pay anyone twice.
code=0
cat "$demo/spring.jsonl" "$demo/spring.jsonl" | "$PROGRAM" > out 2> err || code=$?
test "$code" = 1
test ! -s out
echo 'pattern-credits: line 10: the shop already has an invoice I-1' | diff - err
