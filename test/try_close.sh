#!/bin/sh
# Follows README.md's "Trying a close" with the built program. It starts in an empty folder.
set -eu
project=$(cd "$(dirname "$0")/.." && pwd)
. "$project/test/readme.sh"

mkdir tmp
ln -s "$PROGRAM" tmp/main
ln -s "$project/demo" demo
shown 'Trying a close' sh | sh -eu > printed

# Only the first trial lists the invoice. The second lapses just what the real close does.
grep -A 1 '^Invoice with no order' printed > listed
shown 'Trying a close' text | diff - listed
test "$(awk '/^Lapsed/ { printf "%s ", $2 }' printed)" = '600.00 120.00 120.00 '

# The journal only grew at its end, so the numbers that were posted still stand.
head -n "$(wc -l < demo/fall.jsonl)" tmp/books.jsonl | diff demo/fall.jsonl -
