#!/bin/sh
# Follows README.md's season with the built program. It starts in an empty folder.
set -eu
project=$(cd "$(dirname "$0")/.." && pwd)
. "$project/test/readme.sh"
section='One season, from its first invoice to its close'

mkdir tmp
ln -s "$PROGRAM" tmp/main
shown "$section" sh | sh -eu > printed

# The report's statement comes first, and the real close's comes last.
shown "$section" text 1 > first
head -n "$(wc -l < first)" printed | diff first -
shown "$section" text 3 > last
tail -n "$(wc -l < last)" printed | diff last -

# Only the first trial lists the invoice. The second lapses just what the real close does.
grep -A 1 '^Invoice with no order' printed > listed
shown "$section" text 2 | diff - listed
test "$(awk '/^Lapsed/ { printf "%s ", $2 }' printed)" = '600.00 120.00 120.00 '

# The journal only grew at its end, so the numbers that were posted still stand.
demo=$project/demo/fall.jsonl
head -n "$(wc -l < "$demo")" tmp/books.jsonl | diff "$demo" -
