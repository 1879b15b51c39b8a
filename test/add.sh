#!/bin/sh
# Adds the library to a new project, and uses it there as README.md says. It starts in an empty
# folder.
set -eu
project=$(cd "$(dirname "$0")/.." && pwd)

# Prints the block of the given language in README.md's "The library".
shown() {
  sed -n '/^## The library/,/^## /p' "$project/README.md" | sed -n "/^\`\`\`$1/,/^\`\`\`/p" | sed '1d;$d'
}

stet new billing tool empty
cd billing
stet add "$project" acme/credits

shown stet > src/main.stet
stet run > printed
shown text | diff - printed

sed 's|^import credits|import acme/credits|' "$project/tests/caller.tests" > src/caller.tests
stet test src/caller.tests
