#!/bin/sh
# Adds the library to a new project, and uses it there as README.md says. It starts in an empty
# folder.
set -eu
project=$(cd "$(dirname "$0")/.." && pwd)
. "$project/test/readme.sh"

stet new billing tool empty
cd billing
stet add "$project" acme/credits

shown 'The library' stet > src/main.stet
stet run > printed
shown 'The library' text | diff - printed

sed 's|^import credits|import acme/credits|' "$project/tests/caller.tests" > src/caller.tests
stet test src/caller.tests

# Recording is the only thing that's offered which edits anything.
stet doc acme/credits --quiet | grep -o 'fn [^(]*(.*\bedit ' > edits
echo 'fn Ledger.record(edit ' | diff - edits

# Expects the error $1 from a program that has $2 among its imports and $3 in its main.
refused() {
  cat > src/main.stet <<END
import acme/credits
$2

fn main() {
  var ledger = credits.Ledger()
  $3
}
END
  if stet check > said 2>&1 || ! grep -q "error: $1:" said; then
    echo "expected $1 for: $2$3"
    cat said
    exit 1
  fi
}

refused private-field '' 'ledger.accounts.clear()'
refused private-field '' 'ledger.designs.withdraw("coat")'
refused not-public '' '_ = ledger.withdraw("coat")'
refused not-public '' '_ = credits.Statement.issue()'
refused unmet-trait 'import json' 'ledger = json.decode<credits.Ledger>("")'
refused unknown-module 'import acme/credits/src/ledger' ''
