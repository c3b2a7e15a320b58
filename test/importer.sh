#!/bin/sh
set -e

# Follows README.md's first run from an empty folder, and then releases its example there.
PEDALBOARD=$(pwd)
project=$(mktemp -d)
trap 'rm -rf "$project"' EXIT
cd "$project"

# Prints README.md's nth block of code.
block() { awk -v n="$1" '/^```/ { fences++; next } fences == 2 * n - 1' "$PEDALBOARD/README.md"; }

expected="slot 1 missed its deadline at 30"
eval "$(block 1)"
block 2 > src/main.stet
test "$(eval "$(block 3)")" = "$expected"
stet release
test "$(out/main)" = "$expected"

# A program that claims nothing shouldn't have to repeat the package's proofs. It would if any `pub`
# function had a `proved require`, even in a private module.
if grep -E '^Proved +[0-9]+ claims?' out/main.report; then
  echo "the release had to prove the package's claims"
  exit 1
fi
