#!/bin/sh
set -e

# Adds the package to a new project as README.md says, and releases and runs its example there.
package=$(pwd)
project=$(mktemp -d)
trap 'rm -rf "$project"' EXIT
cd "$project"

stet new . tool empty
stet add "$package" audio/pedalboard
sed -n '/^```stet$/,/^```$/p' "$package/README.md" | grep -v '^```' > src/main.stet
stet release
test "$(out/main)" = "slot 1 missed its deadline at 30"

# A program that claims nothing shouldn't have to repeat the package's proofs. It would if any `pub`
# function had a `proved require`, even in a private module.
if grep -E '^Proved +[0-9]+ claims?' out/main.report; then
  echo "the release had to prove the package's claims"
  exit 1
fi
