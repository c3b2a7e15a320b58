#!/bin/sh
set -e

# Adds the package to a new project as README.md says, and releases and runs its example there.
package=$(pwd)
project=$(mktemp -d)
trap 'rm -rf "$project"' EXIT
cd "$project"

stet new . tool empty
stet add "$package" audio/pedalboard
sed -n '/^```stet$/,/^```$/p' "$package/README.md" | grep -v '^```' > src/main.stet
stet release
test "$(out/main)" = "slot 1 missed its deadline at 30"
