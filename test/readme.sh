#!/bin/sh
# Follows README.md as a new user would: adds the package to an empty project, and runs the example.
set -eu

package=$PWD
project=$(mktemp -d)
trap 'rm -rf "$project"' EXIT
cd "$project"

stet new . tool empty > /dev/null
stet add "$package" me/ladder > /dev/null
sed -n '/^```stet$/,/^```$/p' "$package/README.md" | grep -v '^```' > src/main.stet

# The example has no claims, so anything that's proved here is work that the package left to it.
summary=$(stet release 2>&1) || { echo "$summary"; exit 1; }
if echo "$summary" | grep -q '^Proved'; then
  echo "The package leaves its importers with proofs to do: $summary"
  exit 1
fi

# The example says what it prints, in a comment.
promised=$(sed -n 's|.*Console\.print(.*// ||p' src/main.stet)
printed=$(out/main)
if [ -z "$promised" ] || [ "$printed" != "$promised" ]; then
  echo "The example printed '$printed', where README.md says '$promised'."
  exit 1
fi
