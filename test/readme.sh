#!/bin/sh
# Follows README.md as a new user would: adds the package to an empty project, and runs each example.
set -eu

package=$PWD
project=$(mktemp -d)
trap 'rm -rf "$project"' EXIT
cd "$project"

stet new . tool empty > /dev/null
stet add "$package" me/ladder > /dev/null

check_example() {
  awk -v wanted="$1" '/^```/ { inside = /^```stet$/ && ++seen == wanted; next } inside' \
    "$package/README.md" > src/main.stet

  # The example has no claims, so anything that's proved here is work that the package left to it.
  summary=$(stet release 2>&1) || { echo "$summary"; exit 1; }
  if echo "$summary" | grep -q '^Proved'; then
    echo "The package leaves its importers with proofs to do: $summary"
    exit 1
  fi

  # The example says what it prints, in a comment.
  promised=$(sed -n 's|.*Console\.print(.*// ||p' src/main.stet)
  printed=$(out/main)
  if [ -z "$promised" ] || [ "$printed" != "$promised" ]; then
    echo "Example $1 printed '$printed', where README.md says '$promised'."
    exit 1
  fi
}

examples=$(grep -c '^```stet$' "$package/README.md")
for number in $(seq "$examples"); do check_example "$number"; done
