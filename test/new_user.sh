#!/bin/sh
# Does what a new user would: adds the package to an empty project, and runs the README's example.
set -eu

package=$PWD
project=$(mktemp -d)
trap 'rm -rf "$project"' EXIT
cd "$project"

stet new . tool empty > /dev/null
stet add "$package" you/backlog > added.txt 2>&1 || { cat added.txt; exit 1; }
if grep -e 'may not terminate' -e 'could panic' added.txt; then exit 1; fi

# Each line of the example that prints ends with a comment that says what.
sed -n '/^```stet$/,/^```$/p' "$package/README.md" | grep -v '^```' > src/main.stet
sed -n 's|.*Console\.print.*  // ||p' src/main.stet > expected.txt
stet run > printed.txt
diff expected.txt printed.txt
