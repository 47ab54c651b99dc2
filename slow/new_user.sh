#!/bin/sh
# Does what a new user would: adds the package to an empty project, and runs the README's examples.
# Run it by hand from the project's top. `stet add` and `stet release` take about two minutes each.
set -eu

package=$PWD
project=$(mktemp -d)
trap 'rm -rf "$project"' EXIT
cd "$project"

stet new . tool empty > /dev/null
stet add "$package" you/backlog > added.txt 2>&1 || { cat added.txt; exit 1; }
if grep -e 'may not terminate' -e 'could panic' added.txt; then exit 1; fi

example() {
  awk -v wanted="$1" '/^```$/ { inside = 0 } inside; /^```stet$/ { inside = ++seen == wanted }' \
    "$package/README.md" > src/main.stet
}

# In the first and third examples, each line that prints ends with a comment that says what.
for number in 1 3; do
  example $number
  sed -n 's|.*Console\.print.*  // ||p' src/main.stet > expected.txt
  stet run > printed.txt
  diff expected.txt printed.txt
done

# The second is a check that exits. It's released with only the steps that README.md asks for, and
# its next run has to remember when the first items came.
example 2
awk '{ print } /^limits / { print "  may edit orders.tracker" }' package.stet > limits.txt
mv limits.txt package.stet
stet release > released.txt 2>&1 || { cat released.txt; exit 1; }
cp out/main check
./check 500 0 | grep -x 'oldest: at least 0s'
sleep 1
./check 600 0 | grep -Ex 'oldest: at least [1-9][0-9.]*s'

# It fails on counters that were reset, and on a damaged save, and leaves the file as it was.
refuses() {
  cp orders.tracker before
  if ./check "$1" 0 2> error.txt; then exit 1; fi
  grep "$2" error.txt
  cmp before orders.tracker
}

refuses 10 'the total of arrivals has fallen'
echo >> orders.tracker
refuses 700 'the save is unreadable'
