#!/bin/sh
# Adds the package to a new program, as a user would, and releases README.md's examples there. The
# package's own proofs can pass with a guard or a claim that a user's release would refuse.
set -eu

package=$PWD
program=$(mktemp -d)
trap 'rm -rf "$program"' EXIT
cd "$program"

use_example() {
  awk -v wanted="$1" '/^```$/ { inside = 0 } inside; /^```stet$/ { inside = ++seen == wanted }' \
    "$package/README.md" > src/main.stet
}

stet new . tool empty > /dev/null
rm -f src/*.tests
use_example 1

report=$(stet add "$package" local/rollout 2>&1) || { echo "$report"; exit 1; }
echo "$report"
case $report in
  *'has 2 calls of `panic` and 1 loop that may not terminate.'*) ;;
  *) echo "that isn't what README.md says is reported"; exit 1 ;;
esac

# Checks that the program is released, and prints this. It has no claims, so it shouldn't have to
# prove the package's, which is slow and can fail for a user's types.
expect_printed() {
  verdict=$(stet prove 2>&1) || { echo "$verdict"; exit 1; }
  echo "$verdict"
  if echo "$verdict" | grep -q '^Proved'; then echo "it had to prove the package's claims"; exit 1; fi
  stet release
  printed=$(out/main)
  echo "$printed"
  [ "$printed" = "$1" ]
}

expect_printed '[0, 2] is worth 46'
use_example 2
expect_printed '110 blocks'
use_example 3
expect_printed '5 right, and then 8'

use_example 1
sed 's/Search(\(Van {[^}]*}\), /Search.from_sequences(\1, [], /' src/main.stet > van
grep -q from_sequences van
mv van src/main.stet
expect_printed '[0, 2] is worth 46'
