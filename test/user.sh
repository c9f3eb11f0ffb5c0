#!/bin/sh
# Adds the package to a new program, as a user would, and runs README.md's example there. The
# package's own proofs can pass with a guard or a claim that a user's build would report or refuse.
set -eu

package=$PWD
program=$(mktemp -d)
trap 'rm -rf "$program"' EXIT
cd "$program"

stet new . tool empty > /dev/null
rm -f src/*.tests
sed -n '/^```stet$/,/^```$/p' "$package/README.md" | grep -v '^```' > src/main.stet

report=$(stet add "$package" local/rollout 2>&1) || { echo "$report"; exit 1; }
echo "$report"
case $report in
  *'has 2 calls of `panic` and 1 loop that may not terminate.'*) ;;
  *) echo "that isn't what README.md says is reported"; exit 1 ;;
esac

stet prove
printed=$(stet run src/main.stet)
echo "$printed"
[ "$printed" = '[0, 2] is worth 46' ]
