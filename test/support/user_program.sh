# Sourced by the scripts that try the package as a user would. It makes an empty program in a
# temporary folder, and moves there. $package is then the package's folder.

fail() {
  echo "$1"
  exit 1
}

use_program() { cp "$package/test/programs/$1.stet" src/main.stet; }

# Call this once src/main.stet imports the package. It leaves the report in $added.
add_package() {
  added=$(stet add "$package" local/rollout 2>&1) || fail "$added"
  echo "$added"
}

# Checks that src/main.stet is released, and that it prints these lines. It leaves the release's
# report in $verdict.
expect_printed() {
  verdict=$(stet release 2>&1) || fail "$verdict"
  echo "$verdict"
  printed=$(out/main)
  echo "$printed"
  [ "$printed" = "$(printf '%s\n' "$@")" ] || fail "it should have printed: $*"
}

package=$PWD
program=$(mktemp -d)
trap 'rm -rf "$program"' EXIT
cd "$program"

stet new . tool empty > /dev/null
rm -f src/*.tests
