#!/bin/sh
# Adds the package to a new program, as a user would, and releases README.md's examples there. The
# package's own proofs can pass with a guard or a claim that a user's release would refuse.
set -eu
. test/support/user_program.sh

# Prints README.md's first, second or third example.
example() {
  awk -v wanted="$1" '/^```$/ { inside = 0 } inside; /^```stet$/ { inside = ++seen == wanted }' \
    "$package/README.md"
}

# The program has no claims, so it shouldn't have to prove the package's, which is slow and can fail
# for a user's types.
expect_no_proofs() {
  proofs=$(stet prove 2>&1) || fail "$proofs"
  if echo "$proofs" | grep '^Proved'; then fail "it had to prove the package's claims"; fi
}

example 1 > src/main.stet
add_package
case $added in
  *'has 2 calls of `panic` and 1 loop that may not terminate.'*) ;;
  *) fail "that isn't what README.md says is reported" ;;
esac

expect_no_proofs
expect_printed '[0, 2] is worth 46'

example 2 > src/main.stet
expect_no_proofs
expect_printed '110 blocks'

example 3 > src/main.stet
expect_no_proofs
expect_printed '5 right, and then 8'

# The first again, started from an empty list of sequences.
example 1 | sed 's/Search(\(Van {[^}]*}\), /Search.from_sequences(\1, [], /' > src/main.stet
grep -q from_sequences src/main.stet
expect_no_proofs
expect_printed '[0, 2] is worth 46'
