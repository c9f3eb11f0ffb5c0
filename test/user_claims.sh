#!/bin/sh
# Releases programs from test/programs/, each of which has one claim of its own. If that isn't
# about the search, none of the package's may be proved again, since that's slow and may fail.
set -eu
. test/support/user_program.sh

expect_one_claim_proved() {
  echo "$verdict" | grep -q '^Proved  *1 claim,' || fail "it had to prove the package's claims"
}

use_program sets_and_hints
add_package
expect_printed '[2] 1 4' '[2] 1' '[2] 2 [2]'
expect_one_claim_proved

use_program maps_and_float_lists
expect_printed 4 '[1]'
expect_one_claim_proved

use_program every_call
expect_printed 'true 4'
expect_one_claim_proved

use_program claim_on_a_search
expect_printed '[-10]'
expect_one_claim_proved
