#!/bin/sh
# Releases programs whose claims rest on the package's, and whose types make those slow to prove.
# Run it from the package's folder after you change a claim or a proof. It can take over a minute.
set -eu
. test/support/user_program.sh

use_program claim_with_maps_for_moves
add_package
expect_printed '[1.5]'

use_program claim_with_nested_scores
expect_printed '(true, 2, [3])'
