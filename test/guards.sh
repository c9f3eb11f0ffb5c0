#!/bin/sh
# Checks that every guard in the package is proved without claims. If one needs them, a user's
# release has to prove those claims again for its own types, and may well fail.
set -eu

report=$(stet check -v proved.stet 2>&1) || { echo "$report"; exit 1; }
echo "$report"

# The summary would list any such guard between these two counts.
echo "$report" | grep -q '^Guards  *[0-9]* proved, 0 remain; [0-9]* panics on purpose$'
if echo "$report" | grep 'left to the prover of claims'; then exit 1; fi
