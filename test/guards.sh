#!/bin/sh
# If a guard's proof needs claims, a user's release has to prove those again for its own types, and
# may well fail. So no guard may need them, apart from the one in share_of, which isn't generic.
set -eu

allowed=policy.stet:$(grep -n '^  rate / F64(shares)$' policy.stet | cut -d: -f1)
report=$(stet check -v proved.stet 2>&1) || { echo "$report"; exit 1; }
found=$(echo "$report" | grep 'left to the prover of claims' | cut -d: -f1,2)
echo "guards that need claims:" $found
[ "$found" = "$allowed" ]
