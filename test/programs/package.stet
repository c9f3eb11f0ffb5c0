// test/user_claims.sh and slow/user_types.sh release each program here as a user's own. This file
// keeps them out of the package's checks and proofs.
stet 55
