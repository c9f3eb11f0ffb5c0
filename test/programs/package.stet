// The programs here are for test/user_claims.sh, which releases each as a user's own. This file keeps
// them out of the package's checks and proofs.
stet 55
