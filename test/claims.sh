#!/bin/sh
# Releases test/claims_unpriced.stet in a project of its own. Such a release proves the package's
# claims again, by stricter rules and without proofs/found/, so it can fail though `stet prove`
# passes here. The argument names another program to release.
set -e
package=$(pwd)
scratch=$(mktemp -d)
trap 'rm -rf "$scratch"' EXIT

stet new "$scratch/user" tool empty
cd "$scratch/user"
stet add "$package" local/fewestlinks
sed 's|^import fewestlinks|import local/fewestlinks|' "$package/${1:-test/claims_unpriced.stet}" > src/main.stet
stet release
out/main
