#!/bin/sh
# Proves the demo as a user's own program. A package can leave proofs to its importers, and one that
# only passed here would stop every user's release.
set -eu

package=$PWD
folder=$(mktemp -d)
trap 'rm -rf "$folder"' EXIT

cd "$folder"
stet new user tool empty
cd user
stet add "$package" local/quadrature
sed 's|^import quadrature|import local/quadrature|' "$package/demo/main.stet" > src/main.stet
stet prove
