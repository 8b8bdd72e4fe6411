#!/bin/sh
# Proves the demo in a new project that adds this package, as its users would. They don't get
# proofs/found/, so a proof that passes here only by a saved search would stop their release.
# Run it from the package's folder.
set -eu

package=$PWD
scratch=$(mktemp -d)
trap 'rm -rf "$scratch"' EXIT

stet new "$scratch/user" tool empty
cd "$scratch/user"
stet add "$package" geometry/convex
rm -f src/main.tests
sed 's|^import convex|import geometry/convex|' "$package/demo/main.stet" > src/main.stet
stet prove --fresh
