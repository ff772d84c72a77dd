#!/bin/sh
# Adds the package to a new program, as a user would, and releases README.md's example.
# `stet add` proves the package's promises afresh, without proofs/found/, which takes a few minutes.
set -eu
package=$(cd "$(dirname "$0")/.." && pwd)
work=$(mktemp -d)
trap 'rm -rf "$work"' EXIT
cd "$work"
stet new app tool empty > log 2>&1
cd app
rm -f src/main.tests
sed -n '/^```stet/,/^```$/p' "$package/README.md" | grep -v '^```' > src/main.stet

stet add "$package" mem/regionmap > ../log 2>&1 || { cat ../log; exit 1; }
if grep -E 'panic|terminate|NOT PROVED' ../log; then
  echo "whoever adds the package is warned about it"
  exit 1
fi

stet release
sed -n '/^```text/,/^```$/p' "$package/README.md" | grep -v '^```' > ../expected
out/main > ../printed
diff ../expected ../printed
