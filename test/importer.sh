#!/bin/sh
# Follows README.md as a new user would, and releases its example.
#
# An importer's release proves the claims about cells again for its own cell type, along with the
# claims that those rest on. It doesn't get proofs/found, so a proof can pass here and fail there.
set -e
package=$PWD
project=$(mktemp -d)
trap 'rm -rf "$project"' EXIT

cd "$project"
stet new maps tool empty
cd maps
stet add "$package" desk/rasterview
sed -n '/^```stet$/,/^```$/p' "$package/README.md" | grep -v '^```' > src/main.stet
stet release
test "$(out/main)" = "255
8 by 4: 65587 - x + y*256"
