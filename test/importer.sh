#!/bin/sh
# Adds the package to a new project as README.md says, and releases programs from there.
#
# An importer's release proves the claims about cells again for its own cell type, along with the
# claims that those rest on. A proof that only just passes here can fail there.
set -e
package=$PWD
project=$(mktemp -d)
trap 'rm -rf "$project"' EXIT

cd "$project"
stet new maps tool empty
cd maps
stet add "$package" desk/rasterview

# Releases the program on standard input, and checks what it prints.
expect_release() {
  cat > src/main.stet
  stet release
  test "$(out/main)" = "$1"
}

sed -n '/^```stet$/,/^```$/p' "$package/README.md" | grep -v '^```' | expect_release "255
8 by 4: 65587 - x + y*256"

sed 's|^import rasterview|import desk/rasterview|' "$package/test/every_call.stet" |
  expect_release "[1, 1, -1, -1, 3, 3] true
6 false true"
