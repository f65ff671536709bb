#!/bin/sh
# Adds the package to a new project as README.md says, and releases programs from there.
#
# An importer's release doesn't prove the package's rules again, but it does prove some inner steps
# of the copying code. A proof that only just passes here can fail there.
set -e
package=$PWD
project=$(mktemp -d)
trap 'rm -rf "$project"' EXIT

cd "$project"
stet new maps tool empty
cd maps
stet add "$package" desk/rasterview

# One release of both programs takes less time than one of each.
sed -n '/^```stet$/,/^```$/p' "$package/README.md" | sed '/^```/d; s/^fn main/pub fn run/' > src/example.stet
sed 's|^import rasterview|import desk/rasterview|; s/^fn main/pub fn run/' \
  "$package/test/every_call.stet" > src/every_call.stet
cat > src/main.stet <<END
import ./every_call
import ./example

fn main() {
  example.run()
  every_call.run()
}
END

stet release
test "$(out/main)" = "255
8 by 4: 65587 - x + y*256
128
7 by 8: 0 + (x*5 + 2)/7 + y/2*5
4 by 5: 0 + x*3 + y*20
[1, 1, -1, -1, 3, 3] true
6 false true
[-1, 1.5, 1]
[1, 1, 0.5, 0.5, 0.5, 0.5]"
