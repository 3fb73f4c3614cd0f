#!/bin/sh
# Releases README.md's example in a project of its own, as a user would. A user's release has to
# prove each `proved require` that's on a `pub` function, so the helpers that have one are `internal`.
set -e
package=$(pwd)
scratch=$(mktemp -d)
trap 'rm -rf "$scratch"' EXIT

stet new "$scratch/user" tool empty
cd "$scratch/user"
stet add "$package" local/fewestlinks
sed -n '/^```stet$/,/^```$/p' "$package/README.md" | grep -v '^```' > src/main.stet
stet release
test "$(out/main)" = "links needed: 2
add about -> home
add thanks -> home"

# A program that mustn't crash can use the package too.
example=$(cat src/main.stet)
printf 'must not panic\n\n%s\n' "$example" > src/main.stet
stet release
