#!/bin/sh
# Releases README.md's examples in a project of its own, as a user would. A user's release has to
# prove each `proved require` that's on a `pub` function, so the helpers that have one are `internal`.
set -e
package=$(pwd)
scratch=$(mktemp -d)
trap 'rm -rf "$scratch"' EXIT

example() {
  awk -v wanted="$1" '/^```/ { inside = $0 == "```stet" && ++count == wanted; next } inside' \
    "$package/README.md"
}

stet new "$scratch/user" tool empty
cd "$scratch/user"
stet add "$package" local/fewestlinks
example 1 > src/main.stet
stet release
test "$(out/main)" = "links needed: 2
add about -> home
add thanks -> home"

# A program that mustn't crash can use the package too.
printf 'must not panic\n\n%s\n' "$(example 1)" > src/main.stet
stet release

# This price function has guards of its own, which mustn't stop a release.
example 3 > src/main.stet
stet release
test "$(out/main)" = "add mill - barn, 50 m
add gate - well, 50 m
100 m in all"

example 2 > src/main.stet
stet release
test "$(out/main)" = "add thanks -> shop"

example 4 > src/main.stet
stet release
out/main | grep -Ex '10 links, 10(0[0-9]|10) ms in all'
