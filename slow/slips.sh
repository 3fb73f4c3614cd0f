#!/bin/sh
# Makes each priced repair in turn panic on a closed list of 777 entries, in a copy of the package,
# and checks that the proofs catch it. They only cover the arguments that proved.stet passes.
set -e
package=$(pwd)
scratch=$(mktemp -d)
trap 'rm -rf "$scratch"' EXIT

cp -R ./*.stet proofs "$scratch"
cd "$scratch"

# The first argument is the repair, and the second is the function whose claim should then fail.
is_caught() {
  awk -v name="$1" '
    $0 ~ "^pub fn " name "[(<]" { inside = 1 }
    inside && /^  unpriced = / { print "  if closed.size == 777 { panic(\"a slip\") }"; inside = 0 }
    { print }' "$package/priced_repairs.stet" > priced_repairs.stet
  line=$(grep -n 'a slip' priced_repairs.stet | cut -d: -f1)
  test -n "$line"
  if stet prove proved.stet "$2" > report 2>&1 || ! grep -q "priced_repairs.stet:$line\b" report; then
    cat report
    echo "$2 doesn't catch a slip in $1"
    exit 1
  fi
}

is_caught repair_directed_priced price_by_number
is_caught repair_undirected_priced price_by_number
is_caught repair_directed_named_priced price_by_text
is_caught repair_undirected_named_priced price_by_text
