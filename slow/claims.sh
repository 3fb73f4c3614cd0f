#!/bin/sh
# Does what test/claims.sh does, for prices and closed nodes. It takes over a minute without a cache.
# It needs some steps that the package's own proof doesn't, so run it after `stet prove --prune`.
set -e
sh test/claims.sh slow/claims_priced.stet
sh test/claims.sh slow/claims_closed.stet
