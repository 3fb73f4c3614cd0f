#!/bin/sh
# Does what test/claims.sh does, for the priced repairs. It takes over a minute without a cache.
# It needs some steps that the package's own proof doesn't, so run it after `stet prove --prune`.
exec sh test/claims.sh slow/user.stet
