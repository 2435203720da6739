#!/bin/sh
# Once a caller has run `stet accept`, Stet refuses an upgrade that makes two saved keys equal.
. caller/setup.sh

use_parts account_v1 no_ledger
stet accept || fail "the first version can't be accepted"

use_parts account_halved no_ledger
if stet check > report 2>&1; then fail "an upgrade that halves the shop is allowed"; fi
grep 'that differ could now be equal' report || fail "Stet's reason is another: $(cat report)"
