#!/bin/sh
# README.md's way to carry on from a snapshot that was saved at version 2 without `is_saved`.
. caller/setup.sh

use_parts account_unrecorded ledger
snapshot=$(stet run src/main.stet) || fail "the account doesn't save"
stet accept || fail "the account can't be accepted"

cp "$sources/carried_on.stet" src/main.stet
stet accept src/main.stet src/main.Account=AccountKey || fail "the new type can't be accepted"
shop=$(stet run src/main.stet -- "$snapshot") || fail "the new type doesn't load"
expect_same "the shop that the new type loads" "$shop" 103
