#!/bin/sh
# A caller that ran `stet accept` with an earlier version of the package builds with this one.
. caller/setup.sh

use_parts account_v1 no_ledger
cp -R "$sources/earlier_saved" saved
snapshot=$(stet run src/main.stet) || fail "the caller doesn't build with its earlier saved/"
expect_same "the shop that it loads" "$(stet run src/main.stet -- "$snapshot")" 103
stet accept || fail "the caller can't accept this version"
