#!/bin/sh
# README.md's account is the one that upgrades.sh starts from, and its second version loads what the
# first saved.
. caller/setup.sh

# Makes the README.md block that contains $1 the project's account.
use_readme_account() {
  printf 'part of main\n\n' > src/account.stet
  readme_block "$1" >> src/account.stet
}

use_parts account_v1 no_ledger
use_readme_account 'data Account { shop'
diff "$sources/account_v1.stet" src/account.stet || fail "README.md's account isn't account_v1.stet"
snapshot=$(stet run src/main.stet) || fail "the first version doesn't save"
stet accept || fail "the first version can't be accepted"

rm src/other_data.stet
cp "$sources/load_only.stet" src/main.stet
use_readme_account 'data Account { region'
shop=$(stet run src/main.stet -- "$snapshot") || fail "the second version doesn't load"
expect_same "the shop that the second version loads" "$shop" 103
