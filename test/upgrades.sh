#!/bin/sh
# Takes a key that's declared as README.md shows through its later versions, in a caller's project.
# Only a new build of the caller shows what Stet refuses, and what it reads an old snapshot as.
. caller/setup.sh

# Builds version $1 of the account and saves shop 103. It then loads each snapshot so far, oldest
# first, and expects the shops that follow.
release() {
  version=$1
  shift
  what="version $version ($other_data, $history, first saved at version $first)"
  use_parts "account_v$version" "$other_data"
  snapshot=$(stet run src/main.stet) || fail "$what doesn't save"
  snapshots="$snapshots $snapshot"
  shops=$(stet run src/main.stet -- $snapshots) || fail "$what doesn't load"
  expect_same "what $what loads" "$(echo $shops)" "$*"
  if [ "$history" = accepted ]; then stet accept || fail "$what can't be accepted"; fi
}

start_at_version() {
  first=$1 snapshots=""
  rm -rf saved
}

for other_data in no_ledger ledger; do
  for history in never_accepted accepted; do
    start_at_version 1
    release 1 103
    release 2 203 103
    release 3 1203 1103 103

    start_at_version 2
    release 2 103
    release 3 1103 103
  done
done
