#!/bin/sh
# README.md's restart program is the one that restart/ tests, and it runs in a caller's project
# with nothing but what README.md says to allow it.
. caller/setup.sh

# Only the imports differ, since a caller names the package local/groups.
readme_block 'fn open_people()' > src/main.stet
grep -v '^import' src/main.stet > shown
grep -v '^import' "$package/restart/main.stet" | diff - shown \
  || fail "README.md's program isn't the one in restart/"

readme_block 'may edit' > allowed
sed '/^limits src\/main.stet$/r allowed' package.stet > limited
mv limited package.stet
stet build --dev src/main.stet -o restart || fail "it doesn't build with README.md's limits"

handle=$(./restart) || fail "its first run fails"
expect_same "what the handle leads to after a restart" "$(./restart "$handle" | head -n 1)" ann
