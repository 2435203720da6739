#!/bin/sh
# README.md's restart program is the one that restart/ tests, and it runs in a caller's project
# with nothing but what README.md says to allow it.
set -e
package=$PWD
program=$(mktemp -d)
trap 'rm -rf "$program"' EXIT
cd "$program"
stet new . tool empty
stet add "$package" local/groups

sed -n '/^import error$/,/^```$/p' "$package/README.md" | sed '$d' > src/main.stet
grep -v '^import' src/main.stet > shown
grep -v '^import' "$package/restart/main.stet" | diff - shown

allowed=$(sed -n '/^  may /p' "$package/README.md")
sed "s|^limits src/main.stet\$|&\\
$allowed|" package.stet > limited.stet
mv limited.stet package.stet

stet build --dev src/main.stet -o restart
handle=$(./restart)
[ "$(./restart "$handle" | head -n 1)" = ann ]
