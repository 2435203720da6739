#!/bin/sh
# `stet add` checks generic code in a way that `stet prove` doesn't, and may reject the package.
set -e
package=$PWD
program=$(mktemp -d)
trap 'rm -rf "$program"' EXIT
cd "$program"
stet new . tool empty
stet add "$package" local/groups
