# The scripts in test/ source this. It makes a new project that has added the package, and moves
# there. `stet add` checks generic code in a way that `stet prove` doesn't, so that's a test too.
set -eu
package=$PWD
sources=$package/caller
project=$(mktemp -d)
trap 'rm -rf "$project"' EXIT
cd "$project"

fail() {
  echo "FAILED: $1" >&2
  exit 1
}

# expect_same WHAT ACTUAL EXPECTED
expect_same() {
  [ "$2" = "$3" ] || fail "$1 is \"$2\", and not \"$3\""
}

# Prints the first of README.md's code blocks that contains the text $1.
readme_block() {
  awk -v wanted="$1" '
    /^```/ && is_open && index(block, wanted) { printf "%s", block; is_found = 1; exit }
    /^```/ { is_open = !is_open; block = ""; next }
    { block = block $0 "\n" }
    END { exit !is_found }
  ' "$package/README.md" || fail "README.md has no code block with \"$1\""
}

stet new . tool empty
stet add "$package" local/groups || fail "a new project can't add the package"

# Makes the project main.stet, with the files in caller/ named $1 and $2 as its two parts.
use_parts() {
  cp "$sources/main.stet" src/main.stet
  cp "$sources/$1.stet" src/account.stet
  cp "$sources/$2.stet" src/other_data.stet
}
