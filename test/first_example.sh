#!/bin/sh
# README.md's first example prints just what README.md says that it does.
. caller/setup.sh

readme_block 'fn main()' > src/main.stet
promised=$(sed -n 's/^That prints `\([^`]*\)`.*/\1/p' "$package/README.md")
printed=$(stet run src/main.stet) || fail "the example doesn't run"
expect_same "what the example prints" "$printed" "$promised"
