#!/bin/sh
# Adds the package to a new program, as README.md says to. Such a program can rely on less than
# the code in this folder can, so demo/ doesn't show what a user gets.
set -eu

package=$PWD
scratch=$(mktemp -d)
trap 'rm -rf "$scratch"' EXIT
cd "$scratch"
stet new . tool empty > /dev/null
stet add "$package" local/stacks > /dev/null

# Prints README.md's block of code in the given language.
readme_block() {
  awk -v fence="\`\`\`$1" '/^```/ { inside = ($0 == fence); next } inside' "$package/README.md"
}

# Reads a program, and checks that it could be released with none of its own guards left.
prove_strictly() {
  { echo 'must only panic explicitly'; cat; } > src/main.stet
  stet prove
}

readme_block stet | prove_strictly
stet build
tmp/main > printed
readme_block text | diff - printed
