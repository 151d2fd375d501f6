#!/bin/sh
# Follows README.md as a user would: adds the package to a new program, releases each example, and
# compares what it prints with what README.md shows.
set -eu

package=$PWD
work=$(mktemp -d)
trap 'rm -rf "$work"' EXIT

# Prints README.md's code block in this language that has this number, counting from 1.
block() {
  awk -v fence='```'"$1" -v wanted="$2" '
    $0 == "```" { is_inside = 0 }
    is_inside { print }
    $0 == fence { is_inside = ++seen == wanted }
  ' "$package/README.md"
}

stet new "$work/app" tool empty
cd "$work/app"
stet add "$package" local/errands
for example in 1 2 3; do
  block stet $example > src/main.stet
  stet release
  block text $example > "$work/expected"
  out/main | diff "$work/expected" -
done
