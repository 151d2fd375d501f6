#!/bin/sh
# Follows README.md as a user would: adds the package to a new program, releases the example, and
# compares what it prints with what README.md shows.
set -eu

package=$PWD
work=$(mktemp -d)
trap 'rm -rf "$work"' EXIT

# Prints README.md's code block in this language.
block() { sed -n "/^\`\`\`$1\$/,/^\`\`\`\$/p" "$package/README.md" | sed '1d;$d'; }

stet new "$work/app" tool empty
cd "$work/app"
stet add "$package" local/errands
block stet > src/main.stet
stet release

block text > "$work/expected"
out/main | diff "$work/expected" -
