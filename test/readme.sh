#!/bin/sh
# Runs README.md's example as a new user would, and checks that it prints what README.md shows.
set -eu

package=$PWD
work=$(mktemp -d)
trap 'rm -rf "$work"' EXIT

# Prints the block of README.md that's fenced with that language.
block() { sed -n "/^\`\`\`$1\$/,/^\`\`\`\$/p" "$package/README.md" | sed '1d;$d'; }

cd "$work"
stet new flight tool empty
cd flight
stet add "$package" lab/tuner
block stet > src/main.stet
stet run src/main.stet > "$work/printed"
block text | diff - "$work/printed"
