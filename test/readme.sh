#!/bin/sh
# Follows README.md from an empty project, and checks that its example prints what it shows.
set -eu

package=$PWD
scratch=$(mktemp -d)
trap 'rm -rf "$scratch"' EXIT

# Prints README.md's block in this language.
block() { sed -n "/^\`\`\`$1\$/,/^\`\`\`\$/p" "$package/README.md" | grep -v '^```'; }

cd "$scratch"
eval "$(block sh | sed 's/DIR/"$package"/')" > /dev/null
block stet > src/main.stet
stet run src/main.stet > "$scratch/printed"
block text | diff - "$scratch/printed"
