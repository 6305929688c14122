#!/bin/sh
# Runs the demo and all of tests/ again, from a project that imports the package. The compiler lets
# code inside a package do some things that an importer can't, such as compare private fields.
set -eu

package=$PWD
scratch=$(mktemp -d)
trap 'rm -rf "$scratch"' EXIT

stet new "$scratch/importer" tool empty > /dev/null
cd "$scratch/importer"
stet add "$package" scope/promoter > /dev/null

for file in "$package"/tests/* "$package"/demo/*; do
  sed 's|^import promoter|import scope/promoter|' "$file" > "src/${file##*/}"
done

stet test
