#!/bin/sh
# Runs tests from a project that imports the package. The compiler lets code inside a package do
# some things that an importer can't, such as compare records that have private fields.
set -eu

package=$PWD
scratch=$(mktemp -d)
trap 'rm -rf "$scratch"' EXIT

stet new "$scratch/importer" tool empty > /dev/null
cd "$scratch/importer"
stet add "$package" scope/promoter > /dev/null

for name in helpers.tests identity.tests; do
  sed 's|^import promoter|import scope/promoter|' "$package/tests/$name" > "src/$name"
done

stet test
