#!/bin/sh
# Proves all of the package's claims as a user would, from a new project that has README.md's
# example as its program. An importer doesn't get proofs/found, and doesn't search as long as
# `stet prove --thorough` does, so this can fail when the package's own proof passes. It takes a few
# minutes. Run it from the package's folder, after changing any code or claim.
set -eu

package=$PWD
scratch=$(mktemp -d)
trap 'rm -rf "$scratch"' EXIT

# This machine's cache may have proofs that a user's wouldn't find.
export STET_CACHE="$scratch/cache"

stet new "$scratch/importer" tool empty > /dev/null
cd "$scratch/importer"
stet add "$package" scope/promoter > /dev/null
sed -n '/^```stet$/,/^```$/p' "$package/README.md" | grep -v '^```' > src/main.stet

stet prove deps
