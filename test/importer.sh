#!/bin/sh
# Adds the package to a new program, which runs the README's example and has to pass `stet prove`.
# A `proved require` on any `pub` function, even in core/, would have every such program prove the
# package again. So a function that has one is `internal` or private.
set -eu

package=$PWD
program=$(mktemp -d)
trap 'rm -rf "$program"' EXIT

mkdir "$program/src"
cp package.stet "$program"
sed -n '/^```stet$/,/^```$/p' README.md | grep -v '^```' > "$program/src/main.stet"
cd "$program"
stet add "$package" local/subtotals
test "$(stet run src/main.stet)" = "Belgium: 190
from country and month"
stet prove
