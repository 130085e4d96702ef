#!/bin/sh
# Installs the package in a new project, and runs README.md's example there. Imports can work in this
# folder and still fail in a caller's.
set -eu
package=$PWD
work=$(mktemp -d)
trap 'rm -rf "$work"' EXIT

cd "$work"
stet new caller tool empty
cd caller
stet add "$package" local/modfit
awk '/^```/ { inside = /stet/; next } inside' "$package/README.md" > src/main.stet
test "$(stet run src/main.stet)" = "folding: 19
24
true"
