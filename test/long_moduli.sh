#!/bin/sh
# Builds built/long_moduli.stet and runs it. It's in a folder of its own because a program that's
# directly in test/ is run as a script, which is many times slower.
set -eu
work=$(mktemp -d)
trap 'rm -rf "$work"' EXIT

stet build test/built/long_moduli.stet -o "$work/long_moduli"
"$work/long_moduli"
