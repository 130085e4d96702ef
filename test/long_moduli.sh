#!/bin/sh
# Builds built_tests/long_moduli.stet and runs it. That isn't in test/, because Stet would run it as
# a script, which is many times slower.
set -eu
work=$(mktemp -d)
trap 'rm -rf "$work"' EXIT

stet build built_tests/long_moduli.stet -o "$work/long_moduli"
"$work/long_moduli"
