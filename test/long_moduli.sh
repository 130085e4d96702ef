#!/bin/sh
# Runs slow/long_moduli.stet as a built program. That takes seconds, where a script takes minutes.
set -eu
work=$(mktemp -d)
trap 'rm -rf "$work"' EXIT

stet build slow/long_moduli.stet -o "$work/long_moduli"
"$work/long_moduli"
