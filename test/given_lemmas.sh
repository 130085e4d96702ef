#!/bin/sh
# A program that trusts the package still proves some of its functions again, but isn't given what's
# in a folder named proofs. So no source file may be in one, though Stet's guide puts lemmas there.
# slow/published.sh tries such programs, which takes too long for the gate.
set -eu

withheld=$(find . -path '*/proofs/*' -name '*.stet' ! -path './tmp/*')
if [ -n "$withheld" ]; then
  echo "A program that trusts the package wouldn't be given these. Move them to a lemmas folder."
  echo "$withheld"
  exit 1
fi
