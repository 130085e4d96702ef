#!/bin/sh
# Publishes the package, and ships README.md's example from the archive, as if on a new machine.
# Run it from the package's folder after any change to code or proofs. It takes five to ten minutes.
. callers/setup.sh

# Publishing writes package.proved beside the source, so it's given a copy.
cp -R "$package" "$work/modfit"
cd "$work/modfit"
mkdir "$work/published"
stet publish "$work/published/release" 1.0.0 2>&1 | tee "$work/report"
grep -q 'Programs that trust modfit will assume its claims' "$work/report"
test "$(grep -c 'malformed-claim\|not-assumed' "$work/report")" = 0

export STET_CACHE="$work/cache"
new_caller example tool "$work"/published/release/*.tar
readme_code 1 > src/main.stet
stet prove
stet release
test "$(out/main)" = "$example_output"
