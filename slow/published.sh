#!/bin/sh
# Publishes the package, and ships callers from the archive, each as if on a new machine.
# Run it from the package's folder after any change to code or proofs. It takes five to ten minutes.
. callers/setup.sh

# Publishing writes package.proved beside the source, so it's given a copy.
cp -R "$package" "$work/modfit"
cd "$work/modfit"
mkdir "$work/published"
stet publish "$work/published/release" 1.0.0 2>&1 | tee "$work/report"
grep -q 'Programs that trust modfit will assume its claims' "$work/report"
test "$(grep -c 'malformed-claim\|not-assumed' "$work/report")" = 0

from_archive() {
  new_machine "$1"
  new_caller "$1" tool "$work"/published/release/*.tar
}

from_archive example
readme_code 1 > src/main.stet
ships "$example_output"

from_archive trusting_product
trust
caller_code product > src/main.stet
ships 95
