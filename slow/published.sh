#!/bin/sh
# Publishes the package, and ships callers from the archive, each as if on a new machine.
# Run it from the package's folder after any change to code or proofs. It takes about 45 minutes.
. callers/setup.sh

# Publishing writes package.proved beside the source, so it's given a copy.
cp -R "$package" "$work/modfit"
cd "$work/modfit"
mkdir "$work/published"
stet publish "$work/published/release" 1.0.0 2>&1 | tee "$work/report"
grep -q 'Programs that trust modfit will assume its claims' "$work/report"
test "$(grep -c 'malformed-claim\|not-assumed' "$work/report")" = 0

from_archive() {
  new_machine "$1"
  new_caller "$1" tool "$work"/published/release/*.tar
}

# A program that trusts the package assumes some of its claims, and proves others again from those.
# Which ones depends on what it calls and claims, so each of these is a program of its own.
from_archive trusting_every_call
trust
caller_code every_call > src/main.stet
ships "$every_call_output"

from_archive trusting_example
trust
readme_code 1 > src/main.stet
ships "$example_output"

from_archive trusting_product
trust
caller_code product > src/main.stet
ships 95

caller_code product | sed 's/== a.value() \* b.value() % m.value.value()/< m.value.value() - 1/' > src/main.stet
is_refused_at 'value() - 1 }$'

from_archive trusting_square
trust
caller_code square > src/main.stet
ships 43

from_archive trusting_product_and_sum
trust
caller_code product_and_sum > src/main.stet
ships 1

# Without the mark, a program proves all that it relies on.
from_archive example
readme_code 1 > src/main.stet
ships "$example_output"

from_archive product
caller_code product > src/main.stet
ships 95

from_archive every_call
caller_code every_call > src/main.stet
ships "$every_call_output"
