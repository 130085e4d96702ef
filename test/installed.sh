#!/bin/sh
# Installs the package in new projects, and tries README.md's code there. Imports and proofs can work
# in this folder and still fail in a caller's. slow/shipped.sh has the callers that take longer.
. callers/setup.sh

new_caller example tool
readme_code 1 > src/main.stet
test "$(stet run src/main.stet)" = "$example_output"

new_caller claim tool
cat > src/main.stet <<'END'
import big { Nat }
import local/modfit { Modulus }

fn main() { Console.print("{reduce(Modulus.new(Nat.from_u64(101)), Nat.from_u64(500))}") }

END
readme_code 2 >> src/main.stet
ships 96
