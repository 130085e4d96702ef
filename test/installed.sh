#!/bin/sh
# Installs the package in new projects. Imports and proofs can work in this folder and still fail in
# a caller's.
. callers/setup.sh

new_caller example tool
readme_code 1 > src/main.stet
test "$(stet run src/main.stet)" = "$example_output"

new_caller claim tool
cat > src/main.stet <<'END'
import big { Nat }
import local/modfit { Modulus }

fn main() { Console.print("{reduce(Modulus.new(Nat.from_u64(101)), Nat.from_u64(500))}") }

fn reduce(m: Modulus, n: Nat) -> Nat {
  claim result.value() < m.value.value()

  m.finish(m.load(n))
}
END
stet prove
stet release
test "$(out/main)" = 96
