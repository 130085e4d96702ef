#!/bin/sh
# Proves and releases callers of the package, each as if on a new machine. A caller proves the
# package's claims again, and isn't given proofs/found/, so `stet prove` here doesn't cover this.
# Run it from the package's folder after any change to code or proofs. It takes about six minutes.
. callers/setup.sh

new_machine example
new_caller example tool
readme_code 1 > src/main.stet
ships "$example_output"

readme_code 2 | sed 's/< m.value.value()$/< m.value.value() - 1/' >> src/main.stet
is_refused_at 'value() - 1$'

new_machine every_call
new_caller every_call tool
caller_code every_call > src/main.stet
ships "$every_call_output"

# What's proved depends on what the program reaches, so these two reach little.
new_machine plan
new_caller plan tool
cat > src/main.stet <<'END'
import big { Nat }
import local/modfit { Modulus }

fn main() { Console.print("{Modulus.new(Nat.from_u64(101)).plan}") }
END
stet release
test "$(out/main)" = folding

new_machine product
new_caller product package
cat > product.stet <<'END'
import big { Nat }
import local/modfit { Modulus }

export fn product(a: Int, b: Int) -> u64 {
  var m = Modulus.new(Nat.from_u64(101)) catch _ { panic("101 isn't 0") }
  m.finish(m.mul(m.load_int(a), m.load_int(b))).to_u64() else panic("it's less than 101")
}

expect product(20, 30) == 95
END
stet release --lib wasm product.stet -o dist
stet test --wasm product.stet
