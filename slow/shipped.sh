#!/bin/sh
# Proves and releases callers of the package, each as if on a new machine. A caller proves the
# package's claims again, and isn't given proofs/found/, so `stet prove` here doesn't cover this.
# Run it from the package's folder after any change to code or proofs. It takes about six minutes.
. callers/setup.sh

new_machine example
new_caller example tool
readme_code 1 > src/main.stet
ships "$example_output"

# A false claim is refused at the caller's own line, and not inside the package.
readme_code 2 | sed 's/< m.value.value()$/< m.value.value() - 1/' >> src/main.stet
line=$(grep -n 'value() - 1$' src/main.stet | cut -d: -f1)
if stet prove > "$work/report" 2>&1; then exit 1; fi
tail -n 1 "$work/report" | grep "but the claim at src/main.stet:$line isn't proved"

new_machine every_call
new_caller every_call tool
caller_code every_call > src/main.stet
answers='500, true, true, 143, 300, no half, 5, 999, 979, 993, 24, 998, 401, 449, 143, 858, shares 2, (667, 143), true'
ships "$answers
$answers"

# What's proved depends on what the program reaches, so these two reach little.
new_machine plan
new_caller plan tool
cat > src/main.stet <<'END'
import big { Nat }
import local/modfit { Modulus }

fn main() { Console.print("{Modulus.new(Nat.from_u64(101)).plan}") }
END
stet release
test "$(out/main)" = folding

new_machine product
new_caller product package
cat > product.stet <<'END'
import big { Nat }
import local/modfit { Modulus }

export fn product(a: Int, b: Int) -> u64 {
  var m = Modulus.new(Nat.from_u64(101)) catch _ { panic("101 isn't 0") }
  m.finish(m.mul(m.load_int(a), m.load_int(b))).to_u64() else panic("it's less than 101")
}

expect product(20, 30) == 95
END
stet release --lib wasm product.stet -o dist
stet test --wasm product.stet
