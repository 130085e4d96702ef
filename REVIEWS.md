# Reviews

## 2027-01-08, at 0ebea82
This looked where the review below didn't. Its bug is still open, and also stops a caller's `stet prove`. No wrong answer or panic was found.

### Bug: a program that uses the package can't pass `stet prove`
**Input.** Set up the caller as in the review below, with README.md's example, and run `stet prove`. Then try this as src/main.stet, in a new caller:

```stet
import big { Nat }
import local/modfit { Modulus }

fn reduce(m: Modulus, n: Nat) -> Nat {
  claim result.value() < m.value.value()

  m.finish(m.load(n))
}

fn main() { Console.print("{reduce(Modulus.new(Nat.from_u64(101)), Nat.from_u64(500))}") }
```

**The right answer** is that both pass. The example has no claim of its own. The other's claim is one that README.md calls proved under any modulus: a finished value is less than the modulus.

**What it did.** The example failed after about 2 minutes, at the same claim as a release does. The other failed after a minute, at that claim and a second one, so mending the first may not be enough:

```
prove: NOT READY: it compiles, but 2 claims aren't proved (deps/local.modfit/core/tracked.stet:208, deps/local.modfit/limbs/layout.stet:226).
```

- Both fail with `--fresh` and with `--thorough`. The second fails after `stet prove deps` too, though that passes.
- `stet release --lib wasm` of a library that wraps the package fails at layout.stet:226. So does `stet release` of the example, if the package is added from the archive that `stet publish` writes.
- `stet publish` passes, but warns that programs "will have to prove the claims that they rely on". It gives six `malformed-claim` errors as the reason: products/schoolbook.stet:31 and 96, reduction/folding.stet:68 and 182, reduction/trim.stet:34, and reduction/triple_reducer.stet:24.

### For the owner to decide
The chosen plan can be slower than NOTES.md leads one to expect. You've settled which moduli are folded, so it may be just the note that should change. Asking for `:barrett` avoids each of these.

| Modulus | Why it's folded | Time for `mul`, as a multiple of Barrett's | NOTES.md |
|-|-|-:|-|
| 2^6060 - 2^6053 + 2^5050 + 2^4040 + 2^3030 + 2^2020 + 2^1010 + 1 | few signed bits | 3.3 to 3.4 | says up to 3 |
| 2^127 - 1 | both reasons | 1.8 to 2.8 | only gives a figure from about 1,000 bits |
| 2^32000 - (1 + 2^500 + 2^1000 + … + 2^15500) | close to a power of two | 2.8 | doesn't say that a close one can be slower |
| The same shape at 33,835 bits, with 32 dense words in place of the 32 bits | close to a power of two | 4.0 to 4.1 | the same |

### What was tried
- 6,300 drawn chains of calls against Python's integers, under both plans and moduli of 1 to 60,000 bits. Each ran natively, as Wasm, as JavaScript and under Valgrind. They also copied unfinished sums, and moved residues and sums between copies of a Modulus and one that was planned afresh.
- 2,300 of those from Python, on four threads at once, each with a stack of 256 KB and a different rounding mode.
- Six planes, against GMP: products, squares, sums and halves of random numbers and full digits, at 172 and 200 million bits under both plans, and 251 million under Barrett.
- Chains and sums of 4.5 billion products at 61 and 129 bits, and 2.2 billion at 255 and 256 bits. Memory stayed under 16 MB.
- Copies of a Modulus in `parallel.map` and `tasks.map`, a Modulus that's a `const`, powers worked out at build time, and a caller's own `stet test`.
- The demo and the three benchmarks behind README.md's tables, on a quiet machine. They agree with the tables, but for halving, which was quicker. `Modulus.new` took at most 60 products, up to 10 million bits.
- The limit of 1.3 products for each bit, which the review below couldn't settle. It held under both plans for 46 moduli of 31 to 90,000 bits, with exponents of 1,024 bits. The highest reading was 1.29.

Not tried: running on other processors. The caller builds for aarch64, but there was nothing to run it on.

## 2027-01-08, at abef909
One bug was found, and no wrong answer or panic.

### Bug: a program that uses the package can't be released
**Input.** Follow README.md in a new project, and then release it:

```sh
stet new caller tool empty
cd caller
stet add PATH/TO/modfit local/modfit
# Put README.md's example in src/main.stet.
stet release
```

**The right answer** is a release in out/main. SPEC.md asks for "a package that other programs import", and `stet release` is how a program is shipped.

**What it did.** After about 4 minutes, it exited with 1 and built nothing:

```
deps/local.modfit/limbs/layout.stet:226: not proved: no proof was found. The search reached its limit where the function ends at line 231.
  It couldn't prove `is_rounded_right(grid, width, size, weight)`.
  ...
The release wasn't built.
release: FAILED: the claim at deps/local.modfit/limbs/layout.stet:226 isn't proved.
```

- It fails in the same way with `--fresh`, with `--thorough --fresh`, after `stet prove deps`, and with the package's proofs/found/ copied into the caller. Without `--fresh`, a repeat fails in seconds.
- A caller that only prints `Modulus.new(Nat.from_u64(101)).plan` fails too. The same project is released if it doesn't import modfit.
- These all pass: `stet build` and `stet prove deps` in the caller, and `stet release` in the package's own folder.

### For the owner to decide
- **Halving an odd remainder under an even modulus fails,** as 7 does under 1000, though the ticket says that any residue is accepted. That's the open question in NOTES.md.
- **Halving isn't always twice as fast as dividing by a loaded 2,** though NOTES.md gives no exception. Under 10^300, 10^3220, 2^4096 and 2^8192, it took 63% to 91% as long, but that's beside a division which fails. Under a modulus of 1, it took 47% to 55%. Under the other odd moduli that I tried, it took at most 40%.
- **A power is right at its limit of 1.3 products for each bit.** Most readings were from 1.1 to 1.35, and a few were higher. The machine was too noisy to say that the limit is broken.
- **An inverse takes minutes under the longest moduli.** README.md says that its time grows with the square of the length. It took 4 s at a million bits and 40 s at 3 million. At 10 million, where a product takes 70 ms, I stopped it after about 7 minutes.

### What was tried
- About 475,000 drawn chains of calls, from an installed copy, against Python's integers. They covered both plans and the choice between them, and moduli of 1 to 400,000 bits, many at a length where the layout changes. Some were built with `--no-avx512`, `--min` or `--dev`.
- In those chains: moduli that are sparse, crowded at the top, powers of two or made of full limbs; operands with full limbs or next to a multiple of the modulus; the extreme Ints as factors and exponents; one residue on both sides of a call; sums of up to 400,000 products; and carrying on after a failure.
- Products and sums with full digits, at the longest Barrett modulus of each layout from 490,000 to 31 million bits, and at a folded one beside each. Also a fourth power at 40 and 100 million bits.
- Known answers: the Lucas-Lehmer test for 2^p - 1 with p = 86,243, 110,503 and 216,091, Fermat's test for eight primes 3 * 2^k + 1, and inverses for which all of Euclid's quotients are the same.
- A list of a million residues with three values and then two zeros, loading 100 million bits under short moduli, and printing a failure whose divisor has 3 million bits.
- Two moduli that were made to share a hash. One accepts the other's residues, which the owner has already allowed.

Not tried: other processors, Wasm, and moduli long enough for six planes.
