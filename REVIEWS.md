# Reviews

## 2027-01-08, at abef909
One bug was found, and no wrong answer or panic.

### Bug: a program that uses the package can't be released
**Input.** Follow README.md in a new project, and then release it:

```sh
stet new caller tool empty
cd caller
stet add PATH/TO/modfit local/modfit
# Put README.md's example in src/main.stet.
stet release
```

**The right answer** is a release in out/main. SPEC.md asks for "a package that other programs import", and `stet release` is how a program is shipped.

**What it did.** After about 4 minutes, it exited with 1 and built nothing:

```
deps/local.modfit/limbs/layout.stet:226: not proved: no proof was found. The search reached its limit where the function ends at line 231.
  It couldn't prove `is_rounded_right(grid, width, size, weight)`.
  ...
The release wasn't built.
release: FAILED: the claim at deps/local.modfit/limbs/layout.stet:226 isn't proved.
```

- It fails in the same way with `--fresh`, with `--thorough --fresh`, after `stet prove deps`, and with the package's proofs/found/ copied into the caller. Without `--fresh`, a repeat fails in seconds.
- A caller that only prints `Modulus.new(Nat.from_u64(101)).plan` fails too. The same project is released if it doesn't import modfit.
- These all pass: `stet build` and `stet prove deps` in the caller, and `stet release` in the package's own folder.

### For the owner to decide
- **Halving an odd remainder under an even modulus fails,** as 7 does under 1000, though the ticket says that any residue is accepted. That's the open question in NOTES.md.
- **Halving isn't always twice as fast as dividing by a loaded 2,** though NOTES.md gives no exception. Under 10^300, 10^3220, 2^4096 and 2^8192, it took 63% to 91% as long, but that's beside a division which fails. Under a modulus of 1, it took 47% to 55%. Under the other odd moduli that I tried, it took at most 40%.
- **A power is right at its limit of 1.3 products for each bit.** Most readings were from 1.1 to 1.35, and a few were higher. The machine was too noisy to say that the limit is broken.
- **An inverse takes minutes under the longest moduli.** README.md says that its time grows with the square of the length. It took 4 s at a million bits and 40 s at 3 million. At 10 million, where a product takes 70 ms, I stopped it after about 7 minutes.

### What was tried
- About 475,000 drawn chains of calls, from an installed copy, against Python's integers. They covered both plans and the choice between them, and moduli of 1 to 400,000 bits, many at a length where the layout changes. Some were built with `--no-avx512`, `--min` or `--dev`.
- In those chains: moduli that are sparse, crowded at the top, powers of two or made of full limbs; operands with full limbs or next to a multiple of the modulus; the extreme Ints as factors and exponents; one residue on both sides of a call; sums of up to 400,000 products; and carrying on after a failure.
- Products and sums with full digits, at the longest Barrett modulus of each layout from 490,000 to 31 million bits, and at a folded one beside each. Also a fourth power at 40 and 100 million bits.
- Known answers: the Lucas-Lehmer test for 2^p - 1 with p = 86,243, 110,503 and 216,091, Fermat's test for eight primes 3 * 2^k + 1, and inverses for which all of Euclid's quotients are the same.
- A list of a million residues with three values and then two zeros, loading 100 million bits under short moduli, and printing a failure whose divisor has 3 million bits.
- Two moduli that were made to share a hash. One accepts the other's residues, which the owner has already allowed.

Not tried: other processors, Wasm, and moduli long enough for six planes.
