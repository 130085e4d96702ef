# Notes

## Rules that must always hold
1. A finished value is the true remainder of what I computed, powers included. So it's never negative and is always less than the modulus, and I get the same answers from folding as from Barrett reduction.
2. No word overflows, however long my chain of sums and products is. At every length, the words of a residue, a product or a sum of products are proved or checked to stay within their tracked bounds, and a carry pass is skipped only when those bounds rule out overflow.
3. Any modulus from 1 up works, whether it's odd or even, short or long.
4. A quotient times its divisor equals what I divided, and a residue times its inverse equals 1.
5. I'm told that there's no inverse only when there is none, and the number that I get is the greatest common divisor of that residue and the modulus.
6. Equal residues have equal halves, however each was reached.
7. A program that uses any of the package's calls can be proved and released, with nothing cached and no edits to the package. So can one whose claims restate what README.md calls proved, whether or not it trusts the package.

## Other rules that a user would notice
- A modulus is folded if it has at most 8 signed bits, which are powers of two that are added or subtracted.
- It's also folded if it's close to a power of two. That means that the distance has at most half as many bits as the modulus, and has signed bits in at most 32 of its 64-bit words.
- Under a modulus of 1, every finished value is 0, and zero is its own inverse.
- A residue of another modulus or plan is refused even where the answer doesn't need its value, and before any failure to find an inverse or a half.
- No carry pass runs until an operation needs one. A sum that doesn't fit then carries each operand that's within two bits of full, even if carrying one would do.
- A carry pass that's forced on an operand which the call only reads is run on a copy, so it's repeated in each call until the caller uses `carry`.
- `carry_passes` counts the passes that the bounds forced or the caller asked for, so the count depends on how many bits the modulus leaves spare. It leaves out the reduction that ends each product and `drain`.
- A power with a random exponent of 1,024 bits or more takes no longer than 1.3 products for each bit. A negative power's inverse is extra.
- Under an odd modulus above 1, halving takes at most half as long as dividing by a loaded 2.
