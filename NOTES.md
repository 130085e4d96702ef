# Notes

## Open questions about the spec
- **How close is "close to a power of two", and how few are "few signed bits"?** The spec gives no numbers. Here, few means at most 8. Close means that the distance has at most half as many bits as the modulus, and has signed bits in at most 32 of its 64-bit words, since folding a busier one is slower than Barrett reduction.
- **Which plans are "available"?** Here, both plans work for every modulus, and a caller can ask for the one that wasn't chosen.
- **Should a modulus with few signed bits be folded even where that's slower?** Here it is, as the spec says. From about 1,000 bits, eight widely spread signed bits can make a product take up to 3 times as long as under Barrett. The alternative is to choose by an estimate of the cost.
- **Does "for as long as it can prove safe" forbid any early carry pass?** Here, no pass runs until an operation needs one. But a sum that doesn't fit then carries each operand that's within two bits of full, even if carrying one would do. Carrying only one would cost a pass at every step of a chain of doublings.

## Rules that must always hold
1. A finished value is the true remainder of what I computed.
2. A finished value is never negative, and is always less than the modulus.
3. No word overflows, however long my chain of sums and products is. A carry pass is skipped only when the tracked bounds rule that out.
4. I get the same answers from folding as from Barrett reduction.
5. Any modulus from 1 up works, whether it's odd or even, short or long.

## Other rules that a user would notice
- Under a modulus of 1, every finished value is 0.
- Residues and sums can be shared between two Modulus values that have the same number and plan. A mix-up is detected by a 64-bit hash of those, and by the size of the residue or sum. Two moduli can be made to have the same hash on purpose, and then it isn't.
- `carry_passes` counts the passes that the bounds forced or the caller asked for, so the count depends on how many bits the modulus leaves spare. It leaves out the reduction that ends `mul`, `square` and `drain`.
- A carry pass that's forced on an operand which the call only reads is run on a copy, so it's repeated in each call until the caller uses `carry`.
