# Notes

## Open questions about the spec
- **How close is "close to a power of two", and how few are "few signed bits"?** The spec gives no numbers. Here, close means that the distance has at most half as many bits as the modulus, and few means at most 8.
- **Which plans are "available"?** Here, both plans work for every modulus, and a caller can ask for the one that wasn't chosen.

## Rules that must always hold
1. A finished value is the true remainder of what I computed.
2. A finished value is never negative, and is always less than the modulus.
3. No word overflows, however long my chain of sums and products is. A carry pass is skipped only when the tracked bounds rule that out.
4. I get the same answers from folding as from Barrett reduction.
5. Any modulus from 1 up works, whether it's odd or even, short or long.
