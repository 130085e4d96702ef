# Measurements
These times were measured, and aren't promises. To take your own, build a program in bench/ and run it, as in `stet build bench/calls.stet -o tmp/calls && tmp/calls`.

## Single calls
These are nanoseconds for one operation on a shared Intel Xeon with AVX-512, from bench/calls.stet. They vary by about 30% with what else the machine is doing.

| Modulus | Plan | `mul` | `square` | `add_product` | `add` | `big.mul_mod` |
|-|-|-:|-:|-:|-:|-:|
| 2^255 - 19 | folding | 31 | 33 | 13 | 2 | 65 |
| P-256 | folding | 35 | 35 | 13 | 2 | 65 |
| 2^521 - 1 | folding | 54 | 51 | 26 | 3 | 182 |
| 2^2203 - 1 | folding | 275 | 229 | 215 | 5 | 1,667 |
| 3 * 2^2208 + 1 | folding | 417 | 369 | 215 | 5 | 1,585 |
| 2^44497 - 1 | folding | 9,687 | 9,593 | 4,710 | 54 | 471,000 |
| 64 random bits | Barrett | 15 | 12 | 5 | 2 | 24 |
| 256 random bits | Barrett | 42 | 44 | 13 | 2 | 67 |
| 1,024 random bits | Barrett | 139 | 122 | 55 | 3 | 416 |
| 4,096 random bits | Barrett | 1,414 | 1,183 | 702 | 8 | 4,578 |
| 65,536 random bits | Barrett | 49,000 | 47,625 | 11,546 | 104 | 996,000 |

Up to 129 bits, or 85 under folding, a number is three Ints. Longer ones are kept in floats, with up to 48 bits in each, and multiplied eight at a time. With AVX2 alone, that takes up to four times as long.

From about 4,300 bits, products use Fourier transforms, and the transform of the last right-hand factor is kept. So put a factor that repeats on the right, as `mul` and `add_product` do in the table. `Modulus.new` costs as much as tens of products, so keep the Modulus.

Above 1,373 bits under folding, or 1,417 under Barrett, checking the words against their bounds costs a product about 4%, and from 1% to 8% in single measurements.

bench/jobs.stet times whole jobs, from loading to finishing: a chain of squares, Horner's rule, a matrix product and an elliptic-curve formula.

## Folding beside Barrett reduction
This is the time for `mul` under folding, as a multiple of its time under Barrett, so Barrett is the quicker above 1. A *signed bit* is a power of two that's added or subtracted. The 5 or 8 signed bits are spread over the whole length. The last two columns are a power of two, less random 64-bit words that are spread over its lower half, or as many as fit there.

| Bits | 2^n - 1, or less one word | 3 * 2^n + 1 | 5 signed bits | 8 signed bits | Less 8 words | Less 32 words |
|-|-:|-:|-:|-:|-:|-:|
| Up to 85 | 0.8 | 0.8 | 0.8 | 0.8 | 0.8 | 0.8 |
| **86 to 129** | 1.2 to 2.2 | 1.2 to 2.2 | 1.2 to 2.2 | 1.2 to 2.2 | 1.2 to 2.2 | 1.2 to 2.2 |
| **270 to 313** | 1.1 to 1.5 | 1.2 to 1.5 | 1.2 to 1.5 | 1.1 to 1.5 | 1.1 to 1.5 | 1.1 to 1.5 |
| **592 to 635, 1,006 to 1,049** | 1.0 to 1.7 | 1.4 to 1.9 | 1.5 to 1.9 | 1.5 to 2.0 | 1.4 to 2.0 | 1.4 to 2.0 |
| Others from 130 to 1,373 | 0.6 to 0.9 | 0.7 to 1.1 | 0.7 to 1.1 | 0.7 to 1.1 | 0.7 to 1.1 | 0.7 to 1.1 |
| **1,374 to 1,417, 2,251 to 2,294, 3,076 to 3,119** | 1.0 to 1.4 | 1.6 to 2.0 | 2.0 to 2.4 | 2.0 to 2.4 | 1.8 to 2.1 | 1.8 to 2.2 |
| Others from 1,418 to 4,317 | 0.6 to 0.9 | 0.8 to 1.1 | 1.0 to 1.4 | 1.1 to 1.5 | 0.9 to 1.2 | 0.9 to 1.3 |
| 4,318 to 130,000 | 0.5 to 0.8 | 0.6 to 1.4 | 0.8 to 2.9 | 1.0 to 3.6 | 0.9 to 2.2 | 0.9 to 4.4 |
| 150,000 to 2 million | 0.5 | 0.5 to 0.7 | 0.7 to 1.0 | 0.9 to 1.7 | 0.7 to 1.0 | 1.3 to 2.5 |

These are what bench/plans.stet measured at about 270 lengths, and aren't limits. The worst were at about 6,060 bits for 8 signed bits, and 34,000 for 32 words. If each of those words has just one signed bit, that's about 2.8 at 32,000 bits. Above 4,317 bits the multiple swings with the length, so time both plans on your own modulus.

If you ask for `:folding` where it wouldn't be chosen, a product's time may grow with the square of the length. At a million bits, that can be over 100 times as long as under Barrett.

## Powers and inverses
These are from bench/powers.stet, on the same machine. The power has a random exponent of 1,024 bits, and a *full* power has one as long as the modulus. The list has 2,000 items, and its one inverse is left out.

| Modulus | `pow`, in µs | Products for each bit | `inverse`, in µs | Share of a full power | `inverses`: products for each item |
|-|-:|-:|-:|-:|-:|
| 2^61 - 1 | 14 | 1.23 | 0.4 | 48% | 3.8 |
| 2^255 - 19 | 40 | 1.07 | 2.5 | 26% | 2.6 |
| 2^521 - 1 | 63 | 1.13 | 6.0 | 19% | 3.1 |
| 2^2203 - 1 | 292 | 1.02 | 33 | 5.3% | 3.2 |
| 2^44497 - 1 | 12,111 | 1.20 | 3,731 | 0.7% | 4.0 |
| 64 random bits | 18 | 1.20 | 0.6 | 51% | 3.6 |
| 256 random bits | 53 | 1.24 | 2.5 | 19% | 2.9 |
| 1,024 random bits | 150 | 1.07 | 13 | 8.4% | 3.1 |
| 4,096 random bits | 1,446 | 0.99 | 80 | 1.4% | 3.1 |
| 65,536 random bits | 58,982 | 1.19 | 7,879 | 0.2% | 3.5 |

A list always does three products for each item. They're compared here with a `mul` whose factor repeats, which saves a transform that two of those three can't. A list that fails takes one product for each item, and an inverse for each halving of its length. A negative power takes an inverse as well as the power. An inverse's time grows with the square of the length, to about 2 seconds at a million bits.

## Halves
These are nanoseconds from bench/halving.stet, each the median of five runs on a busier day than the tables above. It makes each random modulus odd, so that `div` succeeds.

| Modulus | Plan | `halve` | `div` by a loaded 2 | Share |
|-|-|-:|-:|-:|
| 2^61 - 1 | folding | 64 | 268 | 24% |
| 2^255 - 19 | folding | 102 | 487 | 21% |
| 2^521 - 1 | folding | 169 | 708 | 24% |
| 2^2203 - 1 | folding | 440 | 1,615 | 27% |
| 2^44497 - 1 | folding | 7,800 | 31,200 | 25% |
| 64 random bits | Barrett | 65 | 373 | 17% |
| 256 random bits | Barrett | 114 | 486 | 23% |
| 1,024 random bits | Barrett | 270 | 944 | 29% |
| 4,096 random bits | Barrett | 776 | 4,122 | 19% |
| 65,536 random bits | Barrett | 14,500 | 101,250 | 14% |

Halving finishes the residue and loads the half, so its time grows in step with the length, to about a millisecond at 3 million bits. Under a short modulus, that's still more than a product takes. So if that's odd, it's quicker yet to halve 1 once, and `mul` by the result.

## A caller's first proof
The mark is `trusted`, in the caller's package.stet. These are single measurements on four cores, with nothing cached. The machine was busier for the last column, and those proofs have taken as little as 90 seconds. `stet release` then takes about two minutes more, mostly to compile.

| Seconds for a first proof | With the mark | Without it |
|-|-:|-:|
| The example at the top, which has no claim | 13 | 160 |
| callers/product.stet, which claims a product's remainder | 75 | 120 |
| callers/every_call.stet, which restates what's proved | 135 | 175 |

Without the mark, a program that only loads and finishes takes half a minute.
