# modfit
A Stet package for doing a great many sums and products under one long modulus, odd or even. It inspects the modulus once. If that's close to a power of two or has few signed bits, it plans to fold each product's high words into its low ones, and otherwise it prepares a Barrett reciprocal. Words have spare bits whose growth is tracked, so carries wait until they're needed.

Add it to your project with `stet add PATH/TO/modfit local/modfit`, and then:

```stet
import big { Nat }
import local/modfit { Modulus }

fn main() {
  prime = Nat.from_u64(1).shl(255).to_integer().sub_int(19).magnitude
  var field = Modulus.new(prime)
  a = field.load(Nat.from_u64(1).shl(200))
  b = field.load_int(-3)

  // (a + b) * (a - b) + 9 is 2^400, which leaves the same remainder as 19 * 2^145.
  x = field.add(field.mul(field.add(a, b), field.sub(a, b)), field.square(b))
  Console.print("{field.plan}: {field.finish(x).shr(145)}")  // folding: 19

  // A sum of products is reduced once, instead of once for each product.
  var sum = field.new_sum()
  field.add_product(edit sum, b, b)
  field.sub_product(edit sum, b, field.load_int(5))
  Console.print("{field.finish(field.drain(edit sum))}")  // 24
}
```

| Call | What it does |
|-|-|
| `Modulus.new(value)` | Plans the reduction, and fails if the value is zero. Add `:folding` or `:barrett` to choose the plan yourself. |
| `load`, `load_integer`, `load_int` | Turn a `big.Nat`, a `big.Integer` or an Int of any size into a `Residue`. |
| `add`, `sub`, `neg`, `scale` | Work word by word, with no carries until the spare bits run out. `scale` multiplies by an i32. |
| `mul`, `square` | Multiply and reduce. |
| `new_sum`, `add_product`, `sub_product`, `drain` | Add up products, and reduce them together. |
| `finish` | Returns the true remainder as a `big.Nat`. Finish residues to compare them. |
| `carry`, `carry_passes` | Run a carry pass early, and count those that have run. They only matter for speed. |

An operation reuses its first operand's memory, so `x = field.mul(x, y)` doesn't copy x. A residue belongs to one modulus and plan, and using it with another panics. A Modulus holds scratch space, so give each thread a copy. Timing depends on the values, so don't use this for secrets.

demo/main.stet finds Mersenne primes and the last digits of a huge Fibonacci number. Build it with `stet build demo/main.stet -o tmp/demo`, and run `tmp/demo`.

## Speed
These are nanoseconds for one operation on a shared Xeon with AVX-512, from bench/main.stet, which builds as the demo does.

| Modulus | Plan | `mul` | `add_product` | `add` | `big.mul_mod` |
|-|-|-:|-:|-:|-:|
| 2^255 - 19 | folding | 76 | 37 | 4 | 74 |
| P-256 | folding | 72 | 34 | 4 | 71 |
| 2^521 - 1 | folding | 133 | 65 | 4 | 215 |
| 2^2203 - 1 | folding | 767 | 546 | 10 | 1,996 |
| 3 * 2^2208 + 1 | folding | 1,138 | 579 | 10 | 1,859 |
| 2^44497 - 1 | folding | 117,750 | 110,750 | 138 | 499,000 |
| 256 random bits | Barrett | 105 | 30 | 3 | 73 |
| 1,024 random bits | Barrett | 383 | 146 | 5 | 541 |
| 4,096 random bits | Barrett | 4,046 | 1,828 | 17 | 7,390 |
| 65,536 random bits | Barrett | 789,000 | 268,500 | 243 | 1,035,000 |

Up to 256 bits or so, a lone product is no quicker than big's, and the gain is in sums and sums of products. Products use Karatsuba's method from about 6,600 bits, but Barrett's own two half products stay quadratic.

## What's proved
- A finished value is never negative, and is less than the modulus.
- Every word of a residue or a sum of products is within its tracked bound. One fact behind that is checked on every call instead: the size of the highest word after a reduction.
- A sum, a difference, a small multiple or a product that goes ahead without a carry pass is exact in every word, so nothing overflows. That the bounds allow it is checked on every call. The steps that put Karatsuba's three products together are checked for overflow as they run, and their answer is only tested.
- Two freshly carried numbers always pass that check.

## What's only tested
That a finished value is the *right* remainder, and so that both plans agree, is tested against big's plain arithmetic. That covers loading, carrying, both reductions and finishing. The tests use generated chains of operations, words filled to their limits, every length of modulus from 3 to 2,000 bits, and some up to 98,303.

The sums inside a reduction have no overflow checks. Room is proved to be left for one product for each high word. That a reduction adds no more than that, and that its factors are small enough, is argued in core/barrett.stet and core/folding.stet, and tested on full words.
