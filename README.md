# modfit
A Stet package for doing a great many sums, products, powers and quotients under one long modulus, odd or even. It inspects the modulus once. If that's close to a power of two or has few signed bits, it plans to fold each product's high words into its low ones, and otherwise it prepares a Barrett reciprocal. Words have spare bits whose growth is tracked, so carries wait until they're needed.

Add it to your project with `stet add PATH/TO/modfit local/modfit`, and then:

```stet
import big { Nat }
import local/modfit { Modulus }

fn main() {
  prime = Nat.from_u64(1).shl(255).to_integer().sub_int(19).magnitude
  var field = Modulus.new(prime)
  a = field.load(Nat.from_u64(1).shl(200))
  b = field.load_int(-3)

  // (a + b) * (a - b) + 9 is 2^400, which leaves the same remainder as 19 * 2^145.
  x = field.add(field.mul(field.add(a, b), field.sub(a, b)), field.square(b))
  Console.print("{field.plan}: {field.finish(x).shr(145)}")  // folding: 19

  // A sum of products is reduced once, instead of once for each product.
  var sum = field.new_sum()
  field.add_product(edit sum, b, b)
  field.sub_product(edit sum, b, field.load_int(5))
  Console.print("{field.finish(field.drain(edit sum))}")  // 24

  // Under a prime, the power prime - 2 is the inverse.
  inverse = field.pow(b, prime.to_integer().sub_int(2).magnitude)
  quotient = field.div(a, b) catch failure {
    return Console.print("{failure.divisor} divides both b and the modulus")
  }

  Console.print("{field.are_equal(quotient, field.mul(a, inverse))}")  // true
}
```

| Call | What it does |
|-|-|
| `Modulus.new(value)` | Plans the reduction, and fails if the value is zero. Add `:folding` or `:barrett` to choose the plan yourself, for any modulus. |
| `load`, `load_integer`, `load_int` | Turn a `big.Nat`, a `big.Integer` or an Int of any size into a `Residue`. |
| `add`, `sub`, `neg`, `scale` | Work word by word, with no carries until the spare bits run out. `scale` multiplies by an i32, and a factor of more than about 7 bits may need a carry pass each time. |
| `mul`, `square` | Multiply and reduce. |
| `new_sum`, `add_product`, `sub_product`, `drain` | Add up products, and reduce them together. |
| `inverse`, `div` | Invert a residue, or multiply by its inverse. If it has none, they fail with `NoInverse`, whose `divisor` is its greatest common divisor with the modulus. |
| `halve` | Divides by 2, faster than `div`. It takes the true remainder, adds the modulus if that's odd, and drops the lowest bit. Under an even modulus, an odd remainder has no half and fails with `NoHalf`, and an even one gets the smaller of its two. Under an odd modulus, it never fails. |
| `inverses` | Inverts a whole list for the cost of one inverse, and three products for each item. It fails with `NoInverseAt`, which has the `position` and the `divisor` of the first item that has none. |
| `pow`, `pow_integer`, `pow_int` | Raise a residue to a `big.Nat`, a `big.Integer` or an Int. Anything to the power 0 is 1. A negative power is that power of the inverse, and fails as `inverse` does. |
| `finish` | Returns the true remainder as a `big.Nat`. |
| `is_zero`, `are_equal` | Compare true remainders, however each was reached. |
| `carry`, `carry_passes` | Run a carry pass early, and count those that have run. They only matter for speed. |

A sum or a product reuses its first operand's memory, so `x = field.mul(x, y)` doesn't copy x. Two Modulus values with the same number and plan can share residues and sums, and using one with any other panics. That's detected by its size and a 64-bit hash, so two moduli that were made to share a hash can get past it. A Modulus holds scratch space, so give each thread a copy. Timing depends on the values, so don't use this for secrets.

demo/main.stet finds Mersenne primes and the last digits of a huge Fibonacci number. Build it with `stet build demo/main.stet -o tmp/demo`, and run `tmp/demo`.

## Speed
These are nanoseconds for one operation on a shared Intel Xeon with AVX-512, from bench/calls.stet, which builds as the demo does. They vary by about 30% with what else the machine is doing.

| Modulus | Plan | `mul` | `square` | `add_product` | `add` | `big.mul_mod` |
|-|-|-:|-:|-:|-:|-:|
| 2^255 - 19 | folding | 31 | 33 | 13 | 2 | 65 |
| P-256 | folding | 35 | 35 | 13 | 2 | 65 |
| 2^521 - 1 | folding | 54 | 51 | 26 | 3 | 182 |
| 2^2203 - 1 | folding | 275 | 229 | 215 | 5 | 1,667 |
| 3 * 2^2208 + 1 | folding | 417 | 369 | 215 | 5 | 1,585 |
| 2^44497 - 1 | folding | 9,687 | 9,593 | 4,710 | 54 | 471,000 |
| 64 random bits | Barrett | 15 | 12 | 5 | 2 | 24 |
| 256 random bits | Barrett | 42 | 44 | 13 | 2 | 67 |
| 1,024 random bits | Barrett | 139 | 122 | 55 | 3 | 416 |
| 4,096 random bits | Barrett | 1,414 | 1,183 | 702 | 8 | 4,578 |
| 65,536 random bits | Barrett | 49,000 | 47,625 | 11,546 | 104 | 996,000 |

Up to 129 bits, or 85 under folding, a number is three Ints. Longer ones are kept in floats, with up to 48 bits in each, and multiplied eight at a time. With AVX2 alone, that takes up to four times as long.

From about 4,300 bits, products use Fourier transforms, and the transform of the last right-hand factor is kept. So put a factor that repeats on the right, as `mul` and `add_product` do in the table. `Modulus.new` costs as much as tens of products, so keep the Modulus.

bench/jobs.stet times whole jobs, from loading to finishing: a chain of squares, Horner's rule, a matrix product and an elliptic-curve formula.

### When to ask for Barrett
The plan is chosen by the modulus's shape, and folding isn't always the quicker. Try `Modulus.new(value, :barrett)` if:
- The modulus has 86 to 129 bits, whatever its shape. A product then takes as little as half as long.
- Its length is in one of the table's other narrow bands, where folding needs more words than Barrett does.
- It has over about 1,400 bits, and its signed bits are spread out: five or more of them, or eight or more words of them. That matters most from about 4,300 bits to a few hundred thousand.

This is the time for `mul` under folding, as a multiple of its time under Barrett, so Barrett is the quicker above 1. The 5 or 8 signed bits are spread over the whole length. The last two columns are a power of two, less random 64-bit words that are spread over its lower half, or as many as fit there.

| Bits | 2^n - 1, or less one word | 3 * 2^n + 1 | 5 signed bits | 8 signed bits | Less 8 words | Less 32 words |
|-|-:|-:|-:|-:|-:|-:|
| Up to 85 | 0.8 | 0.8 | 0.8 | 0.8 | 0.8 | 0.8 |
| **86 to 129** | 1.2 to 2.2 | 1.2 to 2.2 | 1.2 to 2.2 | 1.2 to 2.2 | 1.2 to 2.2 | 1.2 to 2.2 |
| **270 to 313** | 1.1 to 1.5 | 1.2 to 1.5 | 1.2 to 1.5 | 1.1 to 1.5 | 1.1 to 1.5 | 1.1 to 1.5 |
| **592 to 635, 1,006 to 1,049** | 1.0 to 1.7 | 1.4 to 1.9 | 1.5 to 1.9 | 1.5 to 2.0 | 1.4 to 2.0 | 1.4 to 2.0 |
| Others from 130 to 1,373 | 0.6 to 0.9 | 0.7 to 1.1 | 0.7 to 1.1 | 0.7 to 1.1 | 0.7 to 1.1 | 0.7 to 1.1 |
| **1,374 to 1,417, 2,251 to 2,294, 3,076 to 3,119** | 1.0 to 1.4 | 1.6 to 2.0 | 2.0 to 2.4 | 2.0 to 2.4 | 1.8 to 2.1 | 1.8 to 2.2 |
| Others from 1,418 to 4,317 | 0.6 to 0.9 | 0.8 to 1.1 | 1.0 to 1.4 | 1.1 to 1.5 | 0.9 to 1.2 | 0.9 to 1.3 |
| 4,318 to 130,000 | 0.5 to 0.8 | 0.6 to 1.4 | 0.8 to 2.9 | 1.0 to 3.6 | 0.9 to 2.2 | 0.9 to 4.4 |
| 150,000 to 2 million | 0.5 | 0.5 to 0.7 | 0.7 to 1.0 | 0.9 to 1.7 | 0.7 to 1.0 | 1.3 to 2.5 |

These are what bench/plans.stet measured at about 270 lengths, and aren't limits. The worst were at about 6,060 bits for 8 signed bits, and 34,000 for 32 words. If each of those words has just one signed bit, that's about 2.8 at 32,000 bits. Above 4,317 bits the multiple swings with the length, so time both plans on your own modulus.

If you ask for `:folding` where it wouldn't be chosen, a product's time may grow with the square of the length. At a million bits, that can be over 100 times as long as under Barrett.

### Powers, inverses and halves
These are from bench/powers.stet, on the same machine. The power has a random exponent of 1,024 bits, and a *full* power has one as long as the modulus. The list has 2,000 items, and its one inverse is left out.

| Modulus | `pow`, in µs | Products for each bit | `inverse`, in µs | Share of a full power | `inverses`: products for each item |
|-|-:|-:|-:|-:|-:|
| 2^61 - 1 | 14 | 1.23 | 0.4 | 48% | 3.8 |
| 2^255 - 19 | 40 | 1.07 | 2.5 | 26% | 2.6 |
| 2^521 - 1 | 63 | 1.13 | 6.0 | 19% | 3.1 |
| 2^2203 - 1 | 292 | 1.02 | 33 | 5.3% | 3.2 |
| 2^44497 - 1 | 12,111 | 1.20 | 3,731 | 0.7% | 4.0 |
| 64 random bits | 18 | 1.20 | 0.6 | 51% | 3.6 |
| 256 random bits | 53 | 1.24 | 2.5 | 19% | 2.9 |
| 1,024 random bits | 150 | 1.07 | 13 | 8.4% | 3.1 |
| 4,096 random bits | 1,446 | 0.99 | 80 | 1.4% | 3.1 |
| 65,536 random bits | 58,982 | 1.19 | 7,879 | 0.2% | 3.5 |

A list always does three products for each item. They're compared here with a `mul` whose factor repeats, which saves a transform that two of those three can't. A list that fails takes one product for each item, and an inverse for each halving of its length. A negative power takes an inverse as well as the power. An inverse's time grows with the square of the length, to about 2 seconds at a million bits.

These are nanoseconds from bench/halving.stet, each the median of five runs on a busier day than the tables above. It makes each random modulus odd, so that `div` succeeds.

| Modulus | Plan | `halve` | `div` by a loaded 2 | Share |
|-|-|-:|-:|-:|
| 2^61 - 1 | folding | 64 | 268 | 24% |
| 2^255 - 19 | folding | 102 | 487 | 21% |
| 2^521 - 1 | folding | 169 | 708 | 24% |
| 2^2203 - 1 | folding | 440 | 1,615 | 27% |
| 2^44497 - 1 | folding | 7,800 | 31,200 | 25% |
| 64 random bits | Barrett | 65 | 373 | 17% |
| 256 random bits | Barrett | 114 | 486 | 23% |
| 1,024 random bits | Barrett | 270 | 944 | 29% |
| 4,096 random bits | Barrett | 776 | 4,122 | 19% |
| 65,536 random bits | Barrett | 14,500 | 101,250 | 14% |

Halving finishes the residue and loads the half, so its time grows in step with the length, to about a millisecond at 3 million bits. Under a short modulus, that's still more than a product takes. So if that's odd, it's quicker yet to halve 1 once, and `mul` by the result.

## What's proved
A residue or a sum is kept in words, with a *tracked bound* on how large those may be. A call is *right* if its answer has the true remainder, and its answer's words are whole numbers within their bound. Each call's proof takes it that the operands' words were too. The claims are on the calls in modfit.stet, powers.stet, division.stet and inverses.stet.

| These calls are right | Under folding | Under Barrett | Assuming |
|-|-|-|-|
| Loading, `finish`, `is_zero`, `are_equal`, `inverse` and `halve` | any modulus | any modulus | |
| `add`, `sub`, `neg`, `scale` and `carry` | any modulus | any modulus | IEEE rounding |
| Every call | up to 85 bits | up to 129 bits | |
| Every call | up to 1,373 bits | up to 1,417 bits | IEEE rounding |

So at the lengths where every call is right, no word overflows, and a chain of any length finishes with the true remainder. Up to 1,373 bits, both plans give the same answer. proved.stet shows that for every chain of sums, products, `halve` and `pow` on two residues and a sum.

These hold at the lengths where every call is right:
- A quotient times its divisor is what was divided.
- A negative power times the positive one is 1.
- `inverses` gives each item's inverse. If it fails, it names the first item that has none, and that item's greatest common divisor with the modulus.

These hold under any modulus:
- A residue's true remainder times its inverse's leaves the remainder of 1.
- `inverse`, `div` and a negative power fail exactly when there's no inverse, and give the greatest common divisor of the true remainder and the modulus.
- Twice a half is what was halved, and where two numbers would do, it's the smaller. `halve` fails exactly when none would.
- Equal residues have equal halves, or else neither has one.
- A finished value is never negative, and is less than the modulus.
- Once a call has carried its operands, their tracked bounds leave room for a sum or a product. So no call panics because carrying left too little room.

The proofs stop here:
- Beyond the table's last row, a product's value is only tested. What's proved under any modulus is then about the value that a residue holds, and doesn't show that a product put the right value there.
- The prover can't show that a float operation is exact. So the claims about floats have the condition that whole numbers are added and multiplied as IEEE 754 says. limbs/floats.stet states it, and it's tested on the processor.
- The claims are about calls that return. That every call does, with no other panic, is only tested. That includes `Modulus.new` accepting every modulus from 1 up.
- They rely on big's own claims.

## What's checked at run time
- Each call panics if a residue or a sum has another modulus's hash, or another size.
- Above 1,373 bits under folding, or 1,417 under Barrett, a call panics if a word has outgrown its tracked bound. That covers each column of a product before it's reduced, each column of a sum whenever products are added to it, and each limb that a reduction leaves. It costs a product about 4%, and from 1% to 8% in single measurements.
- A reduction of columns in memory panics if the highest is more than its layout allows. `drain` trims such a column first.
- Indexes and Int arithmetic that aren't proved safe are guarded.

## What's only tested
**Products and sums of products above 1,373 bits under folding, or 1,417 under Barrett.** That covers multiplying by tiles or by transforms, and the reductions that follow. It also covers what's built on them: the value of a power or a quotient, and both the answers and the failure of `inverses`. Their words are checked against their tracked bounds. It's only tested that those words are whole numbers with the true remainder, and so that the plans agree there. The working sums inside a product or a reduction have no tracked bounds, and aren't checked themselves. That they have room, and that a reduction's estimated quotient is close enough, is proved of the method in exact arithmetic, and only tested of the code. For Barrett by transforms, that proof takes as given that shortening and rounding the estimate changes it by at most 2.

A transform's rounding errors are kept under a half by a published worst-case bound, which limbs/layout.stet cites. It's proved that any one product's tracked bounds keep to its formula. A sum's products share an inverse transform in batches, and it's proved that the tracked total for a batch keeps to it too. That a full batch is transformed before the next one starts is only tested. The formula itself is taken on trust, and so is that it holds for this kind of transform. The accuracy of the roots, and products of the heaviest factors that are allowed, are tested.

The tests compare with big's plain arithmetic, on:
- generated chains of calls under moduli of up to 13,000 bits, which start from numbers up to three times as long
- powers, quotients and lists at every length of modulus from 3 to 4,700 bits and some up to 70,000, and full powers under Mersenne primes of up to 44,497 bits
- halves at every length of modulus from 3 to 4,700 bits, and some up to 2,550,000
- words and columns that are filled to their limits
- sums of hundreds of like-signed products whose factors fill their highest limbs, at every length of modulus from 3 to 4,700 bits, and some up to 2,550,000

Which plan is chosen, that a chosen fold's work grows no faster than the length, and how few carry passes a chain needs, are only tested too. The speeds are only measured.

## Proving and releasing your program
`stet prove` and `stet release` in your project prove the package's claims that yours rely on, even if you have none of your own. With nothing cached, that first proof takes from a minute and a half to three minutes on four cores, for the example above or a program that makes every call, and half a minute for one that only loads and finishes. After that it takes seconds. Commit the proofs/found/ that it writes, to speed up other machines.

Your own claims can restate what's proved, in plain arithmetic. This needs no proof steps:

```stet
fn reduce(m: Modulus, n: Nat) -> Nat {
  claim result.value() < m.value.value()
  claim result.value() == n.value() % m.value.value()

  m.finish(m.load(n))
}
```

Put the conditions from "What's proved" in an `if`, as in `claim if m.value.bit_length() <= 85 { … }`. IEEE rounding is `floats_round_right()`, which you import from the package. For a residue that your function is passed, `m.is_sound(a)` says that its words are within their bound, and `m.value_of(a)` is its true remainder. The programs in callers/ have more examples.

### Trusting the package
Add the archive that `stet publish` writes, with `stet add PATH/TO/ARCHIVE.tar local/modfit`. Then put `trusted` at the end of its line in your package.stet, after the hash:

```
package local/modfit sha384:… trusted
```

That gives the package all of your program's rights, and Stet takes its word for its claims where it can. A program with no claims of its own then has next to nothing to prove. But Stet still proves some of the code again under the calls that your own claims rely on. That's mainly planning a modulus, finishing, sums, powers, and products with their reductions. So such a program's first proof is shorter with the mark, but still takes a minute or two.

These are single measurements on four cores, with nothing cached. The machine was busier for the last column, and those proofs have taken as little as 90 seconds. `stet release` then takes about two minutes more, mostly to compile.

| Seconds for a first proof | With the mark | Without it |
|-|-:|-:|
| The example at the top, which has no claim | 13 | 160 |
| callers/product.stet, which claims a product's remainder | 75 | 120 |
| callers/every_call.stet, which restates what's proved | 135 | 175 |

The mark only saves time on the published archive, under the version of Stet that published it. If you added the package's folder, its claims are proved as they are without the mark.

### Checking a change to the package
The gate, which is .ci/run, proves and releases the function above in a new project. It also refuses a source file in a folder named proofs, which a trusting program isn't given. So lemmas go in the folders named lemmas.

The gate can't publish the package in the time that it has, so it doesn't try a trusting program. After changing the package, also run these, which start each program with nothing cached:
- slow/shipped.sh ships the example, a caller of every call and a WebAssembly library, from the package's folder.
- slow/published.sh publishes the package, and ships the example and each program in callers/ with the mark of trust, and three of them without it. It takes about 45 minutes.
