# modfit
modfit is a Stet package for doing a great many sums, products, powers and quotients under one long modulus, odd or even. It inspects the modulus once, and plans how to reduce products. If the modulus is close to a power of two, or is a sum or difference of just a few of them, it plans *folding*, which adds a product's high part into its low part. Otherwise it plans *Barrett reduction*, which estimates a quotient by multiplying.

A number is cut into *limbs*, which are digits of up to 48 bits. Each limb is kept in a machine word with bits to spare, and the package tracks a bound on how large the words may have grown. So it only has to carry from one limb to the next when that bound says that room is running out.

## Using it
Add the package to your project with `stet add PATH/TO/modfit local/modfit`. Put this in src/main.stet, and `stet run` prints the three answers that are in its comments.

```stet
import big { Nat }
import local/modfit { Modulus }

fn main() {
  prime = Nat.from_u64(1).shl(255).to_integer().sub_int(19).magnitude
  var field = Modulus.new(prime)
  a = field.load(Nat.from_u64(1).shl(200))
  b = field.load_int(-3)

  // (a + b) * (a - b) + 9 is 2^400, which leaves the same remainder as 19 * 2^145.
  x = field.add(field.mul(field.add(a, b), field.sub(a, b)), field.square(b))
  Console.print("{field.plan}: {field.finish(x).shr(145)}")  // folding: 19

  // A sum of products is reduced once, instead of once for each product.
  var sum = field.new_sum()
  field.add_product(edit sum, b, b)
  field.sub_product(edit sum, b, field.load_int(5))
  Console.print("{field.finish(field.drain(edit sum))}")  // 24

  // Under a prime, the power prime - 2 is the inverse.
  inverse = field.pow(b, prime.to_integer().sub_int(2).magnitude)
  quotient = field.div(a, b) catch failure {
    return Console.print("{failure.divisor} divides both b and the modulus")
  }

  Console.print("{field.are_equal(quotient, field.mul(a, inverse))}")  // true
}
```

You load numbers into a `Modulus`, work on the `Residue`s that it returns, and finish those whose values you need.

| Call | What it does |
|-|-|
| `Modulus.new(value)` | Plans the reduction, and fails if the value is zero. Add `:folding` or `:barrett` to choose the plan yourself, for any modulus. |
| `load`, `load_integer`, `load_int` | Turn a `big.Nat`, a `big.Integer` or an Int of any size into a `Residue`. |
| `add`, `sub`, `neg`, `scale` | Work word by word, with no carries until the spare bits run out. `scale` multiplies by an i32, and a factor of more than about 7 bits may need a carry pass each time. |
| `mul`, `square` | Multiply and reduce. |
| `new_sum`, `add_product`, `sub_product`, `drain` | Add up products, and reduce them together. |
| `inverse`, `div` | Invert a residue, or multiply by its inverse. If it has none, they fail with `NoInverse`, whose `divisor` is its greatest common divisor with the modulus. |
| `halve` | Divides by 2, faster than `div`. It takes the true remainder, adds the modulus if that's odd, and drops the lowest bit. Under an even modulus, an odd remainder has no half and fails with `NoHalf`, and an even one gets the smaller of its two. Under an odd modulus, it never fails. |
| `inverses` | Inverts a whole list for the cost of one inverse, and three products for each item. It fails with `NoInverseAt`, which has the `position` and the `divisor` of the first item that has none. |
| `pow`, `pow_integer`, `pow_int` | Raise a residue to a `big.Nat`, a `big.Integer` or an Int. Anything to the power 0 is 1. A negative power is that power of the inverse, and fails as `inverse` does. |
| `finish` | Returns the true remainder as a `big.Nat`. |
| `is_zero`, `are_equal` | Compare true remainders, however each was reached. |
| `carry`, `carry_passes` | Run a carry pass early, and count those that have run. They only matter for speed. |

A sum or a product reuses its first operand's memory, so `x = field.mul(x, y)` doesn't copy x. A Modulus holds scratch space, so give each thread a copy. Timing depends on the values, so don't use this package for secrets.

Two Modulus values with the same number and plan can share residues and sums, and using one with any other panics. That's detected by its size and a 64-bit hash, so two moduli that were made to share a hash can get past it.

demo/main.stet is a longer example, which finds Mersenne primes and the last digits of a huge Fibonacci number. Build it with `stet build demo/main.stet -o tmp/demo`, and run `tmp/demo`.

## What's proved
A call is *right* if its answer has the true remainder, and its answer's words are whole numbers within their tracked bound. Each call's proof takes it that the operands' words were too.

| These calls are right | Under folding | Under Barrett | Assuming |
|-|-|-|-|
| Loading, `finish`, `is_zero`, `are_equal`, `inverse` and `halve` | any modulus | any modulus | |
| `add`, `sub`, `neg`, `scale` and `carry` | any modulus | any modulus | IEEE rounding |
| Every call | up to 85 bits | up to 129 bits | |
| Every call | up to 1,373 bits | up to 1,417 bits | IEEE rounding |

So at the lengths where every call is right, no word overflows, and a chain of any length finishes with the true remainder. Up to 1,373 bits, both plans give the same answer. proved.stet shows that for every chain of sums, products, `halve` and `pow` on two residues and a sum.

These hold at the lengths where every call is right:
- A quotient times its divisor is what was divided.
- A negative power times the positive one is 1.
- `inverses` gives each item's inverse. If it fails, it names the first item that has none, and that item's greatest common divisor with the modulus.

These hold under any modulus:
- A residue's true remainder times its inverse's leaves the remainder of 1.
- `inverse`, `div` and a negative power fail exactly when there's no inverse, and give the greatest common divisor of the true remainder and the modulus.
- Twice a half is what was halved, and where two numbers would do, it's the smaller. `halve` fails exactly when none would.
- Equal residues have equal halves, or else neither has one.
- A finished value is never negative, and is less than the modulus.
- Once a call has carried its operands, their tracked bounds leave room for a sum or a product. So no call panics because carrying left too little room.

The proofs stop here:
- Beyond the table's last row, a product's value is only tested. What's proved under any modulus is then about the value that a residue holds, and doesn't show that a product put the right value there.
- Most words are floats, and the prover can't show that a float operation is exact. "IEEE rounding" is the assumption that whole numbers are added and multiplied as IEEE 754 says. limbs/floats.stet states it, and it's tested on the processor.
- The claims are about calls that return. It's only tested that every call does, and that `Modulus.new` accepts every modulus from 1 up.
- They rely on the claims of Stet's package `big`.

## What's only tested
**Above 1,373 bits under folding, or 1,417 under Barrett, products and sums of products are only tested.** So is what's built on them: the value of a power or a quotient, both the answers and the failure of `inverses`, and that the plans agree.

At those lengths, the words are checked as the program runs. A product is first worked out as *columns*, each of which adds up the products of limbs that belong in one place. A call panics if a column, or a limb that a reduction leaves, has outgrown its tracked bound, or if the highest column is too large to reduce. Those checks don't show that the words are whole or have the true remainder, and don't cover the working sums inside a product or a reduction. Indexes and Int arithmetic that aren't proved safe are checked too.

Parts of the method are proved even there:
- From about 4,300 bits, products use Fourier transforms. Their tracked bounds are proved to keep to a published limit on rounding errors, both for one product and for a batch that a sum transforms together. That limit, which limbs/layout.stet cites, is taken on trust, and so is that it holds for this kind of transform. It's only tested that the roots are accurate enough, and that a full batch is transformed before the next one starts.
- In exact arithmetic, the working sums have room, and a reduction's estimated quotient is close enough. It's only tested that the code follows that method. For Barrett reduction by transforms, the proof takes as given that shortening and rounding the estimate changes it by at most 2.

The tests compare the package with big's plain arithmetic. They run generated chains of calls under moduli of up to 13,000 bits, and fill words and columns to their limits. They try products, long sums of them and halves at every length from 3 to 4,700 bits, and some up to 2,550,000. They do the same for powers, quotients and lists, up to 70,000.

Which plan is chosen, that a chosen fold's work grows no faster than the length, and how few carry passes a chain needs, are only tested too. The speeds are only measured.

## Speed
On one Xeon, a product took about 31 ns under 2^255 - 19, and 1.4 µs under a random modulus of 4,096 bits. `big.mul_mod` took about two or three times as long. [MEASUREMENTS.md](MEASUREMENTS.md) has the tables.

`Modulus.new` costs as much as tens of products, so keep the Modulus. From about 4,300 bits, put a factor that repeats on the right, since the last one's transform is kept. An inverse's time grows with the square of the length.

### When to ask for Barrett
The plan is chosen by the modulus's shape, even where folding is the slower, and there's no promised limit on how much slower. Try `Modulus.new(value, :barrett)` in these cases:
- The modulus has 86 to 129 bits, whatever its shape. A product then takes as little as half as long.
- It has 270 to 313 bits, 592 to 635, 1,006 to 1,049, 1,374 to 1,417, 2,251 to 2,294 or 3,076 to 3,119. Folding needs more words than Barrett does there.
- It has over about 1,400 bits, and its powers of two are spread out, with five or more of them, or eight or more words of them. That matters most from about 4,300 bits to a few hundred thousand, so time both plans on your own modulus.

If you ask for `:folding` where it wouldn't be chosen, a product's time may grow with the square of the length.

## Proving and releasing your program
`stet prove` and `stet release` in your project prove the package's claims that yours rely on, even if you have none of your own. With nothing cached, that takes up to about three minutes on four cores, and after that it takes seconds. Commit the proofs/found/ that it writes, to speed up other machines.

Your own claims can restate what's proved, in plain arithmetic. This one needs no proof steps:

```stet
fn reduce(m: Modulus, n: Nat) -> Nat {
  claim result.value() < m.value.value()
  claim result.value() == n.value() % m.value.value()

  m.finish(m.load(n))
}
```

Put the conditions from "What's proved" in an `if`, as in `claim if m.value.bit_length() <= 85 { … }`. IEEE rounding is `floats_round_right()`, which you import from the package. For a residue that your function is passed, `m.is_sound(a)` says that its words are within their bound, and `m.value_of(a)` is its true remainder. terms.stet has the other terms, and the programs in callers/ have more examples.

### Trusting the package
Add the archive that `stet publish` writes, with `stet add PATH/TO/ARCHIVE.tar local/modfit`. Then put `trusted` at the end of its line in your package.stet, after the hash:

```
package local/modfit sha384:… trusted
```

That gives the package all of your program's rights, and Stet takes its word for its claims where it can. A program with no claims of its own then has next to nothing to prove. But Stet still proves some of the code again under the calls that your own claims rely on. That's mainly planning a modulus, finishing, sums, powers, and products with their reductions. So such a program's first proof is shorter with the mark, but still takes a minute or two.

The mark only saves time on the published archive, under the version of Stet that published it. If you added the package's folder, its claims are proved as they are without the mark.

## Changing the package
[AGENTS.md](AGENTS.md) says what's in each folder, and which checks to run. [NOTES.md](NOTES.md) has the rules that must always hold.
