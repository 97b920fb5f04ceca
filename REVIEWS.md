# Reviews

## 2027-01-06, after unsigned zeros
No wrong value, digit, sign or flag was found. There's one minor bug, which needs a limit far beyond any memory.

### What was tried
All of it went through a separate program that added the package with `stet add`.
- The README's two examples, the ticket's cases, and a column of 50,000 readings against Python's `z.2f`.
- 4.7 million calls of `read`, `read_numeral`, `print`, `shortest_numeral` and `print_as`, against a new model on
  exact fractions. They covered 1 to 400 bits, radixes from 2 to 2^63 - 1, every mode, choice and layout, ties,
  carries, subnormals and unsigned zeros. Each `print_as` text was asked for under its own length, and one less.
- 300,000 odd texts against the README's syntax, and 112,000 F64s there and back.
- 4,286 texts with exponents up to 2^50 against mpmath, and 180,000 calls with extreme exponents and counts,
  of which none panicked.
- Literals of 20 million characters, precisions up to 2^50, and the costs that the README warns of.

### Bugs
1. **Minor: some texts of more than 2^48 characters stop the program, and aren't refused.**
   - Input: `print_as(read("1.5", binary64).value, :places((1 << 48) - 1), limit: Int.max_value())`, whose text has
     2^48 + 1 characters. Also, well past that edge, 2^-(2 * 10^14) in a format of 53 bits with exponents within 2^50,
     to `:significant(200_000_000_000_000)` in radix 2, plain, under the same limit. That has 4 * 10^14 characters.
   - Right answer: `:too_long`. NOTES.md says that a text of more than 2^48 characters is too long under any limit.
   - What it did: the caller stopped with "The program ran out of memory", and exit code 102. With one more place,
     the first is refused as it should be.

### For the owner to decide
README.md or NOTES.md names each of these gaps.
- **Should an exact or shortest minus zero lose its sign too?** With `unsigned_zeros: true`, those still give `-0`
  or `-0e0`, where `:significant(1)` gives `0`. The ticket wants no sign on a text whose digits are all zero, but the
  one before it wants those two texts to read back as the identical value. This is the open question in NOTES.md.
- **Should a short shortest text be cheap at a huge precision?** `print` of 1 takes 0.2 s at a million bits, 6 s at
  ten million, and was stopped after three minutes at a hundred million. A low limit doesn't always help:
  2^-14 as `:shortest` has 14 characters, and under a limit of 1 it's about as slow to refuse. As `:exact` it's
  refused at once. Reading `1e-9000000000` and printing five digits takes 166 s at ten million bits.
- **Should the limit bound the time in a huge radix?** binary64's 2^-62 to 490,000 places in radix 2^62 + 1 fits the
  default limit, and takes 36 s. A caller who lets strangers choose the radix needs a lower limit.
- **Is it still acceptable that a precision beyond memory stops the caller?** `Format.checked(1 << 50, -10, 10)` is
  accepted, and reading `1` then runs out of memory. So does `3000`, which only overflows. An earlier ticket left
  such limits to the caller.

## 2027-01-06, a second look
This looked where the review above didn't. No wrong value, digit, sign or flag was found. There's one new bug:
at a high precision, a refusal can take minutes where printing the whole text takes seconds.

### What was tried
Apart from the last item, it all went through a separate program that added the package with `stet add`.
- 207,000 readings and printings at 401 to 20,000 bits, against a new exact model. The precisions clustered where
  multiplication and division change their method. The values had long runs of ones or zeros, or lay next to a short
  number. Each `print_as` text was asked for under its own length, one less, and a third of it.
- 832,000 calls of `format.round`, `format.exact`, `round_to` and `to_f64`, at the edges of formats and of Int.
- `Nat`'s sums, differences, products, quotients, shifts and decimal text, on 60,000 pairs of up to about 1,500 limbs.
- The ready-made formats. binary32, binary64, x87_extended and binary128 agreed with the C library's reading and
  printing on 156,000 calls in four modes. Every positive finite value of binary16 and bfloat16 was printed and read
  back in radixes 3, 10 and 60, against the model.
- The problem and position for odd texts, such as a byte order mark, a NUL and digits outside ASCII.
- 64 tasks reading and printing at once, against the same calls in turn.
- About 800 timed calls, changing one argument at a time: radix, exponent, limit, precision, mode or a single digit.
  They included subnormals at a precision of 2^50, and reading back the package's own longest texts.
- The demo, and the package's own tests as JavaScript and as Wasm. All 93 passed on each.

### Bugs
1. **Refusing a shortest text that's far over its limit can take minutes, and over 30 times as long as printing it.**
   - Input: a value just beside a short number that has a far exponent, as reading with `:up` or `:down` gives.
     ```stet
     format = Format { precision: 4_000_000, min_exponent: -(1 << 40), max_exponent: 1 << 40 }
     value = read("1e-9000000000", format, rounding: :up).value
     print_as(value, :shortest, limit: 1000)
     ```
   - Right answer: `:too_long`, in seconds at most. The text is 1,200 times the limit, and rule 10 in NOTES.md says
     that a request far over its limit is refused cheaply. README.md puts the cost at "about as much as a text that
     fits, and a few passes over the significand for each sample".
   - What it did: it gave `:too_long` after 238 s, or 392 s under the default limit. Under a limit of a billion, it
     printed all 1,204,134 characters in 12 s. A lower limit, which README.md advises, helps little.

     | Bits | Literal, and how it's read | Characters | Printing them all | Refusing under 1,000 |
     |-|-|-|-|-|
     | 100,000 | `1e-9000000000`, `:up` | 30,117 | 0.05 s | 1.1 s |
     | 1,000,000 | `1e-300`, `:down`, for comparison | 301,036 | 0.3 s | 0.02 s |
     | 1,000,000 | `1e-1000000`, `:up` | 301,041 | 0.4 s | 7 s |
     | 1,000,000 | `1e-9000000000`, `:down` | 301,043 | 1.4 s | 35 s |
     | 4,000,000 | `1e-9000000000`, `:up` | 1,204,134 | 12 s | 238 s |

     This isn't the slow refusal in the review above. That was of a short text, and cost about as much as printing it.

### For the owner to decide
- **Should README.md warn that a million digits can take half a minute to read, even at 53 bits?** It gives 0.3 s for
  a million that all matter in an odd radix, and a caller might choose a limit on length by that. That held in
  radix 3, but radix 35 took 3 s. Reading back 2^(10^15), as `print_as` writes it to 999,000 decimal digits, took 36 s,
  against 9 s to print it, and 0.01 s with its 40th digit changed. `0.1:1:1…` to 490,000 places in radix 2^62 + 1
  took 40 s to read into binary64.
