# Reviews

## 2027-01-06, after unsigned zeros
No wrong value, digit, sign or flag was found. There's one minor bug, which needs a limit far beyond any memory.

### What was tried
All of it went through a separate program that added the package with `stet add`.
- The README's two examples, the ticket's cases, and a column of 50,000 readings against Python's `z.2f`.
- 4.7 million calls of `read`, `read_numeral`, `print`, `shortest_numeral` and `print_as`, against a new model on
  exact fractions. They covered 1 to 400 bits, radixes from 2 to 2^63 - 1, every mode, choice and layout, ties,
  carries, subnormals and unsigned zeros. Each `print_as` text was asked for under its own length, and one less.
- 300,000 odd texts against the README's syntax, and 112,000 F64s there and back.
- 4,286 texts with exponents up to 2^50 against mpmath, and 180,000 calls with extreme exponents and counts,
  of which none panicked.
- Literals of 20 million characters, precisions up to 2^50, and the costs that the README warns of.

### Bugs
1. **Minor: some texts of more than 2^48 characters stop the program, and aren't refused.**
   - Input: `print_as(read("1.5", binary64).value, :places((1 << 48) - 1), limit: Int.max_value())`, whose text has
     2^48 + 1 characters. Also, well past that edge, 2^-(2 * 10^14) in a format of 53 bits with exponents within 2^50,
     to `:significant(200_000_000_000_000)` in radix 2, plain, under the same limit. That has 4 * 10^14 characters.
   - Right answer: `:too_long`. NOTES.md says that a text of more than 2^48 characters is too long under any limit.
   - What it did: the caller stopped with "The program ran out of memory", and exit code 102. With one more place,
     the first is refused as it should be.

### For the owner to decide
README.md or NOTES.md names each of these gaps.
- **Should an exact or shortest minus zero lose its sign too?** With `unsigned_zeros: true`, those still give `-0`
  or `-0e0`, where `:significant(1)` gives `0`. The ticket wants no sign on a text whose digits are all zero, but the
  one before it wants those two texts to read back as the identical value. This is the open question in NOTES.md.
- **Should a short shortest text be cheap at a huge precision?** `print` of 1 takes 0.2 s at a million bits, 6 s at
  ten million, and was stopped after three minutes at a hundred million. A low limit doesn't always help:
  2^-14 as `:shortest` has 14 characters, and under a limit of 1 it's about as slow to refuse. As `:exact` it's
  refused at once. Reading `1e-9000000000` and printing five digits takes 166 s at ten million bits.
- **Should the limit bound the time in a huge radix?** binary64's 2^-62 to 490,000 places in radix 2^62 + 1 fits the
  default limit, and takes 36 s. A caller who lets strangers choose the radix needs a lower limit.
- **Is it still acceptable that a precision beyond memory stops the caller?** `Format.checked(1 << 50, -10, 10)` is
  accepted, and reading `1` then runs out of memory. So does `3000`, which only overflows. An earlier ticket left
  such limits to the caller.
