# radix_float
This package reads digit strings in any radix into binary floating-point values of any precision, and
prints them back. A cross-compiler can use it to read literals for a machine with different floats, and an
exporter can use it to write measurements compactly without loss.

Reading is correctly rounded in seven modes, however long the string is, and says whether the result
overflowed or was inexact. Printing uses the fewest digits that read back as the same value, or else the
digits, places and layout that you choose.

It's proved that reading and printing round correctly, that their flags are right, and that `print` gives a
shortest text that reads back. How a text is laid out, when it's refused for its length and how long a call
takes are only tested. [The full list](#whats-proved-and-whats-tested) is at the end.

## Reading a literal and printing it back
Add the package to your project with `stet add PATH/TO/THIS/FOLDER local/radix_float`. Put this in
src/main.stet, and run it with `stet run src/main.stet`.

```stet
import local/radix_float { binary32, print, read }

fn main() {
  tenth = read("0.1", binary32)  // This fails with InvalidLiteral if the text isn't a literal.
  Console.print("inexact: {tenth.is_inexact}")
  Console.print("overflowed: {tenth.did_overflow}")
  Console.print(print(tenth.value))
}
```

binary32 can't hold a tenth exactly, but `0.1` is still the shortest text for the value that's nearest.

```text
inexact: true
overflowed: false
0.1
```

demo/main.stet is a longer example, which `stet run demo/main.stet` runs from this folder. If your texts
or formats come from strangers, read [Input that you don't trust](#input-that-you-dont-trust) too.

## Calls
| Call | What it does |
|-|-|
| `read(text, format, radix = 10, rounding = :half_even)` | Returns a `Rounded { value, is_inexact, did_overflow }`, or fails with `InvalidLiteral { position, problem }`. |
| `print(value, radix = 10)` | Returns a literal with the fewest significant digits, which may not have the fewest characters. |
| `print_as(value, choice, radix = 10, rounding = :half_even, layout = :automatic, limit = 1_000_000, unsigned_zeros = false)` | Returns a `Printed { text, is_inexact }` with the chosen digits, or fails with a `Refusal`. |
| `read_numeral(numeral, format, rounding)`, `shortest_numeral(value, radix)` | `read` and `print` on a `Numeral { sign, radix, digits, exponent }`, for a syntax or a layout of your own. |
| `format.exact(sign, significand, exponent)` | Makes the value significand * 2^exponent, or returns none if the format can't hold it. |
| `format.round(sign, significand, exponent, rounding)`, `value.round_to(format, rounding)` | Round to a format, and return a `Rounded`. |
| `format.zero(sign)`, `format.largest(sign)`, `format.infinity(sign)` | Make those values. |
| `from_f64(number)`, `to_f64(value)` | Convert exactly, or return none for a NaN or a value that no F64 holds. |

## Formats, values and rounding
**A `Format`** is described as in IEEE 754. Its precision counts the leading bit, and its normal values
are 1.xxx * 2^e for each e from `min_exponent` to `max_exponent`, with subnormals below them. All three
numbers have to be within 2^50, so that exponents fit in an Int. `binary16`, `binary32`, `binary64`,
`binary128`, `bfloat16` and `x87_extended` are ready-made. A radix is any Int from 2 up. A format, a
radix or a numeral's digit that's out of range panics.

**A `Float`** has a `format`, a `sign` and a `magnitude`, which is `:finite(significand, exponent)` or
`:infinite`. There's no NaN. A normal significand has exactly `precision` bits. Zero and the subnormals
have fewer, and their exponent is `format.lowest_exponent()`. So `==` means identical, and tells 0 from
-0. A significand is a `Nat`, made by `Nat(word)` or `Nat.from_limbs`, and read by `to_u64()` or `limbs()`.

**Rounding** is the language's `Round`: `:half_even`, `:half_up` (ties away from zero), `:half_down`,
`:up` (away from zero), `:down` (toward zero), `:ceiling` and `:floor`. As in IEEE 754, a number
overflows if it's still too large once it's rounded to the precision. It then becomes an infinity, or
the largest finite value if the mode rounds it toward zero.

This example looks inside a value, and then uses a format of four bits and two other radixes.

```stet
import local/radix_float { Format, Nat, binary32, print, read }

fn main() {
  tenth = read("0.1", binary32).value
  if tenth.magnitude is :finite(significand, exponent) {
    Console.print("{significand} * 2^{exponent}")  // 13421773 * 2^-27
  }

  Console.print(print(tenth, radix: 16))  // cccccdp-27

  tiny = Format { precision: 4, min_exponent: -6, max_exponent: 7 }
  Console.print(print(read("1000", tiny).value))  // inf
  Console.print(print(read("1000", tiny, rounding: :down).value))  // 240
  Console.print(print(tiny.round(:minus, Nat(3), -2).value, radix: 60))  // -0.45
}
```

## Literals
A literal is an optional sign, digits with an optional point, and an optional exponent. Case is ignored.
Spaces, underscores and prefixes such as `0x` are refused.

| Part | Written as | In radix | Example |
|-|-|-|-|
| Digits | `0` to `9`, then `a` to `z` | up to 36 | `ff.8` |
| Digits | decimal numbers with `:` between them | above 36 | `1:30.15` is 90.25 in radix 60 |
| A power of the radix | `@` and a decimal integer | any | `1@-2` |
| The same | `e` and a decimal integer | up to 10 | `1.5e3` |
| A power of two | `p` and a decimal integer | 2, 4, 8 and 16 | `1.8p3` is 12 in radix 16 |
| Infinity | `@inf@` | any | `-@inf@` |
| The same | `inf` or `infinity` | up to 16 | `-inf` |

If several literals have the fewest significant digits, `print` takes the one nearest to the value. It
writes a power of the radix only where that's shorter, as in `100`, `1e3`, `0.01` and `1e-3`. It writes a
power of two only where that saves a significant digit, which it can in radix 4, 8 and 16. So in radix 16,
1.5 is `3p-1` and 17 is `11`. `shortest_numeral` gives the digits that need no power of two.

## Choosing the digits
`print_as` rounds a value's exact number once, so binary64's 2.675, which is a little less than that, is `2.67`.

```stet
import local/radix_float { binary16, binary64, print_as, read }

fn main() {
  for measurement in ["2.675", "0.125", "-0.001", "999.96"] {
    value = read(measurement, binary64).value
    fixed = print_as(value, :places(2)).text  // This fails with a Refusal if it's too long.
    unsigned = print_as(value, :places(2), unsigned_zeros: true).text
    scientific = print_as(value, :significant(4), layout: :scientific).text
    Console.print("{fixed.pad_start(6)}  {unsigned.pad_start(6)}  {scientific.pad_start(9)}")
  }

  largest = read("65504", binary16).value
  Console.print(print_as(largest, :exact).text)  // 65504
  Console.print("{print_as(largest, :shortest).is_inexact}")  // true, since the text is 65500
}
```

The loop prints a column of measurements to two places, the same with unsigned zeros, and in scientific.

```text
  2.67    2.67    2.675e0
  0.12    0.12   1.250e-1
 -0.00    0.00  -1.000e-3
999.96  999.96    1.000e3
```

| `DigitChoice` | Gives |
|-|-|
| `:significant(count)` | Exactly that many significant digits, one or more, with any zeros at the end. |
| `:places(count)` | Exactly that many places after the point, always in the plain layout. With zero there's no point. |
| `:exact` | All of the value's significant digits. |
| `:shortest` | The digits of `shortest_numeral`: the fewest that read back without a `p` exponent. |

The first two are rounded in the chosen mode, which the other two ignore. The format's range doesn't limit
the text. A tie to even makes the kept digits an even whole number, which in an odd radix needn't end in an
even digit. `is_inexact` says whether the text's number differs from the value.

| `Layout` | Writes | 1500 and 0.015, to two digits |
|-|-|-|
| `:plain` | No exponent | `1500`, `0.015` |
| `:scientific` | One digit before the point, and always an exponent | `1.5e3`, `1.5e-2` |
| `:automatic` | Whichever has fewer characters, and plain on a tie | `1500`, `0.015` |

No layout writes a `p` exponent. An infinity is written as `print` writes it, and is exact.

A negative value keeps its sign even if every digit is zero, unless you pass `unsigned_zeros: true`. Then
significant digits or places that are all zero have no minus sign, and nothing else changes. The value is still
rounded as a negative number, so with `:floor`, -0.001 to two places is `-0.01`. An `:exact` or `:shortest` minus
zero always keeps its sign, since it has to read back as the identical value.

| `Refusal`, the first that applies | Means |
|-|-|
| `:count_too_small` | Fewer than one digit, or fewer than zero places, were chosen. |
| `:endless_digits` | The exact digits never end, as with a fraction in an odd radix. |
| `:too_long` | The text would have more than `limit` characters, counting a sign if one is written. |

## Cost
The package uses about as many digits and bits as the answer needs. So a long literal usually costs one
pass over it, an exponent costs about its logarithm, and a subnormal only costs the bits that it has.
These times are from bench/main.stet and test/large.stet, on one server core.

| Job | Time |
|-|-|
| Reading or printing binary64 in decimal | 0.1 to 0.2 µs |
| Printing binary64 to two places or 17 digits | 0.1 to 0.3 µs |
| Reading or printing binary128 | 0.5 to 1.1 µs |
| Reading a million digits, in range or far outside it | 2 to 7 ms |
| Printing a million places that are mostly zeros | 10 ms |
| Printing a million places that never end, in radix 3 | 0.3 s |
| Printing a million digits of 2^(10^15) | 11 s, measured by hand |
| Reading and printing 300,000 digits at a precision of a million bits | 0.2 to 1 s |

The last three grow with about the 1.6th power of their size. The next section has the worst cases.

## Input that you don't trust
The package puts no limit on a literal's length, and none that protects you on a format's precision. If
strangers choose what you read or print, take these four steps.

**Check their numbers.** `Format.checked` and `Radix.of` return none for numbers that would panic.

**Limit the length of a literal.** At 30,000 characters, each of the worst cases that were found takes under a
second. A literal is slow if all of its digits matter, because they follow a tie or a value of the format. Its
cost then grows with about the 1.6th power of its length. A larger radix raises that cost, even if the digits
are written short, and so does a wider range of exponents. These times were measured by hand, at 53 bits.

| Job | About a million characters | 30,000 characters |
|-|-|-|
| Reading `0.111…` in radix 3, where it's a tie | 0.3 s | under 0.01 s |
| Reading `0.hhh…` in radix 35 | 2.5 s | 0.01 s |
| Reading `0.1:1:1…` in radix 2^62 + 1 | 35 s | 0.15 s |
| Printing 2^-62 as that same text, which the default limit allows | 30 s | 0.1 s |
| Reading the first decimal digits of 2^(10^15), with exponents allowed to 2^50 | 38 s | 0.2 s |
| The same in radix 35 | 65 s | 0.35 s |

**Pass `print_as` a lower limit than its default.** A text that's far too long is usually refused at once. But a
refusal may cost about as much as the longest text that would fit, or as one printing at the value's precision.
Under the default limit, that took about a second in radix 2^63 - 1, or 19 s with an exponent of 10^15. Whether
it's given or refused, a request takes at most about twice as long as under a limit that's out of reach.

The limit also protects your memory, so never raise it beyond a text that you could hold. A text whose count
of digits takes it past 2^48 characters is refused under any limit, and one within 100 under that may be.
Above radix 36, where only the width of its digits takes a text that far, your limit is the only protection.

**Limit the precision.** `Format.checked` accepts more bits than memory can hold, and every normal value takes
all of its precision's bits. That includes 1, and the largest value that an overflow toward zero gives. Reading
a number that's less than four bits above the range can take as many. Even a short text can be slow at a huge
precision, whatever the limit is.

## What's proved, and what's tested
These rules are proved, for every format, radix, mode and length:
- `read` accepts every literal above, and refuses any other text. An error's position is within the text
  or at its end. Taking a literal apart always ends, and the parser's own indexes and sums can't panic.
- `read`, `read_numeral`, `format.round` and `round_to` give what rounding the exact value once gives, with
  its sign. They report an overflow or an inexact result when there is one, and only then.
- Rounding never moves a number past a value of the format, or away from one that it already is.
- `format.exact` returns every number that the format holds, unchanged, and refuses any other.
- Whatever `print` returns reads back as the identical value, to nearest with ties to even. So does the
  answer of `shortest_numeral`.
- No literal with fewer significant digits than `print` wrote reads back as that value, and no numeral with
  fewer digits than `shortest_numeral` gave. Zero counts as one digit.
- Whatever `print_as` returns is a literal, and is called inexact when its number differs from the value, and
  only then.
- A `:significant` or `:places` text has the number that rounding the exact value once gives. A `:places` text
  has just that many places.
- An `:exact` or `:shortest` text reads back as the identical value, in every layout. So it keeps the sign of
  minus zero, even with unsigned zeros.
- A text has the value's sign, except that with unsigned zeros, a `:significant` or `:places` text whose digits
  are all zero has no minus.
- Asking for unsigned zeros changes no other character, doesn't change `is_inexact`, and never turns a text
  into a refusal.
- `print_as` refuses a count that's too small, ahead of any other refusal, and calls no other count too small.
- Two values of a format that have the same sign and size are identical.
- Reading a number that's more than four bits outside the format's range works out no power of the radix.
  Its digits are scanned, and then the first few settle it.
- `Nat`'s comparison, sums, differences, shifts, products, quotients and tests of bits are exact.

grammar.stet says what a literal means and which of its digits are significant. `Rounded.is_rounding_of` in
float.stet, with `rounds_past` in rounding.stet, says what rounding is. `DigitChoice.is_met_by` in
choice.stet says what each choice of digits asks for, and `sign_for` beside it says which sign. The proofs are
only as right as those are. proved.stet has the round trips, shortness and what unsigned zeros leave alone.

The proofs are about calls that return. Apart from the parser's own code, it's only tested that a call ends
and doesn't panic.

Three rules are checked on every call. Each value that's made fits its format, each numeral's digits fit its
radix, and a text from `print_as` is within its limit.

These rules are only tested:
- The nearest of several shortest literals is printed, with an exponent only where "Literals" says.
- `print_as` gives a text whenever it should. The proofs would let it refuse any valid request as
  `:endless_digits` or `:too_long`. So it's only tested that those refusals are right, in that order and cheap,
  and that the limit doesn't count a sign that's left off.
- A lower limit never makes a request much slower, and a text past 2^48 characters is refused.
- A `:significant` text has just that many digits, counting the zeros at its end, and a `:shortest` text has
  the fewest.
- Each layout looks as its table says.
- An error names the right problem, at the right position.
- `from_f64`, `to_f64` and the ready-made formats are right, and a `Nat` is shown in decimal.
- The large inputs that test/large.stet times each finish within 20 seconds. The times above are only measured.

The tests also check the proved rules, by other means than the claims. They compare the package with a plain
model on exact fractions, for all values of tiny formats and for generated formats, radixes and near-ties.
They compare its syntax with a plain reader of the table above, exponents up to 2^50 with powers that are
bracketed from both sides, and binary64 with the language's own F64.

To check all of this, run `stet prove --thorough` and then `stet test --thorough --scripts` in this folder.
The tests are in tests/ and beside their modules, and the scripts that time large inputs are in test/.
