# Notes

## Open questions about the spec
- **Is NaN wanted?** The spec lists subnormals, signed zeros and infinities, and no NaN, so there is
  none: `nan` isn't a literal, and a NaN from the machine is refused.
- **What is "even" at a precision of one bit,** where every normal significand is 1? A tie between
  two powers of two goes to the larger, and a tie with zero goes to zero.
- **Should `print` write a `p` exponent to save a digit?** The spec allows no string with fewer
  significant digits, so in radix 16 it writes 1.5 as `3p-1`, though `1.8` is shorter and more
  familiar. The alternative is to compare only with literals that have no `p`.
- **Should the package limit a literal's length or a format's precision?** The spec says any length
  and any precision, so that's left to the caller. A hostile literal of 16 million digits takes
  half a minute, and a precision that memory can't hold stops the program.

## Rules that must always hold
1. Reading gives what rounding the exact value once would give, in the chosen mode, however long
   the string is.
2. A reading says that it overflowed or was inexact when it did or was, and only then.
3. A finite value that is printed and read back, to nearest with ties to even, is the identical
   value, with its sign even if it's zero.
4. No string with fewer significant digits would read back as that value.
5. A literal far out of range is settled cheaply.
6. Text that isn't a literal is refused. It's never guessed at, and never crashes the caller.
7. Every value fits its format, and has just one representation in it.

## Other rules
- Of two shortest literals that are equally near a value, the one whose digits make an even number
  is printed.
- With a `p` exponent, the digits that are printed make an odd whole number, so they have no point.
- Zeros that only hold a place aren't significant digits, so `65500` has three.
- A literal that spells an infinity is exact, and isn't an overflow.
- A number too small for the format is only reported as inexact. There's no flag for underflow.
