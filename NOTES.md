# Notes

## Open questions about the spec
None.

## Rules that must always hold
1. Reading gives what rounding the exact value once would give, in the chosen mode, however long
   the string is. It says that it overflowed or was inexact when it did or was, and only then.
2. A literal far out of range is settled cheaply.
3. Text that isn't a literal is refused. It's never guessed at, and never crashes the caller.
4. Every value fits its format, and has just one representation in it.
5. Every printed text is a literal that the package reads. One from `print`, or an exact or shortest
   one in any layout, reads back as the identical value, to nearest with ties to even. That includes
   the sign of a zero.
6. No string with fewer significant digits than `print` writes would read back as that value.
7. A text of chosen digits or places is what rounding the exact value once would give, in the chosen
   mode. Any text from `print_as` is called inexact when it differs from the value, and only then.
8. Unsigned zeros take the minus sign off a text of chosen digits or places that are all zero after
   rounding, and the limit doesn't count that sign. They change nothing else, so every other negative
   text keeps its sign, even an exact or shortest minus zero.
9. The limit on length protects the caller, and changes no text that fits.
   - A text that fits its limit, and that memory can hold, is given, with the same characters and flag
     under any such limit.
   - A request that's far over its limit is refused cheaply, and never crashes the caller. A refusal
     may cost about as much as the longest text that would fit, or as one printing at the value's
     precision.
   - Given or refused, a request takes at most about twice as long as under a limit that's out of reach.
   - A text whose count of digits puts it past 2^48 characters, which the language can't hold, is
     refused under any limit. That counts the zeros that hold a place, and the sign, point, colons and
     exponent. One that's within 100 under that may be refused too. Above radix 36, where only the width
     of its digits takes a text that far, the caller's limit is the only protection.

## Other rules
- At a precision of one bit, a tie between two powers of two goes to the larger, and a tie with zero
  goes to zero.
- A literal that spells an infinity is exact, and isn't an overflow.
- A number too small for the format is only reported as inexact. There's no flag for underflow.
- Of two shortest literals that are equally near a value, the one whose digits make an even number
  is printed.
- With a `p` exponent, the digits that are printed make an odd whole number, so they have no point.
- Zeros that only hold a place aren't significant digits, so `65500` has three.
- `print_as` refuses an infinity, like any other value, for a count that's too small or a text that's
  over the limit. Under a limit of zero or less, every text is too long.
