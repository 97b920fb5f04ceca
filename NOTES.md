# Notes

## Open questions about the spec
None.

## Rules that must always hold
1. Reading gives what rounding the exact value once would give, in the chosen mode, however long
   the string is.
2. A reading says that it overflowed or was inexact when it did or was, and only then.
3. A finite value that `print` writes and that's read back, to nearest with ties to even, is the
   identical value, with its sign even if it's zero.
4. No string with fewer significant digits would read back as that value.
5. A literal far out of range is settled cheaply.
6. Text that isn't a literal is refused. It's never guessed at, and never crashes the caller.
7. Every value fits its format, and has just one representation in it.
8. A text of chosen digits or places is what rounding the exact value once would give, in the chosen
   mode. Any text from `print_as` is called inexact when it differs from the value, and only then.
9. Every printed text is a literal that the package reads. An exact or shortest one reads back as
   the identical value, in every layout. So such a minus zero keeps its sign, even with unsigned zeros.
10. A request to print that's far over its limit is refused cheaply, and never crashes the caller.
    A refusal may cost about as much as the longest text that would fit, or as one printing at the
    value's precision.
11. A negative value's text keeps its minus sign if any of its digits isn't zero.
12. Asking for unsigned zeros changes nothing in a text but that one sign.
13. A lower limit never makes a request much slower. Given or refused, it takes at most about twice as
    long as under a limit that's out of reach.
14. A text that fits its limit, and that memory can hold, is given, with the same characters and flag
    under any such limit.
15. A text whose count of digits puts it past 2^48 characters is refused under any limit, and never
    stops the caller. That counts the zeros that hold a place, and the sign, point, colons and exponent.

## Other rules
- There's no NaN. `nan` isn't a literal unless its letters are digits, and a NaN from the machine is
  refused.
- At a precision of one bit, a tie between two powers of two goes to the larger, and a tie with zero
  goes to zero.
- `print` writes a `p` exponent to save a digit, as in `3p-1`. `print_as` never does, and gives `1.8`.
- Reading and formats have no limit on length or precision. That's left to the caller.
- Of two shortest literals that are equally near a value, the one whose digits make an even number
  is printed.
- With a `p` exponent, the digits that are printed make an odd whole number, so they have no point.
- Zeros that only hold a place aren't significant digits, so `65500` has three.
- A literal that spells an infinity is exact, and isn't an overflow.
- A number too small for the format is only reported as inexact. There's no flag for underflow.
- `print_as` refuses an infinity, like any other value, for a count that's too small or a text that's
  over the limit. Under a limit of zero or less, every text is too long.
- The language can't hold a text of more than 2^48 characters. One that's within 100 under that may be
  refused too. Above radix 36, where only the width of its digits takes a text past 2^48, the caller's
  limit is the only protection.
- An exact or shortest text ignores the rounding mode, and one of chosen places ignores the layout.
- With unsigned zeros, a text of chosen digits or places has no minus sign if its digits are all zero
  after rounding, and the limit doesn't count the sign that's left off.
