// A number as a list of digits, for callers that have a syntax of their own.
import ./arithmetic/fraction
import ./arithmetic/fraction { Fraction }
import ./arithmetic/positional
import ./base { Base, Radix }
import ./digits { Digits }
import ./float
import ./float { Format }
import ./reading
import ./reading { Exact, far_exponent }
import ./rounding { Sign }

// The number digits * radix^exponent. The digits are read as a whole number, with the most
// significant first, so 1.25 in decimal is [1, 2, 5] with an exponent of -2.
pub data Numeral { sign: Sign, radix: Radix, digits: List<Int>, exponent: Int }
  where digits.all(digit => 0 <= digit < radix)

internal spec fn Numeral.size(self) -> Fraction {
  positional.digits_are_bounded(@digits, @radix)
  fraction.scaled(positional.number_of(@digits, @radix), @radix, @exponent)
}

pub fn to_exact(numeral: Numeral) -> Exact {
  claim result.sign == numeral.sign and result.twos == 0

  // Limiting the exponent changes nothing that any format could show.
  claim every format: Format { float.are_alike(format, numeral.size(), result.size()) } by {
    reading.limit_is_harmless(
      format,
      result.digits.value(),
      numeral.digits.size,
      numeral.radix,
      numeral.exponent,
      result.exponent,
    )
  }

  var digits = Digits(Base(numeral.radix))
  for _at, digit in numeral.digits {
    invariant digits.value() == positional.number_of(numeral.digits[.._at], numeral.radix)

    digits.push(digit)
  }

  proof positional.digits_are_bounded(numeral.digits, numeral.radix)
  exponent = numeral.exponent.clamp(-far_exponent, far_exponent)
  Exact { sign: numeral.sign, digits, exponent }
}
