// A number as a list of digits, for callers that have a syntax of their own.
import ./arithmetic/fraction
import ./arithmetic/fraction { Fraction }
import ./arithmetic/positional
import ./base { Base, Radix }
import ./digits { Digits }
import ./float
import ./float { Format }
import ./reading { Exact, far_exponent }
import ./rounding { Sign }

// The number digits * radix^exponent. The digits are read as a whole number, with the most
// significant first, so 1.25 in decimal is [1, 2, 5] with an exponent of -2.
pub data Numeral { sign: Sign, radix: Radix, digits: List<Int>, exponent: Int }
  where digits.all(digit => 0 <= digit < radix)

internal spec fn Numeral.size(self) -> Fraction {
  positional.digits_are_bounded(@digits, @radix)
  fraction.scaled(positional.number_of(@digits, @radix), @radix, @exponent)
}

pub fn to_exact(numeral: Numeral) -> Exact {
  claim result.sign == numeral.sign and result.twos == 0

  // Limiting the exponent changes nothing that any format could show.
  claim every format: Format { float.are_alike(format, numeral.size(), result.size()) } by {
    limit_is_harmless(
      format,
      result.digits.value(),
      numeral.digits.size,
      numeral.radix,
      numeral.exponent,
    )
  }

  var digits = Digits(Base(numeral.radix))
  for _at, digit in numeral.digits {
    invariant digits.base.radix == numeral.radix
    invariant digits.value() == positional.number_of(numeral.digits[.._at], numeral.radix)

    digits.push(digit)
  }

  proof positional.digits_are_bounded(numeral.digits, numeral.radix)
  exponent = numeral.exponent.clamp(-far_exponent, far_exponent)
  Exact { sign: numeral.sign, digits, exponent }
}

proof fn limit_is_harmless(format: Format, number: Int, size: Size, radix: Radix, exponent: Int) {
  require 0 <= number < radix.power(size)

  spec x = fraction.scaled(number, radix, exponent)
  spec y = fraction.scaled(number, radix, max(min(exponent, far_exponent), -far_exponent))

  claim float.are_alike(format, x, y.times_power(2, 0))

  prove y.times_power(2, 0) == y
  if number == 0 {
    prove x.top == 0 and y.top == 0
    prove every m in 0..pow2(format.precision + 1) {
      every e in format.lowest_exponent() - 1..format.highest_exponent() + 1 {
        x.versus(m, e) == y.versus(m, e)
      }
    } by {
      prove x.compare(y) == 0
      fraction.compare_chains(x, y, fraction.scaled(m, 2, e))
    }
  } else if exponent.abs() > far_exponent {
    far_exponent_is_far_out(format, number, size, radix, exponent)
    far_exponent_is_far_out(
      format,
      number,
      size,
      radix,
      if exponent > 0 { far_exponent } else { -far_exponent },
    )
    float.far_out_are_alike(format, x, y, exponent > 0)
  }
}

proof fn far_exponent_is_far_out(
  format: Format,
  number: Int,
  size: Size,
  radix: Radix,
  exponent: Int,
) {
  require 0 < number < radix.power(size), exponent.abs() >= 1 << 58

  spec x = fraction.scaled(number, radix, exponent)

  claim float.is_far_out(format, x, exponent > 0)

  // The number is at least radix^exponent, and less than radix^(exponent + size).
  count = if exponent > 0 { exponent } else { exponent + size }
  fraction.compare_same_unit(
    number,
    if exponent > 0 { 1 } else { radix.power(size) },
    radix,
    exponent,
  )
  fraction.smaller_unit(x, 1, radix, exponent + size, size)
  prove x.top > 0

  // A power of the radix is farther from 1 than the same power of two is.
  (power, of_two) = (fraction.scaled(1, radix, count), fraction.scaled(1, 2, count))
  power_grows_with_base(2, radix, count.abs())
  prove if exponent > 0 { power.compare(of_two) >= 0 } else { power.compare(of_two) <= 0 }
  fraction.compare_chains(x, power, of_two)
  if exponent > 0 {
    fraction.higher_power_is_larger(x, format.max_exponent + 2, count)
  } else {
    fraction.higher_power_is_larger(x, count, format.lowest_exponent() - 1)
  }
}
