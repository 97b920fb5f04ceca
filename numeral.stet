// A number as a list of digits, for callers that have a syntax of their own.
import ./base { Base, Radix }
import ./digits { Digits }
import ./reading { Exact, far_exponent }
import ./rounding { Sign }

// The number digits * radix^exponent. The digits are read as a whole number, with the most
// significant first, so 1.25 in decimal is [1, 2, 5] with an exponent of -2.
pub data Numeral { sign: Sign, radix: Radix, digits: List<Int>, exponent: Int }
  where digits.all(digit => 0 <= digit < radix)

pub fn to_exact(numeral: Numeral) -> Exact {
  var digits = Digits(Base(numeral.radix))
  for digit in numeral.digits { digits.push(digit) }
  exponent = numeral.exponent.clamp(-far_exponent, far_exponent)
  Exact { sign: numeral.sign, digits, exponent }
}
