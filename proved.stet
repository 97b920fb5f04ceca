// The rules that are about more than one call. Each function makes the package's real calls, and
// claims that its rule held.
import ./arithmetic/fraction
import ./arithmetic/positional
import ./float
import ./float { Rounded }
import ./radix_float { Float, Numeral, Radix, read_numeral, shortest_numeral }
import ./shortest { Rival }

// A finite value's shortest numeral reads back as the identical value, even if that's a zero.
pub fn shortest_numeral_reads_back(value: Float, radix: Radix) -> Bool {
  claim result

  :finite(_significand, _exponent) = value.magnitude else return true
  numeral = shortest_numeral(value, radix) else return false
  back = read_numeral(numeral, value.format)
  proof {
    is_inexact = numeral.size().versus(_significand.value(), _exponent) != 0
    expected = Rounded { value, is_inexact, did_overflow: false }
    float.one_result_is_right(back, expected, numeral.size(), value.format, value.sign, :half_even)
  }

  back.value == value and not back.did_overflow
}

// No numeral with fewer digits reads back as the value, whatever its exponent. One with no digits
// is left out, since it's zero, which is printed with one.
pub fn no_shorter_numeral_reads_back(value: Float, other: Numeral) -> Bool {
  claim result

  numeral = shortest_numeral(value, other.radix) else return true
  if not (0 < other.digits.size < numeral.digits.size) { return true }

  back = read_numeral(other, value.format)
  proof {
    positional.digits_are_bounded(other.digits, other.radix)
    power_grows_with_exponent(other.radix, other.digits.size, numeral.digits.size - 1)
    rival = Rival {
      number: positional.number_of(other.digits, other.radix),
      exponent: other.exponent,
    }

    prove rival.number < other.radix.power(numeral.digits.size - 1)
    prove other.size() == fraction.scaled(rival.number, other.radix, rival.exponent)
  }

  back.value != value
}
