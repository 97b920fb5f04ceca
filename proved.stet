// The rules that are about more than one call. Each function makes the package's real calls, and
// claims that its rule held.
import ./float
import ./float { Rounded }
import ./radix_float { Float, Radix, read_numeral, shortest_numeral }

// A finite value's shortest numeral reads back as the identical value, even if that's a zero.
pub fn shortest_numeral_reads_back(value: Float, radix: Radix) -> Bool {
  claim result

  :finite(_significand, _exponent) = value.magnitude else return true
  numeral = shortest_numeral(value, radix) else return false
  back = read_numeral(numeral, value.format)
  proof {
    is_inexact = numeral.size().versus(_significand.value(), _exponent) != 0
    expected = Rounded { value, is_inexact, did_overflow: false }
    float.one_result_is_right(back, expected, numeral.size(), value.format, value.sign, :half_even)
  }

  back.value == value and not back.did_overflow
}
