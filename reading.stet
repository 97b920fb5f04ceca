// Rounds a number that's given as digits to a format.
import ./arithmetic/nat { Nat }
import ./digits { Digits, Prefix }
import ./float
import ./float { Format, Rounded }
import ./rounding { Sign }
import ./scale { Floor, Scale }

// The number digits * radix^exponent * 2^twos. `twos` is 0 unless the radix is a power of two.
pub data Exact { sign: Sign, digits: Digits, exponent: Int, twos: Int = 0 }

// No digit string that fits in memory can bring a number back into range from an exponent this
// large, in any format. So every exponent beyond it reads just as it does.
pub const far_exponent = 1 << 60

pub fn round(number: Exact, format: Format, rounding: Round) -> Rounded {
  require number.exponent.abs() <= 2 * far_exponent, number.twos.abs() <= far_exponent

  claim result.is_honest(format, number.sign, rounding)

  if number.digits.is_zero() { return float.exactly(format.zero(number.sign)) }

  // The number's top bit is worth from 2^(estimate - 1) to 2^(estimate + 2). Those bounds only slip
  // when the number is so far outside every format that it makes no difference.
  base = number.digits.base
  first = number.digits.prefix(1)
  first_width = first.number.bit_width()
  estimate = base.bits_in(number.exponent + first.digits_left) + first_width - 1 + number.twos
  if estimate - 1 > format.max_exponent { return float.overflow(format, number.sign, rounding) }
  if estimate + 2 < format.lowest_exponent() - 1 {
    return float.underflow(format, number.sign, rounding)
  }

  // This leaves from 1 to 4 bits more than the precision before the point.
  shift = format.precision + 1 - Int(estimate)
  width = format.precision + 4

  // Start with digits that are worth a little more than those bits, and take more while in doubt.
  var chunks = 1 + max(width + 2 - first_width, 0).ceil_div(base.chunk_scale.bit_width() - 1)
  loop {
    if scaled(number, number.digits.prefix(chunks), shift, width) is some(floor) {
      // One more bit stands for whatever follows the point, which is all that rounding asks of it.
      significand = floor.whole.times_word(2, u64(Int(not floor.is_exact)))
      return format.round(number.sign, significand, -shift - 1, rounding)
    }

    chunks *= 2
  }
}

// Returns number * 2^shift, or none if the digits after the prefix could change its whole part.
fn scaled(number: Exact, prefix: Prefix, shift: Int, width: Int) -> Floor? {
  count = number.exponent + prefix.digits_left
  var scale = Scale(number.digits.base, count, shift + number.twos, width)
  low = scale.apply(prefix.number)
  if prefix.is_complete { return low }

  // The number is strictly between the prefix and the next number up.
  high = scale.apply(prefix.number.plus(Nat(1)))
  is_settled = low.whole == if high.is_exact { high.whole.minus(Nat(1)) } else { high.whole }
  if is_settled { Floor { whole: low.whole, is_exact: false } } else { none }
}
