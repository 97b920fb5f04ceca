// Rounds a number that's given as digits to a format.
part proofs/reading

import ./arithmetic/bits
import ./arithmetic/fraction
import ./arithmetic/fraction { Fraction }
import ./arithmetic/nat { Nat }
import ./digits { Digits, Prefix }
import ./float
import ./float { Format, Rounded }
import ./rounding { Sign }
import ./scale as scales
import ./scale { Floor, Scale }

// The number digits * radix^exponent * 2^twos. `twos` is 0 unless the radix is a power of two.
pub data Exact { sign: Sign, digits: Digits, exponent: Int, twos: Int = 0 }

pub spec fn Exact.size(self) -> Fraction {
  fraction.scaled(@digits.value(), @digits.base.radix, @exponent).times_power(2, @twos)
}

// No digit string that fits in memory can bring a number back into range from an exponent this
// large, in any format. So every exponent beyond it reads just as it does.
pub const far_exponent = 1 << 60

pub fn round(number: Exact, format: Format, rounding: Round) -> Rounded {
  require number.exponent.abs() <= 2 * far_exponent, number.twos.abs() <= far_exponent
  proved require number.twos == 0 or number.digits.base.odd_part == 1

  claim result.is_rounding_of(number.size(), format, number.sign, rounding)

  // A number that's a few bits or more out of range is settled from its first word of digits, and
  // without any power of the radix.
  spec is_far_above = number.size().versus(1, format.max_exponent + 4) >= 0
  spec is_far_below = number.size().versus(1, format.lowest_exponent() - 4) < 0

  claim if is_far_above or is_far_below { scaled never called }
  claim before Digits.prefix(_, chunks) { chunks == 1 or not (is_far_above or is_far_below) }

  if number.digits.is_zero() {
    proof float.zero_is_exact(number.size(), format.lowest_exponent(), number.sign, rounding)
    return float.exactly(format.zero(number.sign))
  }

  // The number's top bit is worth from 2^(estimate - 1) to 2^(estimate + 2). Those bounds only slip
  // when the number is so far outside every format that it makes no difference.
  base = number.digits.base
  first = number.digits.prefix(1)
  first_width = first.number.bit_width()
  estimate = base.bits_in(number.exponent + first.digits_left) + first_width - 1 + number.twos
  proof estimate_is_close(number, first, first_width, estimate - first_width + 1 - number.twos)

  if estimate - 1 > format.max_exponent {
    proof float.too_large(format, number.size(), estimate - 1, number.sign, rounding)
    return float.overflow(format, number.sign, rounding)
  }

  if estimate + 2 < format.lowest_exponent() - 1 {
    prove number.size().top > 0
    proof fraction.higher_power_is_larger(number.size(), estimate + 3, format.lowest_exponent() - 1)
    return float.underflow(format, number.sign, rounding)
  }

  prove not is_far_above and not is_far_below by {
    if estimate + 3 <= format.max_exponent + 4 {
      fraction.higher_power_is_larger(number.size(), estimate + 3, format.max_exponent + 4)
    }

    fraction.higher_power_is_larger(number.size(), format.lowest_exponent() - 4, estimate - 1)
  }

  // A subnormal only has the bits from its top one down to the format's lowest place.
  precision = min(format.precision, Int(estimate) + 3 - format.lowest_exponent())

  // This leaves from 1 to 4 bits more than that precision before the point.
  shift = precision + 1 - Int(estimate)
  width = precision + 4

  // Start with digits that are worth a little more than those bits, and take more while in doubt.
  var chunks = 1 + max(width + 2 - first_width, 0).ceil_div(base.chunk_scale.bit_width() - 1)
  loop {
    if scaled(number, number.digits.prefix(chunks), shift, width) is some(floor) {
      // One more bit stands for whatever follows the point, which is all that rounding asks of it.
      significand = floor.whole.times_word(2, u64(Int(not floor.is_exact)))
      spec whole = floor.whole.value()
      proof float.one_bit_stands_for_the_rest(format, number.size(), -shift, whole, floor.is_exact)
      return format.round(number.sign, significand, -shift - 1, rounding)
    }

    chunks *= 2
  }
}

// Returns number * 2^shift, or none if the digits after the prefix could change its whole part.
fn scaled(number: Exact, prefix: Prefix, shift: Int, width: Int) -> Floor? {
  proved require prefix.is_start_of(number.digits)

  claim if result is some(floor) { floor.is_of(number.size(), shift) }

  count = number.exponent + prefix.digits_left
  var scale = Scale(number.digits.base, count, shift + number.twos, width)
  low = scale.apply(prefix.number)
  proof {
    scales.gives_product(scale, number.digits.base, count, shift + number.twos, prefix.number, low)
    prefix_decides(number, prefix, low.whole.value(), shift)
    prefix_decides(number, prefix, low.whole.value() + 1, shift)
  }

  if prefix.is_complete { return low }

  // The number is strictly between the prefix and the next number up.
  next = prefix.number.plus(Nat(1))
  high = scale.apply(next)
  proof scales.gives_product(scale, number.digits.base, count, shift + number.twos, next, high)
  is_settled = low.whole == if high.is_exact { high.whole.minus(Nat(1)) } else { high.whole }
  if is_settled { Floor { whole: low.whole, is_exact: false } } else { none }
}
