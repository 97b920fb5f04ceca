// Finds where a value's digits begin and end in a radix, and cuts it off at a place. The digit in
// place p is worth radix^p, and each function takes its value as significand * 2^exponent.
part proofs/places

import ./arithmetic/fraction
import ./arithmetic/fraction { Fraction, scaled }
import ./arithmetic/nat { Nat }
import ./arithmetic/positional
import ./arithmetic/positional { are_digits, number_of }
import ./base { Base }
import ./digits { digits_of }
import ./float
import ./rounding as rules
import ./scale as scales
import ./scale { Floor, Scale }

// `rough_first_place` can lose one place by going by the value's top bit alone, and one more to the
// error in the radix's logarithm.
pub const rough_shortfall = 2

// Whether a number has no digits but zeros below a place.
pub spec fn ends_by(size: Fraction, radix: Int, place: Int) -> Bool {
  require radix >= 2

  units = size.times_power(radix, -place)
  units.top % units.bottom == 0
}

// Returns a place below which all the digits are zeros, or none if they never end. It's the place
// of the last digit that isn't zero, unless it's 0.
pub fn end_place(significand: Nat, exponent: Int, base: Base) -> Int? {
  claim if significand.value() == 0 { result == 0 }
  claim if result is some(end) {
    ends_by(scaled(significand.value(), 2, exponent), base.radix, end)
  }

  if significand.is_zero() { return 0 }

  lowest_bit = exponent + significand.trailing_zeros()
  proof {
    zeros = lowest_bit - exponent
    if lowest_bit >= 0 {
      twos_end_digits(significand.value(), exponent, zeros, base, 0)
    }

    if base.twos > 0 and (lowest_bit < 0 or base.odd_part == 1) {
      twos_end_digits(significand.value(), exponent, zeros, base, lowest_bit.floor_div(base.twos))
    }
  }

  if lowest_bit >= 0 and base.odd_part > 1 { return 0 }
  if base.twos == 0 { none } else { lowest_bit.floor_div(base.twos) }
}

// Returns the place of the first digit, or one up to `rough_shortfall` below it, with no big
// arithmetic.
pub fn rough_first_place(significand: Nat, exponent: Int, base: Base) -> Int {
  if significand.is_zero() { 0 } else { base.digits_in(exponent + significand.bit_width() - 1) }
}

// Returns the place of the first digit, which is 0 for zero.
pub fn first_place(significand: Nat, exponent: Int, base: Base) -> Int {
  spec size = scaled(significand.value(), 2, exponent)

  claim if significand.value() == 0 {
    result == 0
  } else {
    size.top > 0 and rules.begins_at(size, base.radix, result)
  }

  if significand.is_zero() { return 0 }

  rough = rough_first_place(significand, exponent, base)
  leading = cut(significand, exponent, base, rough)
  digits = digits_of(leading.whole, base)
  proof {
    top = exponent + significand.bit_width() - 1
    float.top_bit(significand.value(), significand.bit_width(), exponent)
    fraction.compare_chains(scaled(1, base.radix, rough), scaled(1, 2, top), size)
    cut_is_floor(significand.value(), exponent, base.radix, rough, 0, leading)
    digits_reach_first_place(size, digits, base.radix, rough, leading.is_exact)
  }

  rough + digits.size - 1
}

// Returns the whole number that the digits make, down to `place`.
pub inline fn cut(significand: Nat, exponent: Int, base: Base, place: Int) -> Floor {
  claim result.is_of(scaled(significand.value(), base.radix, -place), exponent)
  claim if significand.value() == 0 { result.whole.value() == 0 and result.is_exact }

  if significand.is_zero() { return Floor { whole: Nat(0), is_exact: true } }

  width = max(significand.bit_width() + exponent - Int(base.bits_in(place)) + 1, 0)
  var scale = Scale(base, -place, exponent, width)
  floor = scale.apply(significand)
  proof scales.gives_product(scale, base, -place, exponent, significand, floor)
  floor
}
