// Why a few leading digits and bits are enough to round a number.
part of reading

// The digits are at least their prefix, and less than the next number up.
proof fn prefix_brackets(digits: Digits, prefix: Prefix, exponent: Int) {
  require prefix.is_start_of(digits)

  spec (radix, first, count) =
    (digits.base.radix, prefix.number.value(), exponent + prefix.digits_left)
  spec all = fraction.scaled(digits.value(), radix, exponent)

  claim all.compare(fraction.scaled(first, radix, count)) == Int(not prefix.is_complete)
  claim all.compare(fraction.scaled(first + 1, radix, count)) < 0

  unit = radix.power(prefix.digits_left)
  fraction.smaller_unit(all, first, radix, count, prefix.digits_left)
  fraction.smaller_unit(all, first + 1, radix, count, prefix.digits_left)
  fraction.compare_same_unit(digits.value(), (first + 1) * unit, radix, exponent)
}

// A factor that's at least or at most 2^twos moves a bound on a power by that many bits.
proof fn factor_moves_bound(factor: Int, twos: Int, radix: Int, count: Int, bound: Int) {
  require factor >= 0, twos >= 0, radix >= 1

  spec before = fraction.scaled(1, radix, count).versus(1, bound)
  spec after = fraction.scaled(factor, radix, count).versus(1, bound + twos)

  claim if factor >= pow2(twos) and before >= 0 { after >= 0 }
  claim if factor <= pow2(twos) and before < 0 { after < 0 }

  doubled = fraction.scaled(pow2(twos), radix, count)
  fraction.power_of_two(twos)
  prove doubled == fraction.scaled(1, radix, count).times_power(2, twos)
  fraction.versus_doubled(fraction.scaled(1, radix, count), twos, 1, bound + twos)
}

// Bounds on the power of the radix that follows a prefix become bounds on the whole number.
proof fn estimate_is_close(number: Exact, first: Prefix, width: Int, power_bits: Int) {
  require first.is_start_of(number.digits),
    first.number.value() > 0,
    bits.has_width(first.number.value(), width)

  spec (radix, count) = (number.digits.base.radix, number.exponent + first.digits_left)
  spec (power, estimate) = (fraction.scaled(1, radix, count), power_bits + width - 1 + number.twos)

  claim if power.versus(1, power_bits - 1) >= 0 { number.size().versus(1, estimate - 1) >= 0 }
  claim if power.versus(1, power_bits + 2) < 0 { number.size().versus(1, estimate + 3) < 0 }

  (all, leading) =
    (fraction.scaled(number.digits.value(), radix, number.exponent), first.number.value())
  prefix_brackets(number.digits, first, number.exponent)
  factor_moves_bound(leading, width - 1, radix, count, power_bits - 1)
  factor_moves_bound(leading + 1, width, radix, count, power_bits + 2)
  fraction.versus_doubled(all, number.twos, 1, estimate - 1)
  fraction.versus_doubled(all, number.twos, 1, estimate + 3)
}

// The number compares with any bound as its prefix or the next number up does, if they agree.
proof fn prefix_decides(number: Exact, prefix: Prefix, steps: Int, shift: Int) {
  require prefix.is_start_of(number.digits), steps >= 0

  spec (radix, count) = (number.digits.base.radix, number.exponent + prefix.digits_left)
  spec low =
    fraction.scaled(prefix.number.value(), radix, count).versus(steps, -shift - number.twos)
  spec high =
    fraction.scaled(prefix.number.value() + 1, radix, count).versus(steps, -shift - number.twos)
  spec order = number.size().versus(steps, -shift)

  claim if prefix.is_complete {
    order == low
  } else {
    (low < 0 or order > 0) and (high > 0 or order < 0)
  }

  all = fraction.scaled(number.digits.value(), radix, number.exponent)
  prefix_brackets(number.digits, prefix, number.exponent)
  fraction.versus_doubled(all, number.twos, steps, -shift)
}

// Whether two exponents are the same, or both so far out on one side that no digits bring them
// back.
pub spec fn are_as_good(a: Int, b: Int) -> Bool {
  a == b or min(a, b) >= 1 << 59 or max(a, b) <= -(1 << 59)
}

// Limiting a power of the radix changes nothing that any format could show.
pub proof fn limit_is_harmless(
  format: Format,
  number: Int,
  size: Size,
  radix: Int,
  exponent: Int,
  limited: Int,
) {
  require radix >= 2, 0 <= number < radix.power(size), are_as_good(exponent, limited)

  spec (x, y) = (fraction.scaled(number, radix, exponent), fraction.scaled(number, radix, limited))

  claim float.are_alike(format, x, y) and x.times_power(2, 0) == x and y.times_power(2, 0) == y

  if number > 0 and exponent != limited {
    far_exponent_is_far_out(format, number, size, radix, exponent)
    far_exponent_is_far_out(format, number, size, radix, limited)
    float.far_out_are_alike(format, x, y, exponent > 0)
  }
}

proof fn far_exponent_is_far_out(
  format: Format,
  number: Int,
  size: Size,
  radix: Int,
  exponent: Int,
) {
  require radix >= 2, 0 < number < radix.power(size), exponent.abs() >= 1 << 58

  spec x = fraction.scaled(number, radix, exponent)

  claim float.is_far_out(format, x, exponent > 0)

  // The number is at least radix^exponent, and less than radix^(exponent + size).
  count = if exponent > 0 { exponent } else { exponent + size }
  fraction.compare_same_unit(
    number,
    if exponent > 0 { 1 } else { radix.power(size) },
    radix,
    exponent,
  )
  fraction.smaller_unit(x, 1, radix, exponent + size, size)
  prove x.top > 0

  // A power of the radix is farther from 1 than the same power of two is.
  (power, of_two) = (fraction.scaled(1, radix, count), fraction.scaled(1, 2, count))
  power_grows_with_base(2, radix, count.abs())
  prove if exponent > 0 { power.compare(of_two) >= 0 } else { power.compare(of_two) <= 0 }
  if exponent > 0 {
    fraction.higher_power_is_larger(x, format.max_exponent + 2, count)
  } else {
    fraction.higher_power_is_larger(x, count, format.lowest_exponent() - 1)
  }
}

// Nor does limiting a power of two, in a radix that allows one.
pub proof fn limit_of_twos_is_harmless(
  format: Format,
  number: Int,
  size: Size,
  radix: Int,
  places: Int,
  twos: Int,
  limited: Int,
) {
  require 2 <= radix <= 16,
    0 <= number < radix.power(size),
    0 <= places <= size,
    are_as_good(twos, limited)

  spec plain = fraction.scaled(number, radix, -places)
  spec (x, y) = (plain.times_power(2, twos), plain.times_power(2, limited))

  claim float.are_alike(format, x, y)

  if number > 0 and twos != limited {
    power_grows_with_exponent(radix, places, size)
    power_grows_with_base(radix, 16, size)
    power_of_power(2, 4, size)
    far_twos_are_far_out(format, plain, 4 * size, twos)
    far_twos_are_far_out(format, plain, 4 * size, limited)
    float.far_out_are_alike(format, x, y, twos > 0)
  }
}

proof fn far_twos_are_far_out(format: Format, x: Fraction, width: Int, twos: Int) {
  require 0 <= width <= 1 << 58, twos.abs() >= 1 << 59
  require 0 < x.top < Int(2).power(width), x.bottom <= Int(2).power(width)

  claim float.is_far_out(format, x.times_power(2, twos), twos > 0)

  prove x.versus(1, -width) >= 0 and x.versus(1, width) < 0 and x.times_power(2, twos).top > 0

  if twos > 0 {
    fraction.versus_doubled(x, twos, 1, format.max_exponent + 2)
    fraction.higher_power_is_larger(x, format.max_exponent + 2 - twos, -width)
  } else {
    fraction.higher_power_is_larger(x, width, format.lowest_exponent() - 1 - twos)
  }
}
