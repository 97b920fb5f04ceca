// Why a few leading digits and bits are enough to round a number.
part of reading

// The digits are at least their prefix, and less than the next number up.
proof fn prefix_brackets(digits: Digits, prefix: Prefix, exponent: Int) {
  require prefix.is_start_of(digits)

  spec (radix, first, count) =
    (digits.base.radix, prefix.number.value(), exponent + prefix.digits_left)
  spec all = fraction.scaled(digits.value(), radix, exponent)

  claim all.compare(fraction.scaled(first, radix, count)) == Int(not prefix.is_complete)
  claim all.compare(fraction.scaled(first + 1, radix, count)) < 0

  unit = radix.power(prefix.digits_left)
  fraction.smaller_unit(all, first, radix, count, prefix.digits_left)
  fraction.smaller_unit(all, first + 1, radix, count, prefix.digits_left)
  fraction.compare_same_unit(digits.value(), first * unit, radix, exponent)
  fraction.compare_same_unit(digits.value(), (first + 1) * unit, radix, exponent)
}

// A factor that's at least or at most 2^twos moves a bound on a power by that many bits.
proof fn factor_moves_bound(factor: Int, twos: Int, radix: Int, count: Int, bound: Int) {
  require factor >= 0, twos >= 0, radix >= 1

  spec before = fraction.scaled(1, radix, count).versus(1, bound)
  spec after = fraction.scaled(factor, radix, count).versus(1, bound + twos)

  claim if factor >= pow2(twos) and before >= 0 { after >= 0 }
  claim if factor <= pow2(twos) and before < 0 { after < 0 }

  doubled = fraction.scaled(pow2(twos), radix, count)
  fraction.power_of_two(twos)
  prove doubled == fraction.scaled(1, radix, count).times_power(2, twos)
  fraction.versus_doubled(fraction.scaled(1, radix, count), twos, 1, bound + twos)
  fraction.compare_same_unit(factor, pow2(twos), radix, count)
  fraction.compare_chains(
    fraction.scaled(factor, radix, count),
    doubled,
    fraction.scaled(1, 2, bound + twos),
  )
}

// Bounds on the power of the radix that follows a prefix become bounds on the whole number.
proof fn estimate_is_close(number: Exact, first: Prefix, width: Int, power_bits: Int) {
  require first.is_start_of(number.digits),
    first.number.value() > 0,
    bits.has_width(first.number.value(), width)

  spec (radix, count) = (number.digits.base.radix, number.exponent + first.digits_left)
  spec (power, estimate) = (fraction.scaled(1, radix, count), power_bits + width - 1 + number.twos)

  claim if power.versus(1, power_bits - 1) >= 0 { number.size().versus(1, estimate - 1) >= 0 }
  claim if power.versus(1, power_bits + 2) < 0 { number.size().versus(1, estimate + 3) < 0 }

  (all, leading) =
    (fraction.scaled(number.digits.value(), radix, number.exponent), first.number.value())
  prefix_brackets(number.digits, first, number.exponent)
  factor_moves_bound(leading, width - 1, radix, count, power_bits - 1)
  factor_moves_bound(leading + 1, width, radix, count, power_bits + 2)
  fraction.compare_chains(
    all,
    fraction.scaled(leading, radix, count),
    fraction.scaled(1, 2, power_bits + width - 2),
  )
  fraction.compare_chains(
    all,
    fraction.scaled(leading + 1, radix, count),
    fraction.scaled(1, 2, power_bits + width + 2),
  )
  fraction.versus_doubled(all, number.twos, 1, estimate - 1)
  fraction.versus_doubled(all, number.twos, 1, estimate + 3)
}

// The number compares with any bound as its prefix or the next number up does, if they agree.
proof fn prefix_decides(number: Exact, prefix: Prefix, steps: Int, shift: Int) {
  require prefix.is_start_of(number.digits), steps >= 0

  spec (radix, count) = (number.digits.base.radix, number.exponent + prefix.digits_left)
  spec low =
    fraction.scaled(prefix.number.value(), radix, count).versus(steps, -shift - number.twos)
  spec high =
    fraction.scaled(prefix.number.value() + 1, radix, count).versus(steps, -shift - number.twos)
  spec order = number.size().versus(steps, -shift)

  claim if prefix.is_complete {
    order == low
  } else {
    (low < 0 or order > 0) and (high > 0 or order < 0)
  }

  all = fraction.scaled(number.digits.value(), radix, number.exponent)
  bound = fraction.scaled(steps, 2, -shift - number.twos)
  prefix_brackets(number.digits, prefix, number.exponent)
  fraction.versus_doubled(all, number.twos, steps, -shift)
  fraction.compare_chains(all, fraction.scaled(prefix.number.value(), radix, count), bound)
  fraction.compare_chains(all, fraction.scaled(prefix.number.value() + 1, radix, count), bound)
}
