// Why a power's leading bits stay within their error, and when they settle a product or a quotient.
part of scale

// What holds of a power while it's worked out. Until the first cut, it's exact and odd.
spec fn is_on_track(a: Estimate, parts: Int) -> Bool {
  a.is_sound(parts)
    and a.base >= 1
    and a.base % 2 == 1
    and a.leading >= 1
    and a.count >= 0
    and a.exponent >= 0
    and 0 <= a.cuts <= max(a.count - 1, 0)
    and (a.cuts == 0) == (a.exponent == 0)
    and (a.cuts > 0 or a.leading % 2 == 1)
    and (a.count > 0 or a.leading == 1)
}

// Squares a power, and multiplies it by the base if the count's next bit is set.
spec fn raised(a: Estimate, has_bit: Bool) -> Estimate {
  factor = Estimate { base: a.base, count: 1, leading: a.base, exponent: 0, cuts: 0 }
  if has_bit { a.times(a).times(factor) } else { a.times(a) }
}

proof fn raising_stays_on_track(a: Estimate, has_bit: Bool, parts: Int) {
  require is_on_track(a, parts), a.count < parts

  claim is_on_track(raised(a, has_bit), parts)

  approximation.exact_is_sound(a.base, 1, 0, parts)
  approximation.product_is_sound(a, a, parts)
}

proof fn cutting_stays_on_track(a: Estimate, places: Int, parts: Int) {
  require is_on_track(a, parts),
    a.cuts + 1 < a.count,
    places > 0,
    1 <= parts <= a.leading / pow2(places)

  claim is_on_track(a.cut(places), parts)

  approximation.cut_is_sound(a, places, parts)
}

// Whole numbers compare with a multiple of a power of two as they would without fractions.
proof fn versus_whole(number: Int, odd: Int, count: Int, m: Int, exponent: Int) {
  require number >= 0, odd >= 1, count >= 0, m >= 0, exponent >= 0

  spec (left, right) = (number * odd.power(count), m * pow2(exponent))

  claim scaled(number, odd, count).versus(m, exponent)
    == if left < right { -1 } else { Int(left > right) }

  fraction.power_of_two(exponent)
  (x, y) = (scaled(number, odd, count), scaled(m, 2, exponent))
  prove x.top == left and x.bottom == 1 and y.top == right and y.bottom == 1
}

proof fn estimate_brackets_power(a: Estimate, parts: Int, error: Int) {
  require is_on_track(a, parts), a.leading < 2 * parts, 2 * a.count < parts
  require error == if a.exponent == 0 { 0 } else { 4 * a.count }

  spec (unit, exact) = (pow2(a.exponent), a.base.power(a.count))

  claim if error == 0 {
    a.exponent == 0 and a.leading == exact
  } else {
    a.leading * unit < exact < (a.leading + error) * unit
  }

  approximation.error_is_bounded(a, parts, error, 1)
  versus_whole(1, a.base, a.count, a.leading, a.exponent)
  versus_whole(1, a.base, a.count, a.leading + error, a.exponent)
}

proof fn product_is_bracketed(power: Power, odd: Int, count: Int, number: Int) {
  require power.stands_for(odd, count), number > 0

  spec (low, error) = (number * power.leading.value(), number * power.error)

  claim approximation.is_bracketed(scaled(number, odd, count), low, error, power.dropped)
  claim (error == 0) == (power.error == 0)

  versus_whole(number, odd, count, low, power.dropped)
}

// Whether dividing by either end of the power's error gives this quotient.
spec fn Power.settles_quotient(self, number: Int, shift: Int, floor: Floor) -> Bool {
  (whole, low) = (floor.whole.value(), @leading.value())
  dividend = bits.shifted(number, shift - @dropped)
  whole * (low + @error) <= dividend < (whole + 1) * low
    and floor.is_exact
      == (@error == 0 and dividend == whole * low and number % pow2(@dropped - shift) == 0)
}

// Compares number / odd^count * 2^shift with m, after `dropped` twos have moved to the divisor.
proof fn versus_quotient(number: Int, odd: Int, count: Int, m: Int, shift: Int, dropped: Int) {
  require number >= 0, odd >= 1, count >= 0, m >= 0, dropped >= 0

  spec left = number * pow2(shift - dropped) * pow2(dropped)
  spec right = m * odd.power(count) * pow2(dropped - shift)

  claim scaled(number, odd, -count).versus(m, -shift)
    == if left < right { -1 } else { Int(left > right) }

  (x, y) = (scaled(number, odd, -count), scaled(m, 2, -shift))
  fraction.signed_shifts_add(shift - dropped, dropped)
  fraction.power_of_two(shift)
  fraction.power_of_two(-shift)
  difference = number * pow2(shift) - m * odd.power(count) * pow2(-shift)
  prove x.top * y.bottom - y.top * x.bottom == difference
  fraction.keeps_sign(left - right, pow2(-shift))
  fraction.keeps_sign(difference, pow2(dropped - shift))
}

proof fn quotient_has_floor(
  power: Power,
  odd: Int,
  count: Int,
  number: Int,
  shift: Int,
  floor: Floor,
) {
  require power.stands_for(odd, count), number > 0, power.settles_quotient(number, shift, floor)

  claim floor.is_of(scaled(number, odd, -count), shift)

  (whole, low, exact) = (floor.whole.value(), power.leading.value(), odd.power(count))
  (up, down, unit) = (pow2(shift - power.dropped), pow2(power.dropped - shift), pow2(power.dropped))
  dividend = bits.shifted(number, shift - power.dropped)
  versus_quotient(number, odd, count, whole, shift, power.dropped)
  versus_quotient(number, odd, count, whole + 1, shift, power.dropped)
  prove number * up == dividend * down + number % down

  // The quotient is less than the next whole number.
  mul_monotonic(dividend + 1, (whole + 1) * low, down)
  fraction.keeps_sign((whole + 1) * low * down - number * up, unit)
  mul_monotonic(low * unit, exact, (whole + 1) * down)
  prove number * up * unit < (whole + 1) * exact * down

  // It's at least this one, and more unless it's exact.
  fraction.keeps_sign(dividend - whole * (low + power.error), down)
  fraction.keeps_sign(number * up - whole * (low + power.error) * down, unit)
  if power.error > 0 {
    prove number * up * unit > 0
    if whole > 0 {
      fraction.keeps_sign((low + power.error) * unit - exact, whole * down)
    }
  }
}

// Moving the radix's twos into the shift doesn't change a product.
pub proof fn gives_product(
  scale: Scale,
  base: Base,
  count: Int,
  shift: Int,
  number: Nat,
  floor: Floor,
) {
  require scale.is_for(base, count, shift), scale.gives(number, floor)

  claim floor.is_of(scaled(number.value(), base.radix, count), shift)

  twos_moved(number.value(), base.odd_part, base.twos, count, floor.whole.value(), shift)
  twos_moved(number.value(), base.odd_part, base.twos, count, floor.whole.value() + 1, shift)
}

proof fn twos_moved(number: Int, odd: Int, twos: Int, count: Int, m: Int, shift: Int) {
  require number >= 0, odd >= 1, twos >= 0, m >= 0

  claim scaled(number, odd * pow2(twos), count).versus(m, -shift)
    == scaled(number, odd, count).versus(m, -shift - twos * count)

  power_of_even(odd, twos, -count)
  prove scaled(number, odd * pow2(twos), count)
    == scaled(number, odd, count).times_power(2, twos * count)
  fraction.versus_doubled(scaled(number, odd, count), twos * count, m, -shift)
}

pub proof fn power_of_even(odd: Int, twos: Int, count: Int) {
  require twos >= 0

  claim (odd * pow2(twos)).power(count) == odd.power(count) * Int(2).power(twos * count)

  power_of_product(odd, pow2(twos), count)
  fraction.power_of_two(twos)
  if count >= 0 { power_of_power(2, twos, count) } else { prove twos * count <= 0 }
}
