// How the error grows in a power of which only the leading bits are kept. Only proofs use this.
import ./bits
import ./fraction
import ./fraction { Fraction, scaled }

// `leading` is the number if there were no cuts. Otherwise it's short of it, by at most one part in
// `parts` for each cut.
spec fn is_within(number: Fraction, leading: Int, cuts: Int, parts: Int) -> Bool {
  opaque

  low = leading * number.bottom
  if cuts == 0 { return low == number.top }
  low < number.top and number.top * (parts - cuts) <= low * parts
}

// The power base^count is about leading * 2^exponent.
pub spec data Estimate { base: Int, count: Int, leading: Int, exponent: Int, cuts: Int }

pub spec fn Estimate.is_sound(self, parts: Int) -> Bool {
  opaque

  @base >= 1
    and @leading >= 1
    and @cuts >= 0
    and is_within(scaled(1, @base, @count).times_power(2, -@exponent), @leading, @cuts, parts)
}

pub spec fn Estimate.times(self, other: Estimate) -> Estimate {
  Estimate {
    base: @base,
    count: @count + other.count,
    leading: @leading * other.leading,
    exponent: @exponent + other.exponent,
    cuts: @cuts + other.cuts,
  }
}

// Drops the last few bits, which counts as a cut unless they're all zeros.
pub spec fn Estimate.cut(self, places: Int) -> Estimate {
  Estimate {
    ..self,
    leading: @leading / pow2(places),
    exponent: @exponent + places,
    cuts: @cuts + Int(@leading % pow2(places) != 0),
  }
}

// The number is low * 2^exponent if there's no error, and otherwise strictly within the error
// above.
pub spec fn is_bracketed(number: Fraction, low: Int, error: Int, exponent: Int) -> Bool {
  low >= 0
    and error >= 0
    and number.versus(low, exponent) == Int(error > 0)
    and (error == 0 or number.versus(low + error, exponent) < 0)
}

proof fn equal_is_within(x: Fraction, y: Fraction, leading: Int, cuts: Int, parts: Int) {
  require x.top * y.bottom == y.top * x.bottom, is_within(x, leading, cuts, parts)

  claim is_within(y, leading, cuts, parts)
}

proof fn product_is_within(x: Fraction, m: Int, c: Int, y: Fraction, n: Int, d: Int, parts: Int) {
  require m >= 1,
    n >= 1,
    c >= 0,
    0 <= d < parts,
    is_within(x, m, c, parts),
    is_within(y, n, d, parts)

  claim is_within(Fraction { top: x.top * y.top, bottom: x.bottom * y.bottom }, m * n, c + d, parts)

  (x_low, y_low) = (m * x.bottom, n * y.bottom)
  mul_monotonic(x.top * (parts - c), x_low * parts, y.top)
  mul_monotonic(y.top * (parts - d), y_low * parts, x_low)
}

pub proof fn product_is_sound(a: Estimate, b: Estimate, parts: Int) {
  require a.is_sound(parts), b.is_sound(parts), a.base == b.base, b.cuts < parts

  claim a.times(b).is_sound(parts)

  x = scaled(1, a.base, a.count).times_power(2, -a.exponent)
  y = scaled(1, a.base, b.count).times_power(2, -b.exponent)
  z = scaled(1, a.base, a.count + b.count).times_power(2, -a.exponent - b.exponent)
  product_is_within(x, a.leading, a.cuts, y, b.leading, b.cuts, parts)
  product_of_scaled(a.base, a.count, b.count, -a.exponent, -b.exponent)
  equal_is_within(
    Fraction { top: x.top * y.top, bottom: x.bottom * y.bottom },
    z,
    a.leading * b.leading,
    a.cuts + b.cuts,
    parts,
  )
}

proof fn product_of_scaled(base: Int, m: Int, n: Int, e: Int, f: Int) {
  require base >= 1

  spec (x, y) = (scaled(1, base, m).times_power(2, e), scaled(1, base, n).times_power(2, f))
  spec z = scaled(1, base, m + n).times_power(2, e + f)

  claim x.top * y.top * z.bottom == z.top * (x.bottom * y.bottom)

  fraction.signed_powers_add(base, m, n)
  fraction.signed_powers_add(2, e, f)
}

proof fn cut_is_within(x: Fraction, leading: Int, cuts: Int, unit: Int, parts: Int) {
  require unit >= 1,
    cuts >= 0,
    leading >= 0,
    1 <= parts <= leading / unit,
    is_within(x, leading, cuts, parts)

  claim is_within(
    Fraction { top: x.top, bottom: x.bottom * unit },
    leading / unit,
    cuts + Int(leading % unit != 0),
    parts,
  )
}

// A cut is sound if it keeps at least `parts` units of the last place.
pub proof fn cut_is_sound(a: Estimate, places: Int, parts: Int) {
  require a.is_sound(parts), places >= 0, 1 <= parts <= a.cut(places).leading

  claim a.cut(places).is_sound(parts)

  x = scaled(1, a.base, a.count).times_power(2, -a.exponent)
  z = scaled(1, a.base, a.count).times_power(2, -a.exponent - places)
  cut_is_within(x, a.leading, a.cuts, pow2(places), parts)
  product_of_scaled(a.base, a.count, 0, -a.exponent, -places)
  fraction.power_of_two(places)
  y = scaled(1, a.base, 0).times_power(2, -places)
  prove y.top == 1 and y.bottom == pow2(places)
  equal_is_within(
    Fraction { top: x.top, bottom: x.bottom * pow2(places) },
    z,
    a.cut(places).leading,
    a.cut(places).cuts,
    parts,
  )
}

// Puts a zero after the leading bits.
pub proof fn padding_is_sound(a: Estimate, parts: Int) {
  require a.is_sound(parts)

  claim Estimate { ..a, leading: 2 * a.leading, exponent: a.exponent - 1 }.is_sound(parts)

  x = scaled(1, a.base, a.count).times_power(2, -a.exponent)
  z = scaled(1, a.base, a.count).times_power(2, 1 - a.exponent)
  product_of_scaled(a.base, a.count, 0, -a.exponent, 1)
  y = scaled(1, a.base, 0).times_power(2, 1)
  prove y.top == 2 and y.bottom == 1
  doubled = Fraction { top: 2 * x.top, bottom: x.bottom }
  equal_is_within(doubled, z, 2 * a.leading, a.cuts, parts)
}

// Powers that haven't been cut, with any number of zeros after them.
pub proof fn exact_is_sound(base: Int, count: Int, zeros: Int, parts: Int) {
  require base >= 1, count >= 0 or base == 1, zeros >= 0

  claim Estimate {
    base,
    count,
    leading: base.power(count) * pow2(zeros),
    exponent: -zeros,
    cuts: 0,
  }.is_sound(parts)

  fraction.power_of_two(zeros)
  if base == 1 { power_of_one(-count) }
  x = scaled(1, base, count).times_power(2, zeros)
  prove x.top == base.power(count) * pow2(zeros) and x.bottom == 1
}

pub proof fn power_of_one(count: Int) {
  claim Int(1).power(count) == 1

  if count > 0 { power_of_one(count - 1) }
}

// The leading bits of 1 / base, from a division that left a remainder.
pub proof fn reciprocal_is_sound(base: Int, leading: Int, places: Int, parts: Int) {
  require base >= 1, places >= 0, 1 <= parts <= leading
  require leading * base < pow2(places) < (leading + 1) * base

  claim Estimate { base, count: -1, leading, exponent: -places, cuts: 1 }.is_sound(parts)

  fraction.power_of_two(places)
  x = scaled(1, base, -1).times_power(2, places)
  prove x.top == pow2(places) and x.bottom == base
}

// Compares a multiple of a power with a multiple of some leading bits.
proof fn versus_multiple(base: Int, count: Int, leading: Int, exponent: Int, factor: Int) {
  require base >= 1, leading >= 0, factor >= 1

  spec x = scaled(1, base, count).times_power(2, -exponent)
  spec order = scaled(factor, base, count).versus(factor * leading, exponent)

  claim (order > 0) == (x.top > leading * x.bottom) and (order < 0) == (x.top < leading * x.bottom)

  fraction.keeps_sign(x.top - leading * x.bottom, factor)
}

// Even compounded, the cuts come to less than 4 units of the last place each.
pub proof fn error_is_bounded(a: Estimate, parts: Int, error: Int, factor: Int) {
  require a.is_sound(parts), a.leading < 2 * parts, 2 * a.cuts < parts, factor >= 1
  require error >= 4 * a.cuts, (error == 0) == (a.cuts == 0)

  claim is_bracketed(
    scaled(factor, a.base, a.count),
    factor * a.leading,
    factor * error,
    a.exponent,
  )

  x = scaled(1, a.base, a.count).times_power(2, -a.exponent)
  versus_multiple(a.base, a.count, a.leading, a.exponent, factor)
  versus_multiple(a.base, a.count, a.leading + error, a.exponent, factor)
  if a.cuts > 0 {
    left = parts - a.cuts
    fraction.keeps_sign((a.leading + error) * left - a.leading * parts, x.bottom)
    fraction.keeps_sign((a.leading + error) * x.bottom - x.top, left)
  }
}

// With fewer cuts than half of the parts, a power is at most twice its estimate.
pub proof fn at_most_double(a: Estimate, parts: Int) {
  require a.is_sound(parts), 2 * a.cuts < parts

  spec power = scaled(1, a.base, a.count)

  claim a.leading >= 1
    and power.versus(a.leading, a.exponent) >= 0
    and power.versus(2 * a.leading, a.exponent) <= 0

  x = power.times_power(2, -a.exponent)
  versus_multiple(a.base, a.count, a.leading, a.exponent, 1)
  versus_multiple(a.base, a.count, 2 * a.leading, a.exponent, 1)
  mul_monotonic(parts, 2 * (parts - a.cuts), x.top)
}

// If both ends of a bracket have the same whole part, the number has that too.
pub proof fn floor_of_bracket(number: Fraction, low: Int, error: Int, exponent: Int, shift: Int) {
  spec count = exponent + shift
  spec whole = bits.shifted(low, count)

  require is_bracketed(number, low, error, exponent), bits.shifted(low + error, count) == whole

  claim number.has_floor(-shift, whole, error == 0 and low % pow2(-count) == 0)

  if count >= 0 {
    fraction.keeps_sign(error, pow2(count))
    fraction.finer_bits(number, low, exponent, count)
  } else {
    unit = pow2(-count)
    fraction.finer_bits(number, whole, -shift, -count)
    fraction.finer_bits(number, whole + 1, -shift, -count)
    fraction.versus_falls(number, whole * unit, low, exponent)
    fraction.versus_falls(number, low + error, (whole + 1) * unit, exponent)
  }
}
