// Binary floating-point formats, their values, and how an exact number is rounded to one.
part proofs/float

import ./arithmetic/bits
import ./arithmetic/fraction
import ./arithmetic/fraction { Fraction }
import ./arithmetic/nat
import ./arithmetic/nat { Nat }
import ./rounding as rules
import ./rounding { Dropped, Sign }

// Precisions and exponents stay within this, so that sums of them fit in an Int with room to spare.
pub const format_limit = 1 << 50

pub type Precision = Int where 1 <= it <= format_limit
pub type Exponent = Int where -format_limit <= it <= format_limit

// A format in the terms of IEEE 754. The precision counts the leading bit, and the normal values
// are 1.xxx * 2^e for each e from min_exponent to max_exponent. Below them are the subnormals.
pub data Format { precision: Precision, min_exponent: Exponent, max_exponent: Exponent }
  where min_exponent <= max_exponent

// A finite magnitude holds a significand and an exponent, and is significand * 2^exponent.
pub type Magnitude = finite(Nat, Int) | infinite

// A value of a format. Each has one representation, so `==` tests whether two are identical.
pub type Float {
  pub readonly format: Format,
  pub readonly sign: Sign,
  pub readonly magnitude: Magnitude,
} where format.holds(magnitude)

pub Float is Equal

// A value, and what was lost in rounding to it. An overflow is always inexact too.
pub data Rounded { value: Float, is_inexact: Bool, did_overflow: Bool }

// What holds of every finite number that's rounded, whatever the arithmetic came to.
// `is_rounding_of` includes this, so it's only claimed apart by `overflow` and `finish`, which
// aren't given the number.
pub spec fn Rounded.is_honest(self, format: Format, sign: Sign, rounding: Round) -> Bool {
  is_toward_zero = (rounding, sign) is (:down, _) | (:floor, :plus) | (:ceiling, :minus)
  @value.format == format
    and @value.sign == sign
    and (@value.magnitude is :infinite) == (@did_overflow and not is_toward_zero)
    and (@is_inexact or not @did_overflow)
}

// Whether this is what rounding a number of this size and sign gives, with the right flags.
internal spec fn Rounded.is_rounding_of(
  self,
  size: Fraction,
  format: Format,
  sign: Sign,
  rounding: Round,
) -> Bool {
  if not @is_honest(format, sign, rounding) { return false }
  if @did_overflow {
    return format.is_overflowed_by(size, sign, rounding) and @value.is_at_limit()
  }

  @value.magnitude is :finite(significand, exponent)
    and format.rounds_to(size, significand.value(), exponent, sign, rounding)
    and @is_inexact == (size.versus(significand.value(), exponent) != 0)
}

internal spec fn Rounded.is_exact_infinity(self, format: Format, sign: Sign) -> Bool {
  @value.format == format
    and @value.sign == sign
    and @value.magnitude is :infinite
    and not @is_inexact
    and not @did_overflow
}

// A number rounds to a value if it rounds past the one before, and not past the value itself.
internal spec fn Format.rounds_to(
  self,
  size: Fraction,
  significand: Int,
  exponent: Int,
  sign: Sign,
  rounding: Round,
) -> Bool {
  require significand >= 0

  if rules.rounds_past(size, significand, exponent, sign, rounding) { return false }
  if significand == 0 { return true }
  before = @previous(significand, exponent)
  rules.rounds_past(size, before.0, before.1, sign, rounding)
}

// The significand and the exponent of the next value toward zero.
internal spec fn Format.previous(self, significand: Int, exponent: Int) -> (Int, Int) {
  if significand == pow2(@precision - 1) and exponent > @lowest_exponent() {
    (pow2(@precision) - 1, exponent - 1)
  } else {
    (significand - 1, exponent)
  }
}

// A number overflows if it rounds past the largest value.
internal spec fn Format.is_overflowed_by(
  self,
  size: Fraction,
  sign: Sign,
  rounding: Round,
) -> Bool {
  rules.rounds_past(size, pow2(@precision) - 1, @highest_exponent(), sign, rounding)
}

// Whether this is finite, and has this size.
internal spec fn Float.is_exactly(self, size: Fraction) -> Bool {
  @magnitude is :finite(significand, exponent) and size.versus(significand.value(), exponent) == 0
}

// Whether this is finite, and a number of this size rounds to it, to nearest with ties to even.
internal spec fn Float.is_nearest_to(self, size: Fraction) -> Bool {
  @magnitude is :finite(significand, exponent)
    and @format.rounds_to(size, significand.value(), exponent, @sign, :half_even)
}

// Whether this is an infinity or its format's largest value.
internal spec fn Float.is_at_limit(self) -> Bool {
  :finite(significand, exponent) = @magnitude else return true
  significand.value() == pow2(@format.precision) - 1 and exponent == @format.highest_exponent()
}

// Whether significand * 2^exponent is one of the format's values, in its one representation.
internal spec fn Format.has_value(self, significand: Int, exponent: Int) -> Bool {
  0 <= significand < pow2(@precision)
    and @min_exponent <= exponent + @precision - 1 <= @max_exponent
    and (significand >= pow2(@precision - 1) or exponent + @precision - 1 == @min_exponent)
}

// Makes a format from numbers that came from outside, or returns none if they're out of range.
pub fn Format.checked(precision: Int, min_exponent: Int, max_exponent: Int) -> Format? {
  if min_exponent > max_exponent { return none }
  Format {
    precision: try Precision.of(precision),
    min_exponent: try Exponent.of(min_exponent),
    max_exponent: try Exponent.of(max_exponent),
  }
}

// The exponent in the magnitude of zero, the subnormals and the smallest normal values.
pub fn Format.lowest_exponent(self) -> Int { @min_exponent - @precision + 1 }

// The exponent in the magnitude of the largest finite values.
pub fn Format.highest_exponent(self) -> Int { @max_exponent - @precision + 1 }

// A significand has exactly `precision` bits, except that it may have fewer at the lowest exponent.
fn Format.holds(self, magnitude: Magnitude) -> Bool {
  claim result == match magnitude {
    :finite(significand, exponent) => @has_value(significand.value(), exponent)
    :infinite => true
  }

  :finite(significand, exponent) = magnitude else return true
  proof bits.width_compares(significand.value(), significand.bit_width(), @precision)
  proof bits.width_compares(significand.value(), significand.bit_width(), @precision - 1)
  if exponent == @lowest_exponent() { return significand.bit_width() <= @precision }
  @lowest_exponent() < exponent <= @highest_exponent() and significand.bit_width() == @precision
}

pub fn Format.zero(self, sign: Sign) -> Float {
  Float { format: self, sign, magnitude: :finite(Nat(0), @lowest_exponent()) }
}

pub fn Format.infinity(self, sign: Sign) -> Float {
  Float { format: self, sign, magnitude: :infinite }
}

// The finite value that's farthest from zero.
pub fn Format.largest(self, sign: Sign) -> Float {
  claim result.format == self and result.sign == sign
  claim result.magnitude is :finite(_, _) and result.is_at_limit()

  all_ones = Nat(1).shifted(@precision).minus(Nat(1))
  Float { format: self, sign, magnitude: :finite(all_ones, @highest_exponent()) }
}

// Returns the value significand * 2^exponent, or none if the format can't hold it exactly.
pub fn Format.exact(self, sign: Sign, significand: Nat, exponent: Int) -> Float? {
  spec size = fraction.scaled(significand.value(), 2, exponent)

  claim if result is some(value) {
    value.format == self and value.sign == sign and value.is_exactly(size)
  }

  claim every held: Float {
    if held.format == self and held.is_exactly(size) { result is not none }
  }

  // In this mode an overflow is an infinity, which takes no memory, unlike the largest value.
  rounded = @round(sign, significand, exponent, :half_even)
  prove every held: Float {
    if held.format == self and held.is_exactly(size) { not rounded.is_inexact }
  } by {
    held_is_exact(rounded, size, held, sign, :half_even)
  }

  if rounded.is_inexact { none } else { take rounded.value }
}

// Rounds significand * 2^exponent to this format. They can have any size.
pub fn Format.round(
  self,
  sign: Sign,
  significand: Nat,
  exponent: Int,
  rounding: Round = :half_even,
) -> Rounded {
  spec size = fraction.scaled(significand.value(), 2, exponent)

  claim result.is_rounding_of(size, self, sign, rounding)

  if significand.is_zero() { return exactly(@zero(sign)) }

  spec width = significand.bit_width()
  proof top_bit(significand.value(), width, exponent)
  proof if exponent + width - 1 > @max_exponent {
    too_large(self, size, exponent + width - 1, sign, rounding)
  }

  if exponent > @max_exponent { return overflow(self, sign, rounding) }

  // The number is at least 2^top, and less than twice that.
  top = exponent + significand.bit_width() - 1
  if top > @max_exponent { return overflow(self, sign, rounding) }
  if top < @lowest_exponent() - 1 {
    proof fraction.higher_power_is_larger(size, top + 1, @lowest_exponent() - 1)
    return underflow(self, sign, rounding)
  }

  last = max(top, @min_exponent) - @precision + 1
  extra = last - exponent
  dropped = if extra > 0 {
    proof shifting_cuts(significand.value(), exponent, extra)
    Dropped.of_bits(significand.has_bit(extra - 1), significand.has_bits_below(extra - 1))
  } else {
    proof padding_cuts(significand.value(), exponent, -extra)
    Dropped.nothing
  }

  spec kept = bits.shifted(significand.value(), -extra)
  prove @has_value(kept, last) by {
    bits.width_of_shifted(significand.value(), width, -extra)
    bits.width_compares(kept, max(width - extra, 0), @precision)
  }

  finish(self, sign, significand.shifted(-extra), last, dropped, rounding)
}

// Rounds this value to another format.
pub fn Float.round_to(self, format: Format, rounding: Round = :half_even) -> Rounded {
  claim match @magnitude {
    :finite(significand, exponent) => result.is_rounding_of(
      fraction.scaled(significand.value(), 2, exponent),
      format,
      @sign,
      rounding,
    )
    :infinite => result.is_exact_infinity(format, @sign)
  }

  match @magnitude {
    :finite(significand, exponent) => format.round(@sign, significand, exponent, rounding)
    :infinite => exactly(format.infinity(@sign))
  }
}

pub fn exactly(take value: Float) -> Rounded {
  Rounded { value, is_inexact: false, did_overflow: false }
}

// Rounds a number that would be beyond the largest value even if it were rounded to the precision.
pub fn overflow(format: Format, sign: Sign, rounding: Round) -> Rounded {
  claim result.is_honest(format, sign, rounding) and result.did_overflow
  claim result.value.is_at_limit()

  is_infinite = rules.rounds_away(rounding, sign, true, :above_half)
  value = if is_infinite { format.infinity(sign) } else { format.largest(sign) }
  Rounded { value, is_inexact: true, did_overflow: true }
}

// Rounds a number that isn't zero, but is less than half of the smallest subnormal.
pub fn underflow(format: Format, sign: Sign, rounding: Round) -> Rounded {
  claim every size: Fraction {
    if size.top > 0 and size.versus(1, format.lowest_exponent() - 1) < 0 {
      result.is_rounding_of(size, format, sign, rounding)
    }
  } by {
    too_small(size, format.lowest_exponent())
  }

  finish(format, sign, Nat(0), format.lowest_exponent(), :below_half, rounding)
}

// Rounds a number that has been cut off at its last place, which is worth 2^last.
fn finish(
  format: Format,
  sign: Sign,
  take kept: Nat,
  last: Int,
  dropped: Dropped,
  rounding: Round,
) -> Rounded {
  spec steps = (old kept).value()

  proved require format.has_value(steps, last)

  claim result.is_honest(format, sign, rounding)
  claim result.is_finished(
    format,
    steps,
    last,
    rules.rounds_away(rounding, sign, steps % 2 == 1, dropped),
  )
  claim result.is_inexact == (dropped != :nothing)
  claim if result.did_overflow { result.value.is_at_limit() }
  claim every size: Fraction {
    if is_cut(size, steps, last, dropped) { result.is_rounding_of(size, format, sign, rounding) }
  } by {
    finishing_rounds(result, format, sign, rounding, size, steps, last, dropped)
  }

  var significand = kept, exponent = last
  if rules.rounds_away(rounding, sign, significand.is_odd(), dropped) {
    significand = significand.plus(Nat(1))
    proof bits.width_compares(significand.value(), significand.bit_width(), format.precision)
    if significand.bit_width() > format.precision {
      if exponent == format.highest_exponent() { return overflow(format, sign, rounding) }
      significand = significand.shifted(-1)
      exponent += 1
    }
  }

  value = Float { format, sign, magnitude: :finite(significand, exponent) }
  Rounded { value, is_inexact: dropped != :nothing, did_overflow: false }
}
