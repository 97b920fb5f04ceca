// Binary floating-point formats, their values, and how an exact number is rounded to one.
import ./arithmetic/nat { Nat }
import ./rounding as rules
import ./rounding { Dropped, Sign }

// Precisions and exponents stay within this, so that sums of them fit in an Int with room to spare.
pub const format_limit = 1 << 50

pub type Precision = Int where 1 <= it <= format_limit
pub type Exponent = Int where -format_limit <= it <= format_limit

// A format in the terms of IEEE 754. The precision counts the leading bit, and the normal values
// are 1.xxx * 2^e for each e from min_exponent to max_exponent. Below them are the subnormals.
pub data Format { precision: Precision, min_exponent: Exponent, max_exponent: Exponent }
  where min_exponent <= max_exponent

// A finite magnitude holds a significand and an exponent, and is significand * 2^exponent.
pub type Magnitude = finite(Nat, Int) | infinite

// A value of a format. Each has one representation, so `==` tests whether two are identical.
pub type Float {
  pub readonly format: Format,
  pub readonly sign: Sign,
  pub readonly magnitude: Magnitude,
} where format.holds(magnitude)

pub Float is Equal

// A value, and what was lost in rounding to it. An overflow is always inexact too.
pub data Rounded { value: Float, is_inexact: Bool, did_overflow: Bool }

// What holds of every finite number that's rounded, whatever the arithmetic came to.
pub spec fn Rounded.is_honest(self, format: Format, sign: Sign, rounding: Round) -> Bool {
  is_toward_zero = (rounding, sign) is (:down, _) | (:floor, :plus) | (:ceiling, :minus)
  @value.format == format
    and @value.sign == sign
    and (@value.magnitude is :infinite) == (@did_overflow and not is_toward_zero)
    and (@is_inexact or not @did_overflow)
}

// Makes a format from numbers that came from outside, or returns none if they're out of range.
pub fn Format.checked(precision: Int, min_exponent: Int, max_exponent: Int) -> Format? {
  if min_exponent > max_exponent { return none }
  Format {
    precision: try Precision.of(precision),
    min_exponent: try Exponent.of(min_exponent),
    max_exponent: try Exponent.of(max_exponent),
  }
}

// The exponent in the magnitude of zero, the subnormals and the smallest normal values.
pub fn Format.lowest_exponent(self) -> Int { @min_exponent - @precision + 1 }

// The exponent in the magnitude of the largest finite values.
pub fn Format.highest_exponent(self) -> Int { @max_exponent - @precision + 1 }

// A significand has exactly `precision` bits, except that it may have fewer at the lowest exponent.
fn Format.holds(self, magnitude: Magnitude) -> Bool {
  :finite(significand, exponent) = magnitude else return true
  if exponent == @lowest_exponent() { return significand.bit_width() <= @precision }
  @lowest_exponent() < exponent <= @highest_exponent() and significand.bit_width() == @precision
}

pub fn Format.zero(self, sign: Sign) -> Float {
  Float { format: self, sign, magnitude: :finite(Nat(0), @lowest_exponent()) }
}

pub fn Format.infinity(self, sign: Sign) -> Float {
  Float { format: self, sign, magnitude: :infinite }
}

// The finite value that's farthest from zero.
pub fn Format.largest(self, sign: Sign) -> Float {
  all_ones = Nat(1).shifted(@precision).minus(Nat(1))
  Float { format: self, sign, magnitude: :finite(all_ones, @highest_exponent()) }
}

// Returns the value significand * 2^exponent, or none if the format can't hold it exactly.
pub fn Format.exact(self, sign: Sign, significand: Nat, exponent: Int) -> Float? {
  rounded = @round(sign, significand, exponent, :down)
  if rounded.is_inexact { none } else { take rounded.value }
}

// Rounds significand * 2^exponent to this format. They can have any size.
pub fn Format.round(
  self,
  sign: Sign,
  significand: Nat,
  exponent: Int,
  rounding: Round = :half_even,
) -> Rounded {
  claim result.is_honest(self, sign, rounding)

  if significand.is_zero() { return exactly(@zero(sign)) }
  if exponent > @max_exponent { return overflow(self, sign, rounding) }

  // The number is at least 2^top, and less than twice that.
  top = exponent + significand.bit_width() - 1
  if top > @max_exponent { return overflow(self, sign, rounding) }
  if top < @lowest_exponent() - 1 { return underflow(self, sign, rounding) }

  last = max(top, @min_exponent) - @precision + 1
  extra = last - exponent
  dropped = if extra > 0 {
    Dropped.of_bits(significand.has_bit(extra - 1), significand.has_bits_below(extra - 1))
  } else {
    Dropped.nothing
  }

  finish(self, sign, significand.shifted(-extra), last, dropped, rounding)
}

// Rounds this value to another format.
pub fn Float.round_to(self, format: Format, rounding: Round = :half_even) -> Rounded {
  match @magnitude {
    :finite(significand, exponent) => format.round(@sign, significand, exponent, rounding)
    :infinite => exactly(format.infinity(@sign))
  }
}

pub fn exactly(take value: Float) -> Rounded {
  Rounded { value, is_inexact: false, did_overflow: false }
}

// Rounds a number that would be beyond the largest value even if it were rounded to the precision.
pub fn overflow(format: Format, sign: Sign, rounding: Round) -> Rounded {
  is_infinite = rules.rounds_away(rounding, sign, true, :above_half)
  value = if is_infinite { format.infinity(sign) } else { format.largest(sign) }
  Rounded { value, is_inexact: true, did_overflow: true }
}

// Rounds a number that isn't zero, but is less than half of the smallest subnormal.
pub fn underflow(format: Format, sign: Sign, rounding: Round) -> Rounded {
  finish(format, sign, Nat(0), format.lowest_exponent(), :below_half, rounding)
}

// Rounds a number that has been cut off at its last place, which is worth 2^last.
fn finish(
  format: Format,
  sign: Sign,
  take kept: Nat,
  last: Int,
  dropped: Dropped,
  rounding: Round,
) -> Rounded {
  var significand = kept, exponent = last
  if rules.rounds_away(rounding, sign, significand.is_odd(), dropped) {
    significand = significand.plus(Nat(1))
    if significand.bit_width() > format.precision {
      if exponent == format.highest_exponent() { return overflow(format, sign, rounding) }
      significand = significand.shifted(-1)
      exponent += 1
    }
  }

  value = Float { format, sign, magnitude: :finite(significand, exponent) }
  Rounded { value, is_inexact: dropped != :nothing, did_overflow: false }
}
