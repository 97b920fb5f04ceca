// Converts between values and this machine's F64, which is IEEE 754's binary64.
import ./arithmetic/nat { Nat }
import ./float { Float, Format }
import ./rounding { Sign }

pub const binary64: Format = Format { precision: 53, min_exponent: -1022, max_exponent: 1023 }

const leading_bit: u64 = 1 << 52

pub fn from_f64(number: F64) -> Float? {
  if number.is_nan() { return none }

  bits = number.bits()
  sign: Sign = if bits >> 63 == 1 { :minus } else { :plus }
  if not number.is_finite() { return binary64.infinity(sign) }

  // A subnormal has no leading bit, and shares the exponent of the smallest normal values.
  biased = Int((bits >> 52) & 0x7ff)
  significand = (bits % leading_bit) + if biased > 0 { leading_bit } else { 0 }
  binary64.exact(sign, Nat(significand), binary64.lowest_exponent() + max(biased - 1, 0))
}

pub fn to_f64(value: Float) -> F64? {
  rounded = value.round_to(binary64)
  if rounded.is_inexact { return none }

  size = match rounded.value.magnitude {
    :infinite => F64.infinity()
    :finite(significand, exponent) => {
      // A normal value's leading bit adds the 1 that its biased exponent still lacks.
      word = significand.to_u64() else panic("a binary64 significand has at most 53 bits")
      F64.from_bits((u64(exponent - binary64.lowest_exponent()) << 52) + word)
    }
  }

  if value.sign == :minus { -size } else { size }
}
