// A slow and plain version of the package, written from the spec's words. It works on exact
// fractions of the language's own big integers, and calls none of the package's arithmetic.
import big { Nat }
import radix_float { Float, Format, Numeral, Rounded, Sign }

pub data Fraction { top: Nat, bottom: Nat }

pub fn nat(n: Int) -> Nat { Nat.from_u64(u64(n)) }

pub fn whole(take n: Nat) -> Fraction { Fraction { top: n, bottom: nat(1) } }

pub fn Fraction.times_power(self, base: Int, exponent: Int) -> Fraction {
  power = nat(base).pow(exponent.abs())
  if exponent >= 0 {
    Fraction { top: @top.mul(power), bottom: @bottom }
  } else {
    Fraction { top: @top, bottom: @bottom.mul(power) }
  }
}

pub fn Fraction.compare(self, other: Fraction) -> Int {
  @top.mul(other.bottom).compare(other.top.mul(@bottom))
}

pub fn Fraction.floor(self) -> Nat {
  (@top.div_rem(@bottom) else panic("a fraction's bottom isn't zero")).quotient
}

pub data Outcome { sign: Sign, finite: (Nat, Int)?, is_inexact: Bool, did_overflow: Bool }

pub fn finite_part(value: Float) -> (Nat, Int)? {
  :finite(significand, exponent) = value.magnitude else return none
  (Nat { limbs: copy significand.limbs() }, exponent)
}

pub fn outcome(rounded: Rounded) -> Outcome {
  Outcome {
    sign: rounded.value.sign,
    finite: finite_part(rounded.value),
    is_inexact: rounded.is_inexact,
    did_overflow: rounded.did_overflow,
  }
}

// Rounds as IEEE 754 says: first as if exponents had no upper limit, and then tests for overflow.
pub fn round(format: Format, sign: Sign, exact: Fraction, rounding: Round) -> Outcome {
  limit = nat(2).pow(format.precision)
  var exponent = format.min_exponent - format.precision + 1
  if not exact.top.is_zero() {
    exponent = max(exponent, exact.top.bit_length() - exact.bottom.bit_length() - format.precision)
  }

  while exact.times_power(2, -exponent).compare(whole(limit)) >= 0 { exponent += 1 }

  steps = exact.times_power(2, -exponent)
  top = big.Integer.from_sign_and_magnitude(sign == :minus, steps.top)
  signed = top.div_rounded(steps.bottom.to_integer(), rounding) else panic("the bottom isn't zero")
  is_inexact = steps.compare(whole(signed.magnitude)) != 0
  finite = if signed.magnitude == limit {
    (limit.shr(1), exponent + 1)
  } else {
    (signed.magnitude, exponent)
  }

  highest = format.max_exponent - format.precision + 1
  if finite.1 <= highest {
    return Outcome { sign, finite, is_inexact, did_overflow: false }
  }

  stays_finite = (rounding, sign) is (:down, _) | (:floor, :plus) | (:ceiling, :minus)
  largest = (limit.checked_sub(nat(1)) else panic("the limit is positive"), highest)
  Outcome {
    sign,
    finite: if stays_finite { largest } else { none },
    is_inexact: true,
    did_overflow: true,
  }
}

pub fn magnitude_of(numeral: Numeral) -> Fraction {
  var number = nat(0)
  for digit in numeral.digits { number = number.mul(nat(numeral.radix)).add(nat(digit)) }
  whole(number).times_power(numeral.radix, numeral.exponent)
}

pub fn read(numeral: Numeral, format: Format, rounding: Round) -> Outcome {
  round(format, numeral.sign, magnitude_of(numeral), rounding)
}

// The digits of a whole number, most significant first. Zero has none.
pub fn digits_of(number: Nat, radix: Int) -> List<Int> {
  var digits = List<Int>(), rest = number
  while not rest.is_zero() {
    division = rest.div_rem(nat(radix)) else panic("a radix isn't zero")
    digits.push(Int(division.remainder.to_u64() else panic("a digit is less than its radix")))
    rest = division.quotient
  }

  digits.reversed()
}

pub fn Fraction.distance(self, other: Fraction) -> Fraction {
  (a, b) = (@top.mul(other.bottom).to_integer(), other.top.mul(@bottom).to_integer())
  Fraction { top: a.sub(b).magnitude, bottom: @bottom.mul(other.bottom) }
}

// Returns the numbers of at most `count` significant digits that are next to a value on each side,
// if they read back as it. Reading keeps numbers in order, so if they don't, none farther off does.
// Each number's digits are multiplied by 2^twos.
pub fn neighbors_that_read_back(
  value: Float,
  radix: Int,
  count: Int,
  twos: Int = 0,
) -> List<Fraction> {
  (significand, exponent) = finite_part(value) else panic("the value is finite")
  exact = whole(significand).times_power(2, exponent - twos)

  // Find the place of the value's first digit.
  bits = significand.bit_length() + exponent
  var place = (F64(bits) / F64(radix).log2()).floor().to_int() else panic("the place is finite")
  while exact.compare(whole(nat(1)).times_power(radix, place + 1)) >= 0 { place += 1 }
  while exact.compare(whole(nat(1)).times_power(radix, place)) < 0 { place -= 1 }

  last_place = place - count + 1
  below = exact.times_power(radix, -last_place).floor()
  [below, below.add(nat(1))]
    .map(digits => whole(digits).times_power(radix, last_place).times_power(2, twos))
    .filter(near => round(value.format, value.sign, near, :half_even).finite == finite_part(value))
}
