// Exact fractions, in which the claims say what a number is. Only proofs use them.

pub spec data Fraction { top: Int, bottom: Int } where top >= 0 and bottom > 0

pub spec fn whole(number: Int) -> Fraction {
  require number >= 0

  Fraction { top: number, bottom: 1 }
}

// Multiplies by base^count, for a count of either sign. A negative `power` is 1.
pub spec fn Fraction.times_power(self, base: Int, count: Int) -> Fraction {
  opaque

  require base >= 1

  Fraction { top: @top * base.power(count), bottom: @bottom * base.power(-count) }
}

// Returns -1, 0 or 1, as this is less than the other, equal to it or greater.
pub spec fn Fraction.compare(self, other: Fraction) -> Int {
  opaque

  claim -1 <= result <= 1

  difference = @top * other.bottom - other.top * @bottom
  if difference < 0 { -1 } else if difference > 0 { 1 } else { 0 }
}

// The number significand * base^exponent.
pub spec fn scaled(significand: Int, base: Int, exponent: Int) -> Fraction {
  require significand >= 0, base >= 1

  whole(significand).times_power(base, exponent)
}

// Compares this with significand * 2^exponent.
pub spec fn Fraction.versus(self, significand: Int, exponent: Int) -> Int {
  require significand >= 0

  @compare(scaled(significand, 2, exponent))
}

// Whether `steps` is how many times 2^exponent goes into this, and `is_exact` says if that's all.
pub spec fn Fraction.has_floor(self, exponent: Int, steps: Int, is_exact: Bool) -> Bool {
  steps >= 0 and @versus(steps, exponent) == Int(not is_exact) and @versus(steps + 1, exponent) < 0
}

pub proof fn power_of_two(count: Int) {
  claim Int(2).power(count) == pow2(count)

  if count > 0 { power_of_two(count - 1) }
}

pub proof fn compare_chains(x: Fraction, y: Fraction, z: Fraction) {
  claim if x.compare(y) <= 0 and y.compare(z) <= 0 {
    x.compare(z) == min(x.compare(y), y.compare(z))
  }

  claim if x.compare(y) >= 0 and y.compare(z) >= 0 {
    x.compare(z) == max(x.compare(y), y.compare(z))
  }
}

pub proof fn keeps_sign(number: Int, factor: Int) {
  require factor > 0

  claim (number * factor > 0) == (number > 0) and (number * factor < 0) == (number < 0)
}

pub proof fn powers_keep_order(x: Fraction, y: Fraction, base: Int, count: Int) {
  require base >= 1

  claim x.times_power(base, count).compare(y.times_power(base, count)) == x.compare(y)
}

// base^m * base^n is base^(m + n), whatever their signs.
pub proof fn signed_powers_add(base: Int, m: Int, n: Int) {
  require base >= 1

  claim base.power(m) * base.power(n) * base.power(-m - n)
    == base.power(-m) * base.power(-n) * base.power(m + n)

  power_of_three(base, m, n, -m - n)
  power_of_three(base, -m, -n, m + n)
}

proof fn power_of_three(base: Int, a: Int, b: Int, c: Int) {
  claim base.power(a) * base.power(b) * base.power(c)
    == base.power(max(a, 0) + max(b, 0) + max(c, 0))

  power_of_sum(base, max(a, 0), max(b, 0))
  power_of_sum(base, max(a, 0) + max(b, 0), max(c, 0))
}

// A number can be counted in a smaller unit.
pub proof fn smaller_unit(x: Fraction, m: Int, base: Int, exponent: Int, places: Int) {
  require m >= 0, base >= 1, places >= 0

  claim x.compare(scaled(m * base.power(places), base, exponent - places))
    == x.compare(scaled(m, base, exponent))

  (fine, coarse) =
    (scaled(m * base.power(places), base, exponent - places), scaled(m, base, exponent))
  signed_powers_add(base, places, exponent - places)
  prove fine.top * coarse.bottom == coarse.top * fine.bottom
}

pub proof fn finer_bits(x: Fraction, m: Int, exponent: Int, places: Int) {
  require m >= 0, places >= 0

  claim x.versus(m * pow2(places), exponent - places) == x.versus(m, exponent)

  power_of_two(places)
  smaller_unit(x, m, 2, exponent, places)
}

pub proof fn halves(x: Fraction, m: Int, exponent: Int) {
  require m >= 0

  claim x.versus(2 * m, exponent - 1) == x.versus(m, exponent)
}

pub proof fn versus_falls(x: Fraction, m: Int, n: Int, exponent: Int) {
  require 0 <= m <= n

  claim m == n or x.versus(m, exponent) > 0 or x.versus(n, exponent) < 0
}

pub proof fn higher_power_is_larger(x: Fraction, low: Int, high: Int) {
  require low <= high

  claim low == high or x.versus(1, low) > 0 or x.versus(1, high) < 0

  finer_bits(x, 1, high, high - low)
}

// Numbers with the same unit compare as their significands do.
pub proof fn compare_same_unit(m: Int, n: Int, base: Int, exponent: Int) {
  require m >= 0, n >= 0, base >= 1

  claim scaled(m, base, exponent).compare(scaled(n, base, exponent))
    == if m < n { -1 } else { Int(m > n) }
}

// If two numbers are equal, then both significands are zero or neither is.
pub proof fn zeros_match(m: Int, m_exponent: Int, n: Int, n_exponent: Int, base: Int) {
  require m >= 0, n >= 0, base >= 1

  claim if scaled(m, base, m_exponent).compare(scaled(n, base, n_exponent)) == 0 {
    (m == 0) == (n == 0)
  }
}

pub proof fn signed_shifts_add(m: Int, n: Int) {
  claim pow2(m) * pow2(n) * pow2(-m - n) == pow2(-m) * pow2(-n) * pow2(m + n)

  signed_powers_add(2, m, n)
  prove every count in [m, n, m + n] {
    Int(2).power(count) == pow2(count) and Int(2).power(-count) == pow2(-count)
  } by {
    power_of_two(count)
  }
}

pub proof fn powers_add(x: Fraction, base: Int, m: Int, n: Int) {
  require base >= 1

  spec (twice, once) = (x.times_power(base, m).times_power(base, n), x.times_power(base, m + n))

  claim twice.compare(once) == 0

  signed_powers_add(base, m, n)
}

// A power of two can move to the other side of a comparison.
pub proof fn versus_doubled(x: Fraction, twos: Int, m: Int, exponent: Int) {
  require m >= 0

  claim x.times_power(2, twos).versus(m, exponent) == x.versus(m, exponent - twos)

  y = scaled(m, 2, exponent - twos)
  powers_keep_order(x, y, 2, twos)
  powers_add(whole(m), 2, exponent - twos, twos)
  compare_chains(x.times_power(2, twos), y.times_power(2, twos), scaled(m, 2, exponent))
}
