// Multiplies a number by a power of a radix and a power of two. Reading and printing both come down
// to this. The exact power can be far longer than the product, so only its leading bits are worked
// out, with a bound on the error.
//
// A `Scale` gives the product's exact whole part, and whether there's any more. If the error leaves
// that in doubt, it tries twice as many bits. That ends, at the latest, when the power is exact.
//
// `rough_product` tries once and settles no doubt, so its answer can be a little off. It's only for
// judging a text's length, and no digit that's read or printed comes from it.
part proofs/scale

import ./arithmetic/approximation
import ./arithmetic/approximation { Estimate }
import ./arithmetic/bits
import ./arithmetic/fraction
import ./arithmetic/fraction { Fraction, scaled }
import ./arithmetic/nat { Nat }
import ./base { Base }
import ./word_power { WordPower }

// A power's error takes up to 60 bits, and with the other 68, doubt is rare unless it's contrived.
const spare_bits = 128

// A number that has been rounded down to a whole one.
pub data Floor { whole: Nat, is_exact: Bool }

// Whether this is number * 2^shift, rounded down.
pub spec fn Floor.is_of(self, number: Fraction, shift: Int) -> Bool {
  number.has_floor(-shift, @whole.value(), @is_exact)
}

// The factor radix^count * 2^shift, with the radix's own twos moved into the shift. `word_power` is
// tried first, and `power` isn't worked out unless that falls short.
pub type Scale {
  odd_part: u64,
  count: Int,
  shift: Int,
  width: Int,
  word_power: WordPower?,
  power: Power? = none,
}
  claim @odd_part % 2 == 1
  claim if @word_power is some(power) {
    @count.abs() < 1 << 58 and power.stands_for(@odd_part, @count)
  }
  claim if @power is some(power) { power.stands_for(@odd_part, @count.abs()) }

// Whether this multiplies by radix^count * 2^shift.
pub spec fn Scale.is_for(self, base: Base, count: Int, shift: Int) -> Bool {
  @odd_part == base.odd_part and @count == count and @shift == shift + base.twos * count
}

// Whether `floor` is the product of a number and this factor.
pub spec fn Scale.gives(self, number: Nat, floor: Floor) -> Bool {
  floor.is_of(scaled(number.value(), @odd_part, @count), @shift)
}

pub spec fn Scale.has_same_factor(self, other: Scale) -> Bool {
  @odd_part == other.odd_part and @count == other.count and @shift == other.shift
}

// The leading bits of a power. If `error` is 0, the power is exactly `leading`. Otherwise it's
// strictly between `leading` and `leading + error`, times 2^dropped.
type Power { leading: Nat, dropped: Int, error: u64 }

spec fn Power.stands_for(self, odd: Int, count: Int) -> Bool {
  (low, unit, exact) = (@leading.value(), pow2(@dropped), odd.power(count))
  odd >= 1
    and count >= 0
    and @dropped >= 0
    and if @error == 0 {
      @dropped == 0 and low == exact
    } else {
      low * unit < exact < (low + @error) * unit
    }
}

// `width` is about how many bits the products will have. It only affects the speed.
pub inline fn Scale.new(base: Base, count: Int, shift: Int, width: Int) -> Scale {
  claim result.is_for(base, count, shift)

  Scale {
    odd_part: base.odd_part,
    count,
    shift: shift + base.twos * count,
    width,
    word_power: if width <= 64 { WordPower(base.odd_part, count) } else { none },
  }
}

pub inline fn Scale.apply(edit self, number: Nat) -> Floor {
  require not number.is_zero()

  claim @has_same_factor(old self) and @gives(number, result)

  if @word_power is some(power) and number.to_u64() is some(word) {
    if power.multiply(word, @shift) is some((whole, is_exact)) {
      return Floor { whole: Nat(whole), is_exact }
    }
  }

  @apply_long(number)
}

fn Scale.apply_long(edit self, number: Nat) -> Floor {
  proved require number.value() > 0

  claim @has_same_factor(old self) and @gives(number, result)

  var power = @power.take() else Power(@odd_part, @count.abs(), @width + spare_bits)
  loop {
    attempt = if @count >= 0 {
      power.multiply(number, @shift)
    } else {
      power.divide(number, @shift)
    }

    if take attempt is some(floor) {
      @power = power
      return floor
    }

    power = Power(@odd_part, @count.abs(), 2 * power.leading.bit_width())
  }
}

// Returns a whole number that's within 0.51 of number * radix^count * 2^shift, which has to be less
// than 2^width. Its cost follows from `width`, however long the number or the exact power is.
pub fn rough_product(number: Nat, base: Base, count: Int, shift: Int, width: Int) -> Nat {
  power = Power(base.odd_part, count.abs(), width + spare_bits)
  excess = max(number.bit_width() - width - spare_bits, 0)
  leading = number.shifted(-excess)
  total_shift = shift + base.twos * count + excess + 1
  doubled = if count >= 0 {
    leading.times(power.leading).shifted(total_shift + power.dropped)
  } else {
    leading.shifted(total_shift - power.dropped).divided_by(power.leading).0
  }

  doubled.plus(Nat(1)).shifted(-1)
}

// Works out odd^count by repeated squaring, keeping `width` bits after each step.
//
// Each step loses less than one part in 2^(width - 1), and doubles the share lost so far. So fewer
// than `count` such parts are lost in all, and even compounded they're less than 4 * count units of
// the last place. The first bit to go is the last of an odd number, so a cut always loses
// something.
fn Power.new(odd: u64, count: Int, width: Int) -> Power {
  require odd % 2 == 1, 0 <= count < 1 << 58, width >= 64

  claim result.stands_for(odd, count)

  var leading = Nat(1), dropped = 0
  spec parts = pow2(width - 1)
  spec var estimate = Estimate { base: odd, count: 0, leading: 1, exponent: 0, cuts: 0 }
  proof {
    pow2_grows(63, width - 1)
    bits.width_of_word(u64(count))
    approximation.exact_is_sound(odd, 0, 0, parts)
  }

  for position in reverse 0..count.bit_width() {
    invariant estimate.base == odd and estimate.count == count / pow2(position)
    invariant estimate.leading == leading.value() and estimate.exponent == dropped

    spec has_bit = ((count >> position) & 1) == 1
    proof bits.next_bit(count, position)
    proof raising_stays_on_track(estimate, has_bit, parts)
    spec estimate = raised(estimate, has_bit)
    leading = leading.times(leading)
    dropped *= 2
    if ((count >> position) & 1) == 1 { leading = leading.times_word(odd) }

    excess = leading.bit_width() - width
    proof bits.width_compares(leading.value(), width + excess, width)
    if excess > 0 {
      proof bits.width_of_shifted(leading.value(), width + excess, -excess)
      proof cutting_stays_on_track(estimate, excess, parts)
      spec estimate = estimate.cut(excess)
      leading = leading.shifted(-excess)
      dropped += excess
    }
  }

  proof estimate_brackets_power(estimate, parts, if dropped == 0 { 0 } else { 4 * count })
  Power { leading, dropped, error: if dropped == 0 { 0 } else { 4 * u64(count) } }
}

// Returns number * power * 2^shift, or none if the power's error leaves that in doubt.
fn Power.multiply(self, number: Nat, shift: Int) -> Floor? {
  claim every odd: u64, count: Int {
    if @stands_for(odd, count) and number.value() > 0 and result is some(floor) {
      floor.is_of(scaled(number.value(), odd, count), shift)
    }
  } by {
    product_is_bracketed(self, odd, count, number.value())
    approximation.floor_of_bracket(
      scaled(number.value(), odd, count),
      number.value() * @leading.value(),
      number.value() * @error,
      @dropped,
      shift,
    )
  }

  total_shift = shift + @dropped
  low = number.times(@leading)
  whole = low.shifted(total_shift)
  if @error == 0 {
    return Floor { whole, is_exact: not low.has_bits_below(-total_shift) }
  }

  high = low.plus(number.times_word(@error))
  if high.shifted(total_shift) == whole { Floor { whole, is_exact: false } } else { none }
}

// Returns number / power * 2^shift, or none if the power's error leaves that in doubt.
fn Power.divide(self, number: Nat, shift: Int) -> Floor? {
  claim if result is some(floor) { @settles_quotient(number.value(), shift, floor) }
  claim every odd: u64, count: Int {
    if @stands_for(odd, count.abs())
        and count < 0
        and number.value() > 0
        and result is some(floor) {
      floor.is_of(scaled(number.value(), odd, count), shift)
    }
  } by {
    if result is some(floor) {
      quotient_has_floor(self, odd, -count, number.value(), shift, floor)
    }
  }

  total_shift = shift - @dropped
  (whole, rest) = number.shifted(total_shift).divided_by(@leading)
  if @error == 0 {
    return Floor { whole, is_exact: rest.is_zero() and not number.has_bits_below(-total_shift) }
  }

  // Dividing by `leading + error` gives the same quotient if the remainder can pay for it.
  if rest.is_less(whole.times_word(@error)) { none } else { Floor { whole, is_exact: false } }
}
