// Rounds a value to a place in a radix. The digit in place p is worth radix^p, and each function
// takes its value as significand * 2^exponent.
part proofs/places

import ./arithmetic/approximation
import ./arithmetic/fraction
import ./arithmetic/fraction { Fraction, scaled }
import ./arithmetic/nat { Nat }
import ./arithmetic/positional
import ./arithmetic/positional { are_digits, number_of }
import ./base { Base }
import ./digits { digits_of }
import ./float
import ./numeral { Numeral }
import ./rounding as rules
import ./rounding { Dropped, Sign }
import ./scale as scales
import ./scale { Floor, Scale }
import ./writer

// `rough_first_place` can lose one place by going by the value's top bit alone, and one more to the
// error in the radix's logarithm.
pub const rough_shortfall = 2

// The digits to print, and whether their number differs from the value.
pub data Chosen { numeral: Numeral, is_inexact: Bool }

// Whether these are digits for a value of this sign and size, and `is_inexact` is right for it.
pub spec fn Chosen.stands_for(self, sign: Sign, size: Fraction, radix: Int) -> Bool {
  @numeral.sign == sign
    and @numeral.radix == radix
    and @numeral.digits.size >= 1
    and @is_inexact == (size.compare(@numeral.size()) != 0)
}

// Whether a number has no digits but zeros below a place.
pub spec fn ends_by(size: Fraction, radix: Int, place: Int) -> Bool {
  require radix >= 2

  units = size.times_power(radix, -place)
  units.top % units.bottom == 0
}

// Returns all the significant digits. They have to end.
pub fn exact(sign: Sign, significand: Nat, exponent: Int, base: Base) -> Chosen {
  spec size = scaled(significand.value(), 2, exponent)

  claim result.stands_for(sign, size, base.radix) and not result.is_inexact

  end = end_place(significand, exponent, base) else panic("the digits end")
  var chosen = round_to_place(sign, significand, exponent, base, end, :down)
  while chosen.numeral.digits.size > 1 and chosen.numeral.digits.last() == 0 {
    proof last_zero_adds_nothing(size, chosen.numeral.digits, base.radix, chosen.numeral.exponent)
    chosen.drop_zero()
  }

  chosen
}

// Returns exactly `count` digits.
pub fn round_to_count(
  sign: Sign,
  significand: Nat,
  exponent: Int,
  base: Base,
  count: Int,
  rounding: Round,
) -> Chosen {
  proved require count >= 1

  spec size = scaled(significand.value(), 2, exponent)
  spec radix = base.radix

  claim result.stands_for(sign, size, radix) and result.numeral.digits.size == count
  claim every rounded: Fraction {
    if rounded.compare(result.numeral.size()) == 0 {
      rules.rounds_to_digits(size, rounded, radix, count, sign, rounding)
    }
  }

  place = first_place(significand, exponent, base) - count + 1
  var chosen = round_to_place(sign, significand, exponent, base, place, rounding)
  spec (digits, steps) = (chosen.numeral.digits, number_of(chosen.numeral.digits, radix))
  proof if significand.value() > 0 {
    only_a_carry_adds_a_digit(size, digits, radix, place, count, sign, rounding)
  }

  // A carry into a new place leaves a zero too many at the end.
  if chosen.numeral.digits.size > count {
    proof last_zero_adds_nothing(size, digits, radix, place)
    chosen.drop_zero()
  }

  prove every rounded: Fraction {
    if rounded.compare(chosen.numeral.size()) == 0 {
      rules.rounds_to_digits(size, rounded, radix, count, sign, rounding)
    }
  } by {
    if digits.size > count { last_zero_adds_nothing(rounded, digits, radix, place) }
    place_gives_digits(size, rounded, rules.Multiple { steps, place }, radix, count, sign, rounding)
  }

  chosen
}

fn Chosen.drop_zero(edit self) {
  _ = @numeral.digits.pop()
  @numeral.exponent += 1
}

// Returns the digits from the first that isn't zero down to `place`.
pub fn round_to_place(
  sign: Sign,
  significand: Nat,
  exponent: Int,
  base: Base,
  place: Int,
  rounding: Round,
) -> Chosen {
  spec size = scaled(significand.value(), 2, exponent)
  spec radix = base.radix

  claim result.stands_for(sign, size, radix) and result.numeral.exponent == place
  claim rules.rounds_to_place(
    size,
    number_of(result.numeral.digits, radix),
    radix,
    place,
    sign,
    rounding,
  )
  claim if ends_by(size, radix, place) { not result.is_inexact }
  claim result.numeral.digits[0] != 0 or number_of(result.numeral.digits, radix) == 0
  claim if significand.value() == 0 { result.numeral.digits.size == 1 + max(-place, 0) }

  // The zeros after the value's last digit take no arithmetic.
  last = max(place, end_place(significand, exponent, base) else place)
  doubled = cut(significand, exponent + 1, base, last)
  kept = doubled.whole.shifted(-1)
  dropped = Dropped.of_bits(doubled.whole.is_odd(), not doubled.is_exact)
  is_raised = rules.rounds_away(rounding, sign, kept.is_odd(), dropped)
  var digits = digits_of(kept.plus(Nat(u64(Int(is_raised)))), base)
  proof positional.digits_are_bounded(digits, radix)

  if digits.is_empty() { digits.push(0) }
  spec (unpadded, steps) = (digits, kept.value() + Int(is_raised))
  prove number_of(unpadded, radix) == steps
  digits.grow_by(last - place, 0)
  proof {
    cut_is_floor(significand.value(), exponent, radix, last, 1, doubled)
    halves_decide(
      size.times_power(radix, -last),
      doubled.whole.value(),
      doubled.is_exact,
      sign,
      rounding,
    )
    counted_in_units(size, steps, radix, last)
    writer.zeros_behind(unpadded, digits, radix)
    if last > place {
      zeros_change_nothing(size, steps, radix, last, last - place, sign, rounding)
    }
  }

  numeral = Numeral { sign, radix: base.radix, digits, exponent: place }
  Chosen { numeral, is_inexact: dropped != :nothing }
}

// Returns a place below which all the digits are zeros, or none if they never end. It's the place
// of the last digit that isn't zero, unless it's 0.
pub fn end_place(significand: Nat, exponent: Int, base: Base) -> Int? {
  claim if significand.value() == 0 { result == 0 }
  claim if result is some(end) {
    ends_by(scaled(significand.value(), 2, exponent), base.radix, end)
  }

  if significand.is_zero() { return 0 }

  lowest_bit = exponent + significand.trailing_zeros()
  proof {
    zeros = lowest_bit - exponent
    if lowest_bit >= 0 {
      twos_end_digits(significand.value(), exponent, zeros, base, 0)
    }

    if base.twos > 0 and (lowest_bit < 0 or base.odd_part == 1) {
      twos_end_digits(significand.value(), exponent, zeros, base, lowest_bit.floor_div(base.twos))
    }
  }

  if lowest_bit >= 0 and base.odd_part > 1 { return 0 }
  if base.twos == 0 { none } else { lowest_bit.floor_div(base.twos) }
}

// Returns the place of the first digit, or one up to `rough_shortfall` below it, with no big
// arithmetic.
pub fn rough_first_place(significand: Nat, exponent: Int, base: Base) -> Int {
  if significand.is_zero() { 0 } else { base.digits_in(exponent + significand.bit_width() - 1) }
}

// Returns the place of the first digit, which is 0 for zero.
fn first_place(significand: Nat, exponent: Int, base: Base) -> Int {
  spec size = scaled(significand.value(), 2, exponent)

  claim if significand.value() == 0 {
    result == 0
  } else {
    size.top > 0 and rules.begins_at(size, base.radix, result)
  }

  if significand.is_zero() { return 0 }

  rough = rough_first_place(significand, exponent, base)
  leading = cut(significand, exponent, base, rough)
  digits = digits_of(leading.whole, base)
  proof {
    top = exponent + significand.bit_width() - 1
    float.top_bit(significand.value(), significand.bit_width(), exponent)
    fraction.compare_chains(scaled(1, base.radix, rough), scaled(1, 2, top), size)
    cut_is_floor(significand.value(), exponent, base.radix, rough, 0, leading)
    digits_reach_first_place(size, digits, base.radix, rough, leading.is_exact)
  }

  rough + digits.size - 1
}

// Returns the whole number that the digits make, down to `place`.
pub fn cut(significand: Nat, exponent: Int, base: Base, place: Int) -> Floor {
  claim result.is_of(scaled(significand.value(), base.radix, -place), exponent)
  claim if significand.value() == 0 { result.whole.value() == 0 and result.is_exact }

  if significand.is_zero() { return Floor { whole: Nat(0), is_exact: true } }

  width = max(significand.bit_width() + exponent - Int(base.bits_in(place)) + 1, 0)
  var scale = Scale(base, -place, exponent, width)
  floor = scale.apply(significand)
  proof scales.gives_product(scale, base, -place, exponent, significand, floor)
  floor
}
