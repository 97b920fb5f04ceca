// Rounds a value to a place in a radix. The digit in place p is worth radix^p, and each function
// takes its value as significand * 2^exponent.
import ./arithmetic/nat { Nat }
import ./base { Base }
import ./rounding as rules
import ./rounding { Dropped, Sign }
import ./scale { Floor, Scale }
import ./shortest { digits_of }

// The number digits * radix^exponent, and whether that differs from the value.
pub data Chosen { digits: List<Int>, exponent: Int, is_inexact: Bool }

// Returns all the significant digits. They have to end.
pub fn exact(significand: Nat, exponent: Int, base: Base) -> Chosen {
  end = end_place(significand, exponent, base) else panic("the digits end")
  var chosen = round_to_place(:plus, significand, exponent, base, end, :down)
  while chosen.digits.size > 1 and chosen.digits.last() == 0 { chosen.drop_zero() }
  chosen
}

// Returns exactly `count` digits.
pub fn round_to_count(
  sign: Sign,
  significand: Nat,
  exponent: Int,
  base: Base,
  count: Int,
  rounding: Round,
) -> Chosen {
  place = first_place(significand, exponent, base) - count + 1
  var chosen = round_to_place(sign, significand, exponent, base, place, rounding)

  // A carry into a new place leaves a zero too many at the end.
  if chosen.digits.size > count { chosen.drop_zero() }
  chosen
}

fn Chosen.drop_zero(edit self) {
  _ = @digits.pop()
  @exponent += 1
}

// Returns the digits from the first that isn't zero down to `place`.
pub fn round_to_place(
  sign: Sign,
  significand: Nat,
  exponent: Int,
  base: Base,
  place: Int,
  rounding: Round,
) -> Chosen {
  // The zeros after the value's last digit take no arithmetic.
  last = max(place, end_place(significand, exponent, base) else place)
  doubled = cut(significand, exponent + 1, base, last)
  kept = doubled.whole.shifted(-1)
  dropped = Dropped.of_bits(doubled.whole.is_odd(), not doubled.is_exact)
  is_raised = rules.rounds_away(rounding, sign, kept.is_odd(), dropped)
  var digits = digits_of(kept.plus(Nat(u64(Int(is_raised)))), base)
  if digits.is_empty() { digits.push(0) }
  digits.grow_by(last - place, 0)
  Chosen { digits, exponent: place, is_inexact: dropped != :nothing }
}

// Returns a place below which all the digits are zeros, or none if they never end. It's the place
// of the last digit that isn't zero, unless it's 0.
pub fn end_place(significand: Nat, exponent: Int, base: Base) -> Int? {
  if significand.is_zero() { return 0 }

  lowest_bit = exponent + significand.trailing_zeros()
  if lowest_bit >= 0 and base.odd_part > 1 { return 0 }
  if base.twos == 0 { none } else { lowest_bit.floor_div(base.twos) }
}

// Returns the place of the first digit, or one up to two places below it, with no big arithmetic.
pub fn rough_first_place(significand: Nat, exponent: Int, base: Base) -> Int {
  if significand.is_zero() { 0 } else { base.digits_in(exponent + significand.bit_width() - 1) }
}

// Returns the place of the first digit, which is 0 for zero.
fn first_place(significand: Nat, exponent: Int, base: Base) -> Int {
  if significand.is_zero() { return 0 }

  rough = rough_first_place(significand, exponent, base)
  rough + digits_of(cut(significand, exponent, base, rough).whole, base).size - 1
}

// Returns the whole number that the digits make, down to `place`.
pub fn cut(significand: Nat, exponent: Int, base: Base, place: Int) -> Floor {
  if significand.is_zero() { return Floor { whole: Nat(0), is_exact: true } }

  width = max(significand.bit_width() + exponent - Int(base.bits_in(place)) + 1, 0)
  var scale = Scale(base, -place, exponent, width)
  scale.apply(significand)
}
