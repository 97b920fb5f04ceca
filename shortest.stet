// Finds the fewest digits that read back as a value.
//
// The numbers that round to a value form an interval around it. That's measured in a power of the
// radix that's small enough for it to hold a whole number, and the unit then grows for as long as
// it still holds one.
part proofs/shortest

import ./arithmetic/bits
import ./arithmetic/fraction
import ./arithmetic/fraction { Fraction, scaled }
import ./arithmetic/nat
import ./arithmetic/nat { Nat }
import ./arithmetic/positional
import ./arithmetic/positional { are_digits, number_of }
import ./base { Base }
import ./digits { digits_of }
import ./float
import ./float { Format }
import ./numeral { Numeral }
import ./rounding { Sign }
import ./scale as scales
import ./scale { Floor, Scale }

// The number digits * 2^twos.
pub data WithTwos { digits: List<Int>, twos: Int }

// Any other number * radix^exponent, which a claim compares with the shortest.
pub spec data Rival { number: Int, exponent: Int } where number >= 0

// In units of radix^exponent, the whole numbers from `low` to `high` are those that read back as
// the value. `doubled` is twice the value, so its last bit says which whole number is nearest.
type Candidates { low: Nat, high: Nat, doubled: Floor, exponent: Int }

// The significand and the exponent are those of a value of the format. If several numbers have the
// fewest digits, this returns the one that's nearest to the value. Its last digit isn't zero,
// unless the value is.
pub fn find(format: Format, sign: Sign, significand: Nat, exponent: Int, base: Base) -> Numeral {
  proved require format.has_value(significand.value(), exponent)

  claim result.sign == sign and result.radix == base.radix
  claim format.rounds_to(result.size(), significand.value(), exponent, :plus, :half_even)
  claim result.digits.size >= 1
  claim every rival: Rival {
    if result.digits.size > 1 and rival.number < base.radix.power(result.digits.size - 1) {
      not format.rounds_to(
        scaled(rival.number, base.radix, rival.exponent),
        significand.value(),
        exponent,
        :plus,
        :half_even,
      )
    }
  }

  if significand.is_zero() {
    proof float.zero_is_exact(scaled(0, base.radix, 0), exponent, :plus, :half_even)
    return Numeral { sign, radix: base.radix, digits: [0], exponent: 0 }
  }

  spec interval = Interval { format, significand: significand.value(), exponent, radix: base.radix }
  var candidates = Candidates(format, significand, exponent, base)
  while candidates.coarser(u64(base.radix)) is some(fewer) {
    invariant candidates.are_for(interval)

    proof coarser_are_candidates(candidates, fewer, interval)
    candidates = fewer
  }

  proof neighbors_are_close(candidates, interval)
  nearest = candidates.nearest()
  var digits = digits_of(nearest, base), last_place = candidates.exponent
  while digits.last() == 0 {
    invariant are_digits(digits, base.radix) and last_place >= candidates.exponent
    invariant digits.first() != 0
    invariant number_of(digits, base.radix) * base.radix.power(last_place - candidates.exponent)
      == nearest.value()

    _ = digits.pop()
    last_place += 1
  }

  proof {
    positional.digits_are_bounded(digits, base.radix)
    candidates_decide(
      candidates,
      interval,
      number_of(digits, base.radix),
      last_place - candidates.exponent,
    )
    ends_decide(interval, number_of(digits, base.radix), last_place)
  }

  spec (found, zeros) = (number_of(digits, base.radix), last_place - candidates.exponent)
  prove digits.size >= 1 and found % base.radix != 0 by {
    positional.digits_are_bounded(digits[..digits.size - 1], base.radix)
    index_splits(
      number_of(digits[..digits.size - 1], base.radix),
      digits[digits.size - 1],
      base.radix,
    )
  }

  prove every rival: Rival {
    if digits.size > 1 and rival.number < base.radix.power(digits.size - 1) {
      not interval.has(scaled(rival.number, base.radix, rival.exponent))
    }
  } by {
    nothing_is_shorter(candidates, interval, found, zeros, digits.size, rival)
  }

  Numeral { sign, radix: base.radix, digits, exponent: last_place }
}

// Whether this is exactly significand * 2^exponent, and nothing with fewer digits comes close.
pub spec fn WithTwos.is_fewest_for(self, significand: Int, exponent: Int, radix: Int) -> Bool {
  require significand >= 0

  number = number_of(@digits, radix)
  @digits.size >= 1
    and (significand > 0 or @digits.size == 1)
    and are_digits(@digits, radix)
    and number >= 0
    and scaled(number, 2, @twos).versus(significand, exponent) == 0
    and every rival: Rival {
      if @digits.size > 1 and rival.number < radix.power(@digits.size - 1) {
        not is_within_last_place(scaled(rival.number, 2, rival.exponent), significand, exponent)
      }
    }
}

// Returns the fewest digits that read back as a value when they're multiplied by a power of two.
// Those are the digits of the value's odd part, so they're exact.
pub fn find_with_twos(significand: Nat, exponent: Int, base: Base) -> WithTwos {
  claim result.is_fewest_for(significand.value(), exponent, base.radix)

  if significand.is_zero() { return WithTwos { digits: [0], twos: exponent } }

  zeros = significand.trailing_zeros()
  odd = significand.shifted(-zeros)
  digits = digits_of(odd, base)
  prove zeros >= 0
    and significand.value() % pow2(zeros) == 0
    and significand.value() % pow2(zeros + 1) != 0
  prove odd.value() % 2 == 1 and odd.value() * pow2(zeros) == significand.value()
  proof positional.digits_are_bounded(digits, base.radix)
  proof fraction.finer_bits(
    scaled(odd.value(), 2, exponent + zeros),
    odd.value(),
    exponent + zeros,
    zeros,
  )
  prove every rival: Rival {
    if rival.number < odd.value() {
      not is_within_last_place(
        scaled(rival.number, 2, rival.exponent),
        significand.value(),
        exponent,
      )
    }
  } by {
    odd_part_is_least(odd.value(), zeros, exponent, rival)
  }

  WithTwos { digits, twos: exponent + zeros }
}

inline fn Candidates.new(
  format: Format,
  significand: Nat,
  exponent: Int,
  base: Base,
) -> Candidates {
  proved require significand.value() > 0, format.has_value(significand.value(), exponent)

  spec interval = Interval { format, significand: significand.value(), exponent, radix: base.radix }

  claim result.are_for(interval)

  // Just below a power of two the values are twice as dense, unless they're subnormal.
  is_lopsided =
    exponent > format.lowest_exponent() and not significand.has_bits_below(format.precision - 1)
  prove is_lopsided == interval.is_lopsided() by {
    if exponent > format.lowest_exponent() {
      division_is_unique(
        significand.value(),
        pow2(format.precision - 1),
        1,
        significand.value() - pow2(format.precision - 1),
      )
    }
  }

  // The unit is less than the interval's width. The ends are given in quarters of the last place.
  unit = base.digits_in(exponent - Int(is_lopsided))
  var scale = Scale(base, -unit, exponent - 2, significand.bit_width() + base.radix.bit_width() + 2)
  quarters = significand.shifted(2)
  bottom_quarters = quarters.minus(Nat(if is_lopsided { 1 } else { 2 }))
  bottom = scale.apply(bottom_quarters)
  proof scale_measures(interval, scale, base, unit, bottom_quarters, bottom)
  top_quarters = quarters.plus(Nat(2))
  top = scale.apply(top_quarters)
  proof scale_measures(interval, scale, base, unit, top_quarters, top)
  doubled_quarters = significand.shifted(3)
  doubled = scale.apply(doubled_quarters)
  proof scale_measures(interval, scale, base, unit, doubled_quarters, doubled)

  // The ends are ties, which go to an even significand. A power of two always wins the tie below
  // it, even at a precision of one bit, where its significand is odd.
  has_top = not significand.is_odd()
  has_bottom = has_top or is_lopsided
  proof first_candidates(
    interval,
    unit,
    bottom,
    top,
    bottom.whole.value() + Int(not (bottom.is_exact and has_bottom)),
    top.whole.value() - Int(top.is_exact and not has_top),
  )
  Candidates {
    low: if bottom.is_exact and has_bottom { bottom.whole } else { bottom.whole.plus(Nat(1)) },
    high: if top.is_exact and not has_top { top.whole.minus(Nat(1)) } else { top.whole },
    doubled,
    exponent: unit,
  }
}

// Returns the candidates that need one digit less, or none if there's nothing to gain.
fn Candidates.coarser(self, radix: u64) -> Candidates? {
  proved require radix >= 2

  claim if result is some(fewer) { fewer.are_coarser_than(self, radix) } else { @are_final(radix) }

  if @low == @high { return none }

  // Once the value has a single digit, a larger unit could only take the answer farther from it.
  (doubled, rest) = @doubled.whole.divided_by_word(radix)
  if doubled.is_less(Nat(2)) { return none }

  too_low = @low.minus(Nat(1)).divided_by_word(radix).0
  high = @high.divided_by_word(radix).0
  proof nat.equality_is_by_value(too_low, high)
  if too_low == high { return none }

  Candidates {
    low: too_low.plus(Nat(1)),
    high,
    doubled: Floor { whole: doubled, is_exact: @doubled.is_exact and rest == 0 },
    exponent: @exponent + 1,
  }
}

// Of two candidates that are equally near, this takes the even one.
fn Candidates.nearest(self) -> Nat {
  claim @low.value() <= result.value() <= max(@low.value(), (@doubled.whole.value() + 1) / 2)

  below = @doubled.whole.shifted(-1)
  is_nearer_above = @doubled.whole.is_odd() and (not @doubled.is_exact or below.is_odd())
  nearest = if is_nearer_above { below.plus(Nat(1)) } else { below }

  // The interval reaches at least as far above the value as below, so only its bottom can be
  // missed.
  if nearest.is_less(@low) { @low } else { nearest }
}
