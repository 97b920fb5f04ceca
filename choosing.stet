// Works out the digits for each of `print_as`'s choices. The value is significand * 2^exponent.
part proofs/choosing

import ./arithmetic/fraction
import ./arithmetic/fraction { Fraction, scaled }
import ./arithmetic/nat { Nat }
import ./arithmetic/positional
import ./arithmetic/positional { are_digits, number_of }
import ./base { Base }
import ./choice { DigitChoice }
import ./digits { digits_of }
import ./float
import ./float { Float, Rounded }
import ./numeral as numerals
import ./numeral { Numeral }
import ./places
import ./reading
import ./rounding as rules
import ./rounding { Dropped, Sign }
import ./shortest
import ./writer

// The digits to print, and whether their number differs from the value.
pub data Chosen { numeral: Numeral, is_inexact: Bool }

// Whether these are digits for a value of this sign and size, and `is_inexact` is right for it.
spec fn Chosen.stands_for(self, sign: Sign, size: Fraction, radix: Int) -> Bool {
  @numeral.sign == sign
    and @numeral.radix == radix
    and @numeral.digits.size >= 1
    and @is_inexact == (size.compare(@numeral.size()) != 0)
}

// Whether these are the digits that a choice asks of a finite value.
pub spec fn Chosen.is_choice_for(
  self,
  value: Float,
  choice: DigitChoice,
  radix: Int,
  rounding: Round,
) -> Bool {
  require radix >= 2

  :finite(significand, exponent) = value.magnitude else return false
  (size, steps) = (scaled(significand.value(), 2, exponent), number_of(@numeral.digits, radix))
  @stands_for(value.sign, size, radix) and match choice {
    :significant(count) => every rounded: Fraction {
      if rounded.compare(@numeral.size()) == 0 {
        rules.rounds_to_digits(size, rounded, radix, count, value.sign, rounding)
      }
    }
    :places(count) => @numeral.exponent == -count
      and rules.rounds_to_place(size, steps, radix, -count, value.sign, rounding)
    :exact => not @is_inexact
    :shortest => value.is_nearest_to(@numeral.size())
  }
}

// If all of the value's digits are chosen, they have to end.
pub inline fn choose(value: Float, choice: DigitChoice, base: Base, rounding: Round) -> Chosen {
  proved require value.magnitude is :finite(_, _), not choice.has_too_small_count()

  claim result.is_choice_for(value, choice, base.radix, rounding)

  :finite(significand, exponent) = value.magnitude else panic("the value is finite")
  match choice {
    :significant(count) => round_to_count(value.sign, significand, exponent, base, count, rounding)
    :places(count) => round_to_place(value.sign, significand, exponent, base, -count, rounding)
    :exact => all_digits(value.sign, significand, exponent, base)
    :shortest => fewest_digits(value, base)
  }
}

// Returns all the significant digits, which have to end.
fn all_digits(sign: Sign, significand: Nat, exponent: Int, base: Base) -> Chosen {
  spec size = scaled(significand.value(), 2, exponent)

  claim result.stands_for(sign, size, base.radix) and not result.is_inexact

  end = places.end_place(significand, exponent, base) else panic("the digits end")
  var chosen = round_to_place(sign, significand, exponent, base, end, :down)

  // Zero keeps its one digit.
  kept = (chosen.numeral.digits.find_last_where(digit => digit != 0) else 0) + 1
  proof end_zeros_add_nothing(size, chosen.numeral.digits, base.radix, end, kept)
  chosen.keep_digits(kept)
  chosen
}

// Returns exactly `count` digits.
fn round_to_count(
  sign: Sign,
  significand: Nat,
  exponent: Int,
  base: Base,
  count: Int,
  rounding: Round,
) -> Chosen {
  proved require count >= 1

  spec size = scaled(significand.value(), 2, exponent)
  spec radix = base.radix

  claim result.stands_for(sign, size, radix) and result.numeral.digits.size == count
  claim every rounded: Fraction {
    if rounded.compare(result.numeral.size()) == 0 {
      rules.rounds_to_digits(size, rounded, radix, count, sign, rounding)
    }
  }

  place = places.first_place(significand, exponent, base) - count + 1
  var chosen = round_to_place(sign, significand, exponent, base, place, rounding)
  spec (digits, steps) = (chosen.numeral.digits, number_of(chosen.numeral.digits, radix))
  proof if significand.value() > 0 {
    only_a_carry_adds_a_digit(size, digits, radix, place, count, sign, rounding)
  }

  // A carry into a new place leaves a zero too many at the end.
  if chosen.numeral.digits.size > count {
    proof end_zeros_add_nothing(size, digits, radix, place, count)
    chosen.keep_digits(count)
  }

  prove every rounded: Fraction {
    if rounded.compare(chosen.numeral.size()) == 0 {
      rules.rounds_to_digits(size, rounded, radix, count, sign, rounding)
    }
  } by {
    if digits.size > count { end_zeros_add_nothing(rounded, digits, radix, place, count) }
    place_gives_digits(size, rounded, rules.Multiple { steps, place }, radix, count, sign, rounding)
  }

  chosen
}

// Returns the digits from the first that isn't zero down to `place`.
fn round_to_place(
  sign: Sign,
  significand: Nat,
  exponent: Int,
  base: Base,
  place: Int,
  rounding: Round,
) -> Chosen {
  spec size = scaled(significand.value(), 2, exponent)
  spec radix = base.radix

  claim result.stands_for(sign, size, radix) and result.numeral.exponent == place
  claim rules.rounds_to_place(
    size,
    number_of(result.numeral.digits, radix),
    radix,
    place,
    sign,
    rounding,
  )
  claim if places.ends_by(size, radix, place) { not result.is_inexact }
  claim result.numeral.digits[0] != 0 or number_of(result.numeral.digits, radix) == 0
  claim if significand.value() == 0 { result.numeral.digits.size == 1 + max(-place, 0) }

  // The zeros after the value's last digit take no arithmetic.
  last = max(place, places.end_place(significand, exponent, base) else place)
  doubled = places.cut(significand, exponent + 1, base, last)
  kept = doubled.whole.shifted(-1)
  dropped = Dropped.of_bits(doubled.whole.is_odd(), not doubled.is_exact)
  is_raised = rules.rounds_away(rounding, sign, kept.is_odd(), dropped)
  var digits = digits_of(kept.plus(Nat(u64(Int(is_raised)))), base)
  proof positional.digits_are_bounded(digits, radix)

  if digits.is_empty() { digits.push(0) }
  spec (unpadded, steps) = (digits, kept.value() + Int(is_raised))
  prove number_of(unpadded, radix) == steps
  digits.grow_by(last - place, 0)
  proof {
    places.cut_is_floor(significand.value(), exponent, radix, last, 1, doubled)
    halves_decide(
      size.times_power(radix, -last),
      doubled.whole.value(),
      doubled.is_exact,
      sign,
      rounding,
    )
    places.counted_in_units(size, steps, radix, last)
    writer.zeros_behind(unpadded, digits, radix)
    if last > place {
      zeros_change_nothing(size, steps, radix, last, last - place, sign, rounding)
    }
  }

  numeral = Numeral { sign, radix: base.radix, digits, exponent: place }
  Chosen { numeral, is_inexact: dropped != :nothing }
}

// Returns the fewest digits that read back as the value. Reading them tells whether they're exact.
fn fewest_digits(value: Float, base: Base) -> Chosen {
  claim value.magnitude is :finite(significand, exponent)
    and result.stands_for(value.sign, scaled(significand.value(), 2, exponent), base.radix)
    and value.is_nearest_to(result.numeral.size())

  :finite(significand, exponent) = value.magnitude else panic("the value is finite")
  numeral = shortest.find(value.format, value.sign, significand, exponent, base)
  back = reading.round(numerals.to_exact(numeral), value.format, :half_even)
  proof {
    size = numeral.size()
    expected = Rounded { value, is_inexact: not value.is_exactly(size), did_overflow: false }
    float.one_result_is_right(back, expected, size, value.format, value.sign, :half_even)
  }

  Chosen { numeral, is_inexact: back.is_inexact }
}

// Drops the zeros after the first `count` digits. They go at once, since each change to a numeral's
// digits may check all of them.
fn Chosen.keep_digits(edit self, count: Int) {
  @numeral.exponent += @numeral.digits.size - count
  @numeral.digits.truncate(count)
}
