// Why a value that's cut off at a place, with one bit to spare, can be rounded to that place.
part of choosing

// A number's count of halves, and whether that's exact, decide how it's rounded to a whole number.
proof fn halves_decide(units: Fraction, halves: Int, is_exact: Bool, sign: Sign, rounding: Round) {
  require units.has_floor(-1, halves, is_exact)

  spec (kept, dropped) = (halves / 2, Dropped.of_bits(halves % 2 == 1, not is_exact))
  spec steps = kept + Int(rules.rounds_away(rounding, sign, kept % 2 == 1, dropped))

  claim not rules.rounds_past(units, steps, 0, sign, rounding)
  claim steps == 0 or rules.rounds_past(units, steps - 1, 0, sign, rounding)
  claim (units.versus(steps, 0) == 0) == (dropped == :nothing)
  claim if units.top % units.bottom == 0 { dropped == :nothing }

  fraction.halves(units, kept, 0)
  fraction.versus_falls(units, 2 * kept + 1, 2 * kept + 2, -1)
  whole_is_its_floor(units, kept, dropped == :nothing)
  float.past_is_between(units, kept + 1, 0, sign, rounding)
  if kept > 0 { float.past_is_between(units, kept - 1, 0, sign, rounding) }
}

proof fn whole_is_its_floor(units: Fraction, steps: Int, is_exact: Bool) {
  require units.has_floor(0, steps, is_exact)

  claim is_exact == (units.top % units.bottom == 0)
}

// A number that's exact at a place is itself at any place below, in every mode.
proof fn zeros_change_nothing(
  size: Fraction,
  steps: Int,
  radix: Int,
  place: Int,
  zeros: Int,
  sign: Sign,
  rounding: Round,
) {
  require steps >= 0, radix >= 2, zeros >= 0, size.compare(scaled(steps, radix, place)) == 0

  spec padded = steps * radix.power(zeros)

  claim size.compare(scaled(padded, radix, place - zeros)) == 0
  claim rules.rounds_to_place(size, padded, radix, place - zeros, sign, rounding)

  units = size.times_power(radix, zeros - place)
  fraction.smaller_unit(size, steps, radix, place, zeros)
  float.past_is_between(units, padded, 0, sign, rounding)
  if padded > 0 { float.past_is_between(units, padded - 1, 0, sign, rounding) }
}

proof fn end_zeros_add_nothing(size: Fraction, digits: [Int], radix: Int, place: Int, kept: Int) {
  require radix >= 2, are_digits(digits, radix), 0 <= kept <= digits.size
  require every i in kept..digits.size { digits[i] == 0 }

  spec (fewer, zeros) = (number_of(digits[..kept], radix), digits.size - kept)

  claim fewer >= 0
    and number_of(digits, radix) >= 0
    and size.compare(scaled(fewer, radix, place + zeros))
      == size.compare(scaled(number_of(digits, radix), radix, place))

  writer.zeros_behind(digits[..kept], digits, radix)
  fraction.smaller_unit(size, fewer, radix, place + zeros, zeros)
}

// Rounding at the last of `count` digits leaves that many, or else a 1 and that many zeros.
proof fn only_a_carry_adds_a_digit(
  size: Fraction,
  digits: [Int],
  radix: Int,
  place: Int,
  count: Int,
  sign: Sign,
  rounding: Round,
) {
  require radix >= 2, count >= 1, are_digits(digits, radix), digits.size >= 1
  require digits[0] != 0 or number_of(digits, radix) == 0
  require rules.begins_at(size, radix, place + count - 1)
  require rules.rounds_to_place(size, number_of(digits, radix), radix, place, sign, rounding)

  claim digits.size == count or (digits.size == count + 1 and digits.last() == 0)

  (units, steps) = (size.times_power(radix, -place), number_of(digits, radix))
  (least, most) = (radix.power(count - 1), radix.power(count))
  places.power_in_units(size, radix, place, count - 1)
  places.power_in_units(size, radix, place, count)
  prove steps >= least by { float.past_is_between(units, steps, 0, sign, rounding) }

  prove steps <= most by {
    float.past_is_between(units, steps - 1, 0, sign, rounding)
    if steps > most { fraction.versus_falls(units, most, steps - 1, 0) }
  }

  positional.digits_are_bounded(digits, radix)
  if digits.size < count { power_grows_with_exponent(radix, digits.size, count - 1) }
  if digits.size > count + 1 { power_grows_with_exponent(radix, count + 1, digits.size - 1) }
}

proof fn place_gives_digits(
  size: Fraction,
  rounded: Fraction,
  near: rules.Multiple,
  radix: Int,
  count: Int,
  sign: Sign,
  rounding: Round,
) {
  require radix >= 2, rounded.compare(scaled(near.steps, radix, near.place)) == 0
  require size.top == 0 or rules.begins_at(size, radix, near.place + count - 1)
  require rules.rounds_to_place(size, near.steps, radix, near.place, sign, rounding)

  claim rules.rounds_to_digits(size, rounded, radix, count, sign, rounding)
}
