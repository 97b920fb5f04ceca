// Why a value that's cut off at a place is a count of that place's units, and shows where its
// digits begin and end.
part of places

pub proof fn counted_in_units(size: Fraction, steps: Int, radix: Int, place: Int) {
  require steps >= 0, radix >= 2

  claim size.times_power(radix, -place).versus(steps, 0)
    == size.compare(scaled(steps, radix, place))
}

// What `cut` returns is the value in units of the place, with `spare` bits after the point.
pub proof fn cut_is_floor(
  significand: Int,
  exponent: Int,
  radix: Int,
  place: Int,
  spare: Int,
  floor: Floor,
) {
  require significand >= 0,
    radix >= 2,
    floor.is_of(scaled(significand, radix, -place), exponent + spare)

  spec units = scaled(significand, 2, exponent).times_power(radix, -place)

  claim floor.is_of(units, spare)

  fraction.versus_doubled(scaled(significand, radix, -place), exponent, floor.whole.value(), -spare)
  fraction.versus_doubled(
    scaled(significand, radix, -place),
    exponent,
    floor.whole.value() + 1,
    -spare,
  )
}

// The digits end at a place whose power of the radix has no more twos than the value does, and no
// odd factor that would have to be divided out.
proof fn twos_end_digits(significand: Int, exponent: Int, zeros: Int, base: Base, place: Int) {
  require significand >= 0, zeros >= 0, significand % pow2(zeros) == 0
  require base.twos * place <= exponent + zeros, place <= 0 or base.odd_part == 1

  claim ends_by(scaled(significand, 2, exponent), base.radix, place)

  (odd, twos) = (Int(base.odd_part), base.twos * place)
  scales.power_of_even(odd, base.twos, place)
  scales.power_of_even(odd, base.twos, -place)
  fraction.power_of_two(exponent)
  prove base.radix.power(place) == pow2(twos)
  prove base.radix.power(-place) == odd.power(-place) * pow2(-twos)
  spare_twos(zeros, exponent, twos)
}

proof fn spare_twos(zeros: Int, exponent: Int, twos: Int) {
  require zeros >= 0, twos <= exponent + zeros

  claim pow2(zeros) * pow2(exponent) * pow2(-twos)
    == pow2(exponent + zeros - twos) * (pow2(-exponent) * pow2(twos))

  pow2_of_sum(zeros, max(exponent, 0))
  pow2_of_sum(zeros + max(exponent, 0), max(-twos, 0))
  pow2_of_sum(max(-exponent, 0), max(twos, 0))
  pow2_of_sum(exponent + zeros - twos, max(-exponent, 0) + max(twos, 0))
}

// A power of the radix can be counted in the units of a lower place.
pub proof fn power_in_units(size: Fraction, radix: Int, place: Int, count: Int) {
  require radix >= 2, count >= 0

  claim size.times_power(radix, -place).versus(radix.power(count), 0)
    == size.compare(scaled(1, radix, place + count))

  fraction.smaller_unit(size, 1, radix, place + count, count)
  counted_in_units(size, radix.power(count), radix, place)
}

// The digits that a number has down to some place show where it begins.
proof fn digits_reach_first_place(
  size: Fraction,
  digits: [Int],
  radix: Int,
  place: Int,
  is_exact: Bool,
) {
  require radix >= 2, are_digits(digits, radix), digits.first() != 0
  require size.compare(scaled(1, radix, place)) >= 0
  require size.times_power(radix, -place).has_floor(0, number_of(digits, radix), is_exact)

  claim rules.begins_at(size, radix, place + digits.size - 1)

  (units, whole) = (size.times_power(radix, -place), number_of(digits, radix))
  positional.digits_are_bounded(digits, radix)
  power_in_units(size, radix, place, digits.size - 1)
  power_in_units(size, radix, place, digits.size)
  fraction.versus_falls(units, radix.power(digits.size - 1), whole, 0)
  fraction.versus_falls(units, whole + 1, radix.power(digits.size), 0)
}
