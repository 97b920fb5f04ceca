// Why the candidates are the numbers that round to a value.
part of shortest

// The numbers that round to significand * 2^exponent, as seen from a radix.
spec data Interval { format: Format, significand: Int, exponent: Int, radix: Int }
  where significand > 0 and radix >= 2

spec fn Interval.has(self, number: Fraction) -> Bool {
  @format.rounds_to(number, @significand, @exponent, :plus, :half_even)
}

// Compares number * radix^unit with some quarters of the value's last place.
spec fn Interval.versus(self, number: Int, unit: Int, quarters: Int) -> Int {
  require number >= 0, quarters >= 0

  scaled(number, @radix, unit).versus(quarters, @exponent - 2)
}

spec fn Interval.is_lopsided(self) -> Bool {
  @significand == pow2(@format.precision - 1) and @exponent > @format.lowest_exponent()
}

// Its ends, in quarters of the last place.
spec fn Interval.bottom(self) -> Int {
  4 * @significand - if @is_lopsided() { 1 } else { 2 }
}

spec fn Interval.top(self) -> Int { 4 * @significand + 2 }

spec fn Interval.is_high_enough(self, number: Int, unit: Int) -> Bool {
  require number >= 0

  @versus(number, unit, @bottom()) >= Int(@significand % 2 == 1 and not @is_lopsided())
}

spec fn Interval.is_low_enough(self, number: Int, unit: Int) -> Bool {
  require number >= 0

  @versus(number, unit, @top()) <= -(@significand % 2)
}

// Whether `floor` is that many quarters, measured in the unit.
spec fn Interval.measures(self, quarters: Int, unit: Int, floor: Floor) -> Bool {
  require quarters >= 0

  @versus(floor.whole.value(), unit, quarters) == -Int(not floor.is_exact)
    and @versus(floor.whole.value() + 1, unit, quarters) > 0
}

spec fn Candidates.are_for(self, interval: Interval) -> Bool {
  (low, high) = (@low.value(), @high.value())
  1 <= low <= high
    and interval.is_high_enough(low, @exponent)
    and not interval.is_high_enough(low - 1, @exponent)
    and interval.is_low_enough(high, @exponent)
    and not interval.is_low_enough(high + 1, @exponent)
    and interval.measures(8 * interval.significand, @exponent, @doubled)
}

// The ends are the halfway points to the values on each side.
proof fn ends_decide(interval: Interval, number: Int, unit: Int) {
  require number >= 0

  claim interval.has(scaled(number, interval.radix, unit))
    == (interval.is_high_enough(number, unit) and interval.is_low_enough(number, unit))

  size = scaled(number, interval.radix, unit)
  fraction.halves(size, 2 * interval.significand + 1, interval.exponent - 1)
}

// The unit and a quarter of the last place, over one denominator.
spec fn Interval.unit_size(self, unit: Int) -> Int {
  opaque

  claim result > 0

  @radix.power(unit) * Int(2).power(2 - @exponent)
}

spec fn Interval.quarter_size(self, unit: Int) -> Int {
  opaque

  claim result > 0

  @radix.power(-unit) * Int(2).power(@exponent - 2)
}

proof fn versus_in_whole_numbers(interval: Interval, number: Int, unit: Int, quarters: Int) {
  require number >= 0, quarters >= 0

  spec (left, right) = (number * interval.unit_size(unit), quarters * interval.quarter_size(unit))

  claim interval.versus(number, unit, quarters) == if left < right { -1 } else { Int(left > right) }
  claim scaled(quarters, interval.radix, -unit).versus(number, 2 - interval.exponent)
    == -interval.versus(number, unit, quarters)

  (a, b) = (scaled(number, interval.radix, unit), scaled(quarters, 2, interval.exponent - 2))
  prove a.top * b.bottom == left and b.top * a.bottom == right
}

// A larger number is no lower against any point.
proof fn versus_rises(interval: Interval, small: Int, large: Int, unit: Int, quarters: Int) {
  require small >= 0, large >= 0, quarters >= 0

  claim if small < large {
    interval.versus(small, unit, quarters) < 0 or interval.versus(large, unit, quarters) > 0
  }
}

proof fn versus_in_smaller_unit(
  interval: Interval,
  number: Int,
  unit: Int,
  places: Int,
  quarters: Int,
) {
  require number >= 0, places >= 0, quarters >= 0

  spec fine = number * interval.radix.power(places)

  claim interval.versus(fine, unit - places, quarters) == interval.versus(number, unit, quarters)

  point = scaled(quarters, 2, interval.exponent - 2)
  fraction.smaller_unit(point, number, interval.radix, unit, places)
}

// In the candidates' unit or any larger one, they say which numbers reach each end.
proof fn candidates_decide(candidates: Candidates, interval: Interval, number: Int, places: Int) {
  require candidates.are_for(interval), number >= 0, places >= 0

  spec (fine, unit) = (number * interval.radix.power(places), candidates.exponent + places)

  claim interval.is_high_enough(number, unit) == (candidates.low.value() <= fine)
  claim interval.is_low_enough(number, unit) == (fine <= candidates.high.value())

  versus_in_smaller_unit(interval, number, unit, places, interval.bottom())
  versus_in_smaller_unit(interval, number, unit, places, interval.top())
  versus_rises(interval, candidates.low.value(), fine, candidates.exponent, interval.bottom())
  versus_rises(interval, fine, candidates.low.value() - 1, candidates.exponent, interval.bottom())
  versus_rises(interval, fine, candidates.high.value(), candidates.exponent, interval.top())
  versus_rises(interval, candidates.high.value() + 1, fine, candidates.exponent, interval.top())
}

proof fn scale_measures(
  interval: Interval,
  scale: Scale,
  base: Base,
  unit: Int,
  quarters: Nat,
  floor: Floor,
) {
  require interval.radix == base.radix,
    scale.is_for(base, -unit, interval.exponent - 2),
    scale.gives(quarters, floor)

  claim interval.measures(quarters.value(), unit, floor)

  scales.gives_product(scale, base, -unit, interval.exponent - 2, quarters, floor)
  versus_in_whole_numbers(interval, floor.whole.value(), unit, quarters.value())
  versus_in_whole_numbers(interval, floor.whole.value() + 1, unit, quarters.value())
}

// The whole numbers just inside the ends are the candidates. The unit is less than the interval's
// width, so there's at least one.
proof fn first_candidates(
  interval: Interval,
  unit: Int,
  bottom: Floor,
  top: Floor,
  low: Int,
  high: Int,
) {
  spec (is_odd, is_lopsided) = (interval.significand % 2 == 1, interval.is_lopsided())

  require scaled(1, interval.radix, unit).versus(1, interval.exponent - Int(is_lopsided)) < 0
  require interval.measures(interval.bottom(), unit, bottom),
    interval.measures(interval.top(), unit, top)
  require low == bottom.whole.value() + Int(not (bottom.is_exact and (is_lopsided or not is_odd)))
  require high == top.whole.value() - Int(top.is_exact and is_odd)

  claim 1 <= low <= high
  claim interval.is_high_enough(low, unit) and not interval.is_high_enough(low - 1, unit)
  claim interval.is_low_enough(high, unit) and not interval.is_low_enough(high + 1, unit)

  (below, above, width) = (bottom.whole.value(), top.whole.value(), if is_lopsided { 2 } else { 4 })
  fraction.finer_bits(
    scaled(1, interval.radix, unit),
    1,
    interval.exponent - Int(is_lopsided),
    2 - Int(is_lopsided),
  )
  versus_in_whole_numbers(interval, 1, unit, width)
  versus_in_whole_numbers(interval, below, unit, interval.bottom())
  versus_in_whole_numbers(interval, above, unit, interval.top())
  versus_in_whole_numbers(interval, above + 1, unit, interval.top())
  versus_rises(interval, low - 1, below, unit, interval.bottom())
  versus_rises(interval, high, above, unit, interval.top())
}

spec fn Candidates.are_coarser_than(self, finer: Candidates, radix: Int) -> Bool {
  require radix > 0

  doubled = finer.doubled.whole.value()
  @exponent == finer.exponent + 1
    and @low.value() == (finer.low.value() - 1) / radix + 1
    and @high.value() == finer.high.value() / radix
    and @high.value() != @low.value() - 1
    and @doubled.whole.value() == doubled / radix
    and @doubled.is_exact == (finer.doubled.is_exact and doubled % radix == 0)
}

proof fn coarser_are_candidates(finer: Candidates, coarser: Candidates, interval: Interval) {
  require finer.are_for(interval), coarser.are_coarser_than(finer, interval.radix)

  claim coarser.are_for(interval)

  (radix, low, high) = (interval.radix, coarser.low.value(), coarser.high.value())
  prove radix.power(1) == radix
  candidates_decide(finer, interval, low, 1)
  candidates_decide(finer, interval, low - 1, 1)
  candidates_decide(finer, interval, high, 1)
  candidates_decide(finer, interval, high + 1, 1)

  (twice, doubled, before) =
    (8 * interval.significand, coarser.doubled.whole.value(), finer.doubled.whole.value())
  versus_in_smaller_unit(interval, doubled, coarser.exponent, 1, twice)
  versus_in_smaller_unit(interval, doubled + 1, coarser.exponent, 1, twice)
  versus_rises(interval, doubled * radix, before, finer.exponent, twice)
  versus_rises(interval, before + 1, (doubled + 1) * radix, finer.exponent, twice)
}

// The whole number below the value isn't too high, and the one above it isn't too low. If that one
// is at least as near, it isn't too high either.
proof fn neighbors_are_close(candidates: Candidates, interval: Interval) {
  require candidates.are_for(interval)

  spec (doubled, low, high) =
    (candidates.doubled.whole.value(), candidates.low.value(), candidates.high.value())

  claim low <= doubled / 2 + 1 and (doubled + 1) / 2 <= high

  (unit, below, twice) = (candidates.exponent, doubled / 2, 8 * interval.significand)
  candidates_decide(candidates, interval, below, 0)
  candidates_decide(candidates, interval, below + 1, 0)
  versus_in_whole_numbers(interval, doubled, unit, twice)
  versus_in_whole_numbers(interval, doubled + 1, unit, twice)
  versus_in_whole_numbers(interval, below, unit, interval.top())
  versus_in_whole_numbers(interval, below, unit, interval.bottom())
  versus_in_whole_numbers(interval, below + 1, unit, interval.top())
  versus_in_whole_numbers(interval, below + 1, unit, interval.bottom())
  prove doubled == 2 * below or doubled == 2 * below + 1
}

// No larger unit can give fewer digits.
spec fn Candidates.are_final(self, radix: Int) -> Bool {
  require radix > 0

  @low.value() == @high.value()
    or @doubled.whole.value() < 2 * radix
    or (@low.value() - 1) / radix == @high.value() / radix
}

// Once a final candidate has lost its zeros, and still has several digits, nothing in the interval
// has its last digit at a higher place.
proof fn nothing_is_coarser(
  candidates: Candidates,
  interval: Interval,
  found: Int,
  zeros: Int,
  rival: Int,
) {
  spec (radix, nearest) = (interval.radix, found * interval.radix.power(zeros))

  require candidates.are_for(interval), candidates.are_final(radix), zeros >= 0, rival >= 0
  require found >= radix, found % radix != 0
  require candidates.low.value()
    <= nearest
    <= max(candidates.low.value(), (candidates.doubled.whole.value() + 1) / 2)

  spec unit = candidates.exponent + zeros + 1

  claim not (interval.is_high_enough(rival, unit) and interval.is_low_enough(rival, unit))

  (low, high, multiple) =
    (candidates.low.value(), candidates.high.value(), rival * radix.power(zeros))
  neighbors_are_close(candidates, interval)
  candidates_decide(candidates, interval, rival, zeros + 1)
  if low == high {
    index_splits(rival, 0, radix)
    fraction.keeps_sign(found - rival * radix, radix.power(zeros))
  } else {
    quotient_bound(low - 1, radix, multiple)
  }
}

// A rival with fewer digits either ends at a higher place, or is below a power of the radix that
// does, which is itself no more than what was found.
proof fn nothing_is_shorter(
  candidates: Candidates,
  interval: Interval,
  found: Int,
  zeros: Int,
  size: Int,
  rival: Rival,
) {
  spec (radix, nearest) = (interval.radix, found * interval.radix.power(zeros))

  require candidates.are_for(interval), candidates.are_final(radix), zeros >= 0, size >= 2
  require rival.number < radix.power(size - 1) <= found, found % radix != 0
  require candidates.low.value()
    <= nearest
    <= max(candidates.low.value(), (candidates.doubled.whole.value() + 1) / 2)

  claim not interval.has(scaled(rival.number, radix, rival.exponent))

  last = candidates.exponent + zeros
  ends_decide(interval, rival.number, rival.exponent)
  if rival.exponent > last {
    places = rival.exponent - last - 1
    versus_in_smaller_unit(interval, rival.number, rival.exponent, places, interval.bottom())
    versus_in_smaller_unit(interval, rival.number, rival.exponent, places, interval.top())
    nothing_is_coarser(candidates, interval, found, zeros, rival.number * radix.power(places))
  } else {
    (power, places) = (radix.power(size - 2), last + 1 - rival.exponent)
    nothing_is_coarser(candidates, interval, found, zeros, power)
    neighbors_are_close(candidates, interval)
    candidates_decide(candidates, interval, power, zeros + 1)
    mul_monotonic(power * radix, found, radix.power(zeros))
    versus_in_smaller_unit(interval, power, last + 1, places, interval.bottom())
    versus_rises(
      interval,
      rival.number,
      power * radix.power(places),
      rival.exponent,
      interval.bottom(),
    )
  }
}

// Whether a number is less than 2^exponent away from significand * 2^exponent.
spec fn is_within_last_place(size: Fraction, significand: Int, exponent: Int) -> Bool {
  significand > 0
    and size.versus(significand - 1, exponent) > 0
    and size.versus(significand + 1, exponent) < 0
}

// A rival that's so close is either the value itself, or has bits below the value's last place.
proof fn odd_part_is_least(odd: Int, zeros: Int, exponent: Int, rival: Rival) {
  spec (significand, size) = (odd * pow2(zeros), scaled(rival.number, 2, rival.exponent))

  require rival.number < odd, odd % 2 == 1, zeros >= 0

  claim not is_within_last_place(size, significand, exponent)

  places = rival.exponent - exponent
  if places >= 0 {
    fine = rival.number * pow2(places)
    fraction.finer_bits(size, rival.number, rival.exponent, places)
    prove fine != significand by {
      if places <= zeros {
        pow2_grows(places, zeros)
        fraction.keeps_sign(odd - rival.number, pow2(places))
      } else {
        pow2_of_sum(places - zeros, zeros)
        prove rival.number * pow2(places - zeros) == 2 * (rival.number * pow2(places - zeros - 1))
      }
    }

    if fine < significand {
      fraction.versus_falls(size, fine, significand - 1, exponent)
    } else {
      fraction.versus_falls(size, significand + 1, fine, exponent)
    }
  } else {
    fraction.finer_bits(size, significand - 1, exponent, -places)
    fraction.compare_same_unit(rival.number, (significand - 1) * pow2(-places), 2, rival.exponent)
  }
}
