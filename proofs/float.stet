// Why cutting a number off at its last place, and looking at what was dropped, rounds it.
part of float

// Whether `kept` is the number in units of 2^last, rounded down, and `dropped` describes the rest.
spec fn is_cut(size: Fraction, kept: Int, last: Int, dropped: Dropped) -> Bool {
  kept >= 0
    and size.has_floor(last, kept, dropped == :nothing)
    and size.versus(2 * kept + 1, last - 1) == match dropped {
      :nothing | :below_half => -1
      :half => 0
      :above_half => 1
    }
}

// What `finish` makes of a number that has been cut off.
spec fn Rounded.is_finished(self, format: Format, kept: Int, last: Int, is_raised: Bool) -> Bool {
  does_carry = is_raised and kept + 1 == pow2(format.precision)
  if does_carry and last == format.highest_exponent() { return @did_overflow }

  not @did_overflow
    and @value.magnitude is :finite(significand, exponent)
    and significand.value()
      == (if does_carry { pow2(format.precision - 1) } else { kept + Int(is_raised) })
    and exponent == last + Int(does_carry)
}

// A number that's at most a value doesn't round past it, and one that reaches the next step does.
pub proof fn past_is_between(
  size: Fraction,
  significand: Int,
  exponent: Int,
  sign: Sign,
  rounding: Round,
) {
  require significand >= 0

  spec is_past = rules.rounds_past(size, significand, exponent, sign, rounding)

  claim if size.versus(significand, exponent) <= 0 { not is_past }
  claim if size.versus(significand + 1, exponent) >= 0 { is_past }

  fraction.halves(size, significand, exponent)
  fraction.versus_falls(size, 2 * significand + 1, 2 * significand + 2, exponent - 1)
}

// A number that reaches a value has rounded past the one before it.
proof fn reached_is_past(
  format: Format,
  size: Fraction,
  significand: Int,
  exponent: Int,
  sign: Sign,
  rounding: Round,
) {
  require significand > 0, size.versus(significand, exponent) >= 0

  spec before = format.previous(significand, exponent)

  claim rules.rounds_past(size, before.0, before.1, sign, rounding)

  fraction.halves(size, significand, exponent)
  past_is_between(size, before.0, before.1, sign, rounding)
}

proof fn finishing_rounds(
  rounded: Rounded,
  format: Format,
  sign: Sign,
  rounding: Round,
  size: Fraction,
  kept: Int,
  last: Int,
  dropped: Dropped,
) {
  spec is_raised = rules.rounds_away(rounding, sign, kept % 2 == 1, dropped)

  require format.has_value(kept, last), is_cut(size, kept, last, dropped)
  require rounded.is_honest(format, sign, rounding),
    rounded.is_finished(format, kept, last, is_raised)
  require rounded.is_inexact == (dropped != :nothing)
  require if rounded.did_overflow { rounded.value.is_at_limit() }

  claim rounded.is_rounding_of(size, format, sign, rounding)

  if not is_raised {
    if kept > 0 { reached_is_past(format, size, kept, last, sign, rounding) }
  } else if kept + 1 < pow2(format.precision) {
    past_is_between(size, kept + 1, last, sign, rounding)
  } else {
    fraction.halves(size, pow2(format.precision - 1), last + 1)
    past_is_between(size, pow2(format.precision - 1), last + 1, sign, rounding)
  }
}

// A number that reaches a power of two above the format's range is past its largest value.
pub proof fn too_large(format: Format, size: Fraction, power: Int, sign: Sign, rounding: Round) {
  require power > format.max_exponent, size.versus(1, power) >= 0

  claim format.is_overflowed_by(size, sign, rounding)

  fraction.higher_power_is_larger(size, format.max_exponent + 1, power)
  fraction.finer_bits(size, 1, format.max_exponent + 1, format.precision)
  past_is_between(size, pow2(format.precision) - 1, format.highest_exponent(), sign, rounding)
}

pub proof fn zero_is_exact(size: Fraction, lowest: Int, sign: Sign, rounding: Round) {
  require size.top == 0

  claim size.versus(0, lowest) == 0 and not rules.rounds_past(size, 0, lowest, sign, rounding)
}

proof fn too_small(size: Fraction, lowest: Int) {
  require size.top > 0, size.versus(1, lowest - 1) < 0

  claim is_cut(size, 0, lowest, :below_half)

  fraction.higher_power_is_larger(size, lowest - 1, lowest)
}

// A number lies between the powers of two that its significand's width gives.
pub proof fn top_bit(significand: Int, width: Int, exponent: Int) {
  require significand > 0, bits.has_width(significand, width)

  spec size = fraction.scaled(significand, 2, exponent)

  claim size.top > 0
    and size.versus(1, exponent + width - 1) >= 0
    and size.versus(1, exponent + width) < 0

  fraction.finer_bits(size, 1, exponent + width - 1, width - 1)
  fraction.finer_bits(size, 1, exponent + width, width)
  fraction.compare_same_unit(significand, pow2(width - 1), 2, exponent)
}

// Padding a significand with zeros drops nothing.
proof fn padding_cuts(significand: Int, exponent: Int, zeros: Int) {
  require significand >= 0, zeros >= 0

  spec (size, kept) = (fraction.scaled(significand, 2, exponent), significand * pow2(zeros))

  claim is_cut(size, kept, exponent - zeros, :nothing)

  fraction.finer_bits(size, significand, exponent, zeros)
  fraction.versus_falls(size, kept, kept + 1, exponent - zeros)
  fraction.halves(size, kept, exponent - zeros)
  fraction.versus_falls(size, 2 * kept, 2 * kept + 1, exponent - zeros - 1)
}

// The first of the `extra` bits that are shifted out, and whether any later one is 1, describe
// them.
proof fn shifting_cuts(significand: Int, exponent: Int, extra: Int) {
  require significand >= 0, extra > 0

  spec (size, half) = (fraction.scaled(significand, 2, exponent), pow2(extra - 1))
  spec kept = significand / pow2(extra)
  spec dropped = Dropped.of_bits(significand / half % 2 == 1, significand % half != 0)

  claim is_cut(size, kept, exponent + extra, dropped)

  bits.dividing_twice(significand, half, 2)
  fraction.finer_bits(size, kept, exponent + extra, extra)
  fraction.finer_bits(size, kept + 1, exponent + extra, extra)
  fraction.finer_bits(size, 2 * kept + 1, exponent + extra - 1, extra - 1)
  fraction.compare_same_unit(significand, kept * pow2(extra), 2, exponent)
}

// Values are in the order of their exponents, and then of their significands.
spec fn is_before(a: (Int, Int), b: (Int, Int)) -> Bool { a.1 < b.1 or (a.1 == b.1 and a.0 < b.0) }

// A later value is at least one step larger.
proof fn later_is_larger(format: Format, size: Fraction, a: (Int, Int), b: (Int, Int)) {
  require format.has_value(a.0, a.1), format.has_value(b.0, b.1), is_before(a, b)

  claim size.versus(a.0 + 1, a.1) >= size.versus(b.0, b.1)
  claim size.versus(a.0, a.1) > 0 or size.versus(b.0, b.1) < 0

  fine = b.0 * pow2(b.1 - a.1)
  fraction.finer_bits(size, b.0, b.1, b.1 - a.1)
  fraction.versus_falls(size, a.0 + 1, fine, a.1)
}

// A number that rounds past a value rounds past all those before it.
proof fn past_all_before(
  format: Format,
  size: Fraction,
  a: (Int, Int),
  b: (Int, Int),
  sign: Sign,
  rounding: Round,
) {
  require format.has_value(a.0, a.1), format.has_value(b.0, b.1)

  claim if is_before(a, b) and rules.rounds_past(size, b.0, b.1, sign, rounding) {
    rules.rounds_past(size, a.0, a.1, sign, rounding) and size.versus(a.0, a.1) > 0
  }

  past_is_between(size, a.0, a.1, sign, rounding)
  past_is_between(size, b.0, b.1, sign, rounding)
  if is_before(a, b) { later_is_larger(format, size, a, b) }
}

// A number rounds past just the values that come before its result.
proof fn past_just_those_before(
  rounded: Rounded,
  size: Fraction,
  format: Format,
  sign: Sign,
  rounding: Round,
  other: (Int, Int),
) {
  require rounded.is_rounding_of(size, format, sign, rounding), format.has_value(other.0, other.1)

  spec is_past = rules.rounds_past(size, other.0, other.1, sign, rounding)

  claim if rounded.did_overflow {
    is_past
  } else {
    rounded.value.magnitude is :finite(significand, exponent)
      and is_past == is_before(other, (significand.value(), exponent))
  }

  if rounded.did_overflow {
    past_all_before(
      format,
      size,
      other,
      (pow2(format.precision) - 1, format.highest_exponent()),
      sign,
      rounding,
    )
  } else if rounded.value.magnitude is :finite(significand, exponent) {
    own = (significand.value(), exponent)
    past_all_before(format, size, own, other, sign, rounding)
    if own.0 > 0 {
      past_all_before(format, size, other, format.previous(own.0, own.1), sign, rounding)
    }
  }
}

// `is_rounding_of` leaves no choice of a value or of its flags.
pub proof fn one_result_is_right(
  a: Rounded,
  b: Rounded,
  size: Fraction,
  format: Format,
  sign: Sign,
  rounding: Round,
) {
  require a.is_rounding_of(size, format, sign, rounding),
    b.is_rounding_of(size, format, sign, rounding)

  claim a == b

  if a.value.magnitude is :finite(m, e) and b.value.magnitude is :finite(n, f) {
    nat.equality_is_by_value(m, n)
  }

  if a.value.magnitude is :finite(m, e) {
    past_just_those_before(b, size, format, sign, rounding, (m.value(), e))
  }

  if b.value.magnitude is :finite(n, f) {
    past_just_those_before(a, size, format, sign, rounding, (n.value(), f))
  }
}

// Two values of a format that have the same sign and size are identical. Nothing calls this lemma,
// since it's a rule of its own, which README.md lists as proved.
pub proof fn one_representation(a: Float, b: Float, size: Fraction) {
  require a.format == b.format, a.sign == b.sign, a.is_exactly(size), b.is_exactly(size)

  claim a == b

  if a.magnitude is :finite(m, e) and b.magnitude is :finite(n, f) {
    (x, y) = ((m.value(), e), (n.value(), f))
    if is_before(x, y) { later_is_larger(a.format, size, x, y) }
    if is_before(y, x) { later_is_larger(a.format, size, y, x) }
    nat.equality_is_by_value(m, n)
  }
}

// In no mode does a number move past a value of its format, or away from one that it already is.
// So each other value is on the same side of the number as it is of the result.
pub proof fn no_value_is_skipped(
  rounded: Rounded,
  size: Fraction,
  other: Float,
  sign: Sign,
  rounding: Round,
) {
  require rounded.is_rounding_of(size, other.format, sign, rounding)

  claim if other.magnitude is :finite(n, f) {
    if rounded.did_overflow {
      size.versus(n.value(), f) > 0
    } else {
      rounded.value.magnitude is :finite(m, e)
        and (rounded.value.magnitude == other.magnitude
          or fraction.scaled(m.value(), 2, e).versus(n.value(), f) == size.versus(n.value(), f))
    }
  }

  if other.magnitude is :finite(n, f) {
    theirs = (n.value(), f)
    past_just_those_before(rounded, size, other.format, sign, rounding, theirs)
    past_is_between(size, theirs.0, f, sign, rounding)
    if not rounded.did_overflow and rounded.value.magnitude is :finite(m, e) {
      own = (m.value(), e)
      landed = fraction.scaled(own.0, 2, e)
      nat.equality_is_by_value(m, n)
      past_is_between(size, own.0, e, sign, rounding)
      if is_before(theirs, own) { later_is_larger(other.format, landed, theirs, own) }
      if is_before(own, theirs) {
        later_is_larger(other.format, landed, own, theirs)
        later_is_larger(other.format, size, own, theirs)
      }
    }
  }
}

// Nothing is lost in rounding a number that the format holds.
proof fn held_is_exact(rounded: Rounded, size: Fraction, held: Float, sign: Sign, rounding: Round) {
  require rounded.is_rounding_of(size, held.format, sign, rounding), held.is_exactly(size)

  claim not rounded.is_inexact

  no_value_is_skipped(rounded, size, held, sign, rounding)
  if rounded.value.magnitude is :finite(m, e) and held.magnitude is :finite(n, f) {
    (own, theirs) = ((m.value(), e), (n.value(), f))
    landed = fraction.scaled(own.0, 2, e)
    if is_before(own, theirs) { later_is_larger(held.format, landed, own, theirs) }
    if is_before(theirs, own) { later_is_larger(held.format, landed, theirs, own) }
  }
}

// Whether two numbers are on the same side of each value of the format, and of each halfway point.
// Those are all that `is_rounding_of` compares a number with, so either can be rounded for the
// other.
pub spec fn are_alike(format: Format, x: Fraction, y: Fraction) -> Bool {
  every m in 0..pow2(format.precision + 1) {
    every e in format.lowest_exponent() - 1..format.highest_exponent() + 1 {
      x.versus(m, e) == y.versus(m, e)
    }
  }
}

// A floor decides how a number compares with m * 2^e, if it has more bits than the precision or
// reaches down to 2^e.
proof fn floor_decides(
  x: Fraction,
  precision: Int,
  last: Int,
  steps: Int,
  is_exact: Bool,
  m: Int,
  e: Int,
) {
  require x.has_floor(last, steps, is_exact),
    precision >= 0,
    steps >= pow2(precision) or (steps >= 0 and last <= e),
    0 <= m < pow2(precision + 1)

  spec theirs = m * pow2(e - last)

  claim x.versus(m, e)
    == if e < last or theirs < steps { 1 } else if theirs > steps { -1 } else { Int(not is_exact) }

  if e >= last {
    fraction.finer_bits(x, m, e, e - last)
    if theirs <= steps {
      fraction.versus_falls(x, theirs, steps, last)
    } else {
      fraction.versus_falls(x, steps + 1, theirs, last)
    }
  } else {
    fraction.finer_bits(x, steps, last, last - e)
    mul_monotonic(2, pow2(last - e), steps)
  }
}

// Past such a floor, one more bit can stand for all that follows.
pub proof fn one_bit_stands_for_the_rest(
  format: Format,
  x: Fraction,
  last: Int,
  steps: Int,
  is_exact: Bool,
) {
  require steps >= 0, x.has_floor(last, steps, is_exact)
  require x.versus(1, last + format.precision) >= 0 or last < format.lowest_exponent()

  spec significand = 2 * steps + Int(not is_exact)
  spec y = fraction.scaled(significand, 2, last - 1)

  claim are_alike(format, x, y)

  fraction.finer_bits(x, 1, last + format.precision, format.precision)

  fraction.halves(y, steps, last)
  fraction.halves(y, steps + 1, last)
  fraction.compare_same_unit(significand, 2 * steps, 2, last - 1)
  prove every m in 0..pow2(format.precision + 1) {
    every e in format.lowest_exponent() - 1..format.highest_exponent() + 1 {
      x.versus(m, e) == y.versus(m, e)
    }
  } by {
    floor_decides(x, format.precision, last, steps, is_exact, m, e)
    floor_decides(y, format.precision, last, steps, is_exact, m, e)
  }
}

// Whether a number is so far above or below the format's values that only its side matters.
pub spec fn is_far_out(format: Format, x: Fraction, is_above: Bool) -> Bool {
  if is_above {
    x.versus(1, format.max_exponent + 2) >= 0
  } else {
    x.top > 0 and x.versus(1, format.lowest_exponent() - 1) < 0
  }
}

proof fn far_out_decides(format: Format, x: Fraction, is_above: Bool, m: Int, e: Int) {
  require is_far_out(format, x, is_above), 0 <= m < pow2(format.precision + 1)
  require format.lowest_exponent() - 1 <= e <= format.highest_exponent()

  claim x.versus(m, e) == if is_above or m == 0 { 1 } else { -1 }

  if is_above {
    fraction.higher_power_is_larger(x, e + format.precision + 1, format.max_exponent + 2)
    fraction.finer_bits(x, 1, e + format.precision + 1, format.precision + 1)
  } else {
    fraction.higher_power_is_larger(x, format.lowest_exponent() - 1, e)
  }
}

pub proof fn far_out_are_alike(format: Format, x: Fraction, y: Fraction, is_above: Bool) {
  require is_far_out(format, x, is_above), is_far_out(format, y, is_above)

  claim are_alike(format, x, y) by {
    prove every m in 0..pow2(format.precision + 1) {
      every e in format.lowest_exponent() - 1..format.highest_exponent() + 1 {
        x.versus(m, e) == y.versus(m, e)
      }
    } by {
      far_out_decides(format, x, is_above, m, e)
    }
  }
}

pub proof fn equals_have_same_nearest(value: Float, x: Fraction, y: Fraction) {
  require x.compare(y) == 0

  claim value.is_nearest_to(x) == value.is_nearest_to(y)
}

// A value is nearest to itself, and only to numbers that are less than its last place away.
pub proof fn nearest_is_close(value: Float, size: Fraction) {
  claim if value.is_exactly(size) { value.is_nearest_to(size) }
  claim if value.is_nearest_to(size) and value.magnitude is :finite(significand, exponent) {
    size.versus(significand.value() + 1, exponent) < 0
      and (significand.value() == 0 or size.versus(significand.value() - 1, exponent) > 0)
  }

  if value.magnitude is :finite(significand, exponent) {
    steps = significand.value()
    past_is_between(size, steps, exponent, value.sign, :half_even)
    if steps > 0 {
      before = value.format.previous(steps, exponent)
      past_is_between(size, before.0, before.1, value.sign, :half_even)
      fraction.halves(size, steps - 1, exponent)
      fraction.versus_falls(size, 2 * steps - 2, 2 * steps - 1, exponent - 1)
    }
  }
}
