// Decides which of its two neighbors a number is rounded to.
import ./arithmetic/fraction { Fraction, scaled }

pub type Sign = plus | minus

// What was cut off a magnitude, as a part of the last place that was kept.
pub type Dropped = nothing | below_half | half | above_half

// Describes what was cut off by its first bit, and by whether any later bit was 1.
pub table Dropped.of_bits(first: Bool, any_later: Bool) -> Dropped {
  false | false => :nothing
  false | true  => :below_half
  true  | false => :half
  true  | true  => :above_half
}

// Whether the magnitude that was kept has to grow by one in its last place.
pub table rounds_away(rounding: Round, sign: Sign, is_odd: Bool, dropped: Dropped) -> Bool {
  _          | _ | _ | :nothing    => false
  :down      | _ | _ | _           => false
  :up        | _ | _ | _           => true
  :ceiling   | _ | _ | _           => sign == :plus
  :floor     | _ | _ | _           => sign == :minus
  _          | _ | _ | :below_half => false
  _          | _ | _ | :above_half => true
  :half_down | _ | _ | :half       => false
  :half_up   | _ | _ | :half       => true
  :half_even | _ | _ | :half       => is_odd
}

// Whether a number's size is too large to round to significand * 2^exponent, and so goes to a value
// that's farther from zero. This is what the claims mean by each mode.
pub spec fn rounds_past(
  size: Fraction,
  significand: Int,
  exponent: Int,
  sign: Sign,
  rounding: Round,
) -> Bool {
  require significand >= 0

  versus_halfway = size.versus(2 * significand + 1, exponent - 1)
  match (rounding, sign) {
    (:down, _) | (:floor, :plus) | (:ceiling, :minus) => size.versus(significand + 1, exponent) >= 0
    (:up, _) | (:ceiling, :plus) | (:floor, :minus) => size.versus(significand, exponent) > 0
    (:half_down, _) => versus_halfway > 0
    (:half_up, _) => versus_halfway >= 0
    (:half_even, _) => versus_halfway > 0 or (versus_halfway == 0 and significand % 2 == 1)
  }
}

// Whether a number's size rounds to steps * radix^place, among all the multiples of that power.
pub spec fn rounds_to_place(
  size: Fraction,
  steps: Int,
  radix: Int,
  place: Int,
  sign: Sign,
  rounding: Round,
) -> Bool {
  require radix >= 2

  units = size.times_power(radix, -place)
  steps >= 0
    and not rounds_past(units, steps, 0, sign, rounding)
    and (steps == 0 or rounds_past(units, steps - 1, 0, sign, rounding))
}

// Whether a number's first digit is the one that's worth radix^place.
pub spec fn begins_at(size: Fraction, radix: Int, place: Int) -> Bool {
  require radix >= 2

  size.compare(scaled(1, radix, place)) >= 0 and size.compare(scaled(1, radix, place + 1)) < 0
}

// The number steps * radix^place.
pub spec data Multiple { steps: Int, place: Int } where steps >= 0

// Whether `rounded` is what rounding a size at the last of its first `count` digits gives.
pub spec fn rounds_to_digits(
  size: Fraction,
  rounded: Fraction,
  radix: Int,
  count: Int,
  sign: Sign,
  rounding: Round,
) -> Bool {
  require radix >= 2

  if size.top == 0 { return rounded.top == 0 }
  any near: Multiple {
    begins_at(size, radix, near.place + count - 1)
      and rounds_to_place(size, near.steps, radix, near.place, sign, rounding)
      and rounded.compare(scaled(near.steps, radix, near.place)) == 0
  }
}

// Each mode does what its name says. The exact magnitude is `kept` steps and `rest` more. Nothing
// calls this lemma, since it's a check of its own on `rounds_away`, by the error that each mode
// leaves.
pub proof fn each_mode_keeps_its_promise(
  rounding: Round,
  sign: Sign,
  kept: Int,
  rest: Int,
  step: Int,
) {
  require kept >= 0, 0 <= rest < step

  spec dropped = Dropped.of_bits(2 * rest >= step, rest != 0 and 2 * rest != step)
  spec steps = kept + Int(rounds_away(rounding, sign, kept % 2 == 1, dropped))
  spec growth = (steps - kept) * step - rest
  spec error = if sign == :plus { growth } else { -growth }

  claim -step < error < step
  claim (error == 0) == (dropped == :nothing)
  claim match rounding {
    :down => growth <= 0
    :up => growth >= 0
    :floor => error <= 0
    :ceiling => error >= 0
    :half_down => -step <= 2 * growth < step
    :half_up => -step < 2 * growth <= step
    :half_even => -step < 2 * growth < step or (2 * growth.abs() == step and steps % 2 == 0)
  }
}
