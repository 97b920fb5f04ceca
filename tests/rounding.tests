import radix_float { Format, Nat, Sign, binary16, binary32, binary64, print, read }
import random
import ./model
import ./samples

test "every small number is rounded as the model rounds it" {
  format = Format { precision: each(1..=3), min_exponent: -1, max_exponent: each(-1, 2) }
  (sign, rounding) = (each(Sign.all), each(Round.all))
  for significand in 0..34 {
    for exponent in [-10, -7, -5, -3, -2, 0, 3] {
      exact = model.whole(model.nat(significand)).times_power(2, exponent)
      rounded = format.round(sign, Nat(u64(significand)), exponent, rounding)
      expect model.outcome(rounded) == model.round(format, sign, exact, rounding)
    }
  }
}

test "the most extreme exponents overflow and underflow" {
  expect binary64.round(:plus, Nat(3), Int.max_value()).value == binary64.infinity(:plus)
  expect binary64.round(:minus, Nat(3), Int.min_value()).value == binary64.zero(:minus)
  expect binary64.round(:plus, Nat(3), Int.min_value(), :up).value.magnitude
    == :finite(Nat(1), -1074)
}

test "a value has one representation, however it's written" {
  expect binary32.exact(:plus, Nat(3), -1) == binary32.exact(:plus, Nat(3 << 40), -41)
  expect binary32.exact(:plus, Nat(3), -1)?.magnitude == :finite(Nat(3 << 22), -23)
  expect binary32.exact(:plus, Nat(0), 99) == binary32.zero(:plus)
  expect binary32.zero(:plus) != binary32.zero(:minus)
}

test "a value that the format can't hold isn't exact" {
  expect binary16.exact(:plus, Nat(2049), 0) is none
  expect binary16.exact(:plus, Nat(1), each(-25, 16)) is none
}

test "a number that's too large isn't exact, however high the precision" {
  format = Format { precision: 1 << 50, min_exponent: 0, max_exponent: 0 }
  expect format.exact(:plus, Nat(1), 99) is none
}

// A full significand of this format needs 128 TiB, so a call that tries to build one fails at once.
test "a number far out of range builds no significand that its answer doesn't need" (seed: u64) {
  var rng = random.new(seed)
  min_exponent = (1 << 49) - rng.below(99)
  format = Format { precision: 1 << 50, min_exponent, max_exponent: min_exponent + rng.below(99) }
  wider = samples.widest(64)
  (sign, significand) = (samples.pick(edit rng, Sign.all), Nat(u64(rng.between(1, 1 << 60))))
  distance = 70 + (rng.below(1 << 48) >> rng.below(48))
  for exponent in [format.max_exponent + distance, format.lowest_exponent() - distance] {
    expect format.exact(sign, significand, exponent) is none

    is_too_large = exponent > format.max_exponent
    value = try wider.exact(sign, significand, exponent)
    for rounding in Round.all {
      is_toward_zero = (rounding, sign) is (:down, _) | (:floor, :plus) | (:ceiling, :minus)
      if is_too_large and is_toward_zero { continue }  // The answer is the largest value.

      rounded = format.round(sign, significand, exponent, rounding)
      expect rounded.is_inexact and rounded.did_overflow == is_too_large
      expect value.round_to(format, rounding) == rounded
      expect read(print(value), format, rounding: rounding) == rounded
    }
  }
}

test "a value can be rounded to another format" {
  expect binary16.largest(:plus).round_to(binary32).value == binary32.exact(:plus, Nat(65_504), 0)
  expect binary32.largest(:plus).round_to(binary16).did_overflow
  expect not binary32.infinity(:minus).round_to(binary16).is_inexact
}

test "numbers from outside are checked before they become a format" {
  expect Format.checked(11, -14, 15) == binary16
  expect Format.checked(0, -14, 15) is none
  expect Format.checked(11, 15, -14) is none
  expect Format.checked(11, -14, Int.max_value()) is none
}
