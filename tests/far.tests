// Reads and prints numbers whose exponents are far too large for the model's exact fractions.
import big
import radix_float { Format, Nat, Numeral, Sign, read, read_numeral, shortest_numeral }
import random
import ./model
import ./model { Fraction, Outcome }
import ./samples

// A number that's from low * 2^twos to high * 2^twos.
data Bracket { low: Fraction, high: Fraction, twos: Int }

// Raises a radix to a power twice over, once always rounding down to 1,000 bits, and once up.
fn bracket_power(radix: Int, count: Int) -> (big.Nat, big.Nat, Int) {
  if count == 0 { return (model.nat(1), model.nat(1), 0) }

  (low_root, high_root, twos) = bracket_power(radix, count / 2)
  factor = model.nat(if count % 2 == 1 { radix } else { 1 })
  (low, high) = (low_root.mul(low_root).mul(factor), high_root.mul(high_root).mul(factor))
  extra = max(high.bit_length() - 1000, 0)
  carry = model.nat(Int(not high.low_bits(extra).is_zero()))
  (low.shr(extra), high.shr(extra).add(carry), 2 * twos + extra)
}

fn bracket(numeral: Numeral) -> Bracket {
  digits = model.magnitude_of(Numeral { ..numeral, exponent: 0 }).top
  (low, high, twos) = bracket_power(numeral.radix, numeral.exponent.abs())
  if numeral.exponent >= 0 {
    return Bracket { low: model.whole(digits.mul(low)), high: model.whole(digits.mul(high)), twos }
  }

  Bracket {
    low: Fraction { top: digits, bottom: high },
    high: Fraction { top: digits, bottom: low },
    twos: -twos,
  }
}

// The exponent of the number's top bit.
fn Bracket.top(self) -> Int {
  @low.times_power(2, 2000).floor().bit_length() - 2001 + @twos
}

// Moves the number and the format near to 1, where the model can round both ends of the bracket.
fn Bracket.round(self, format: Format, sign: Sign, rounding: Round) -> Outcome {
  near = Format {
    precision: format.precision,
    min_exponent: format.min_exponent - @twos,
    max_exponent: format.max_exponent - @twos,
  }

  outcome = model.round(near, sign, @low, rounding)
  expect outcome == model.round(near, sign, @high, rounding)
  Outcome { ..outcome, finite: outcome.finite.map(part => (part.0, part.1 + @twos)) }
}

// Reads a numeral into formats that end just above it, at it and just below it, at either end.
fn expect_right_at_both_ends(numeral: Numeral, precision: Int, rounding: Round) {
  exact = bracket(numeral)
  for offset in -2..=3 {
    edge = exact.top() + offset
    highest = Format { precision, min_exponent: edge - 100, max_exponent: edge }
    lowest = Format { precision, min_exponent: edge + precision - 1, max_exponent: edge + 300 }
    for format in [highest, lowest] {
      expect model.outcome(read_numeral(numeral, format, rounding))
        == exact.round(format, numeral.sign, rounding)
    }
  }
}

test "any numeral with a far exponent is read as its bracket is rounded" (seed: u64) {
  var rng = random.new(seed)
  radix = samples.pick(edit rng, samples.radixes)
  digits = List.filled_by(rng.between(1, 30), _ => rng.between(1, radix - 1))
  bits = ((1 << 50) - 10_000) >> samples.pick(edit rng, [0, 0, 10, 30])
  reach = bits / radix.bit_width()
  sign = samples.pick(edit rng, Sign.all)
  numeral = Numeral { sign, radix, digits, exponent: rng.between(-reach, reach) }
  precision = samples.format(edit rng).precision
  expect_right_at_both_ends(numeral, precision, samples.pick(edit rng, Round.all))
}

// Reading first estimates where a number's top bit is. It's too high by 1 for the negative
// exponents here, and too low by 2 for the positive ones, which random numerals almost never reach.
test "numerals whose size is misjudged the most are still read right" {
  (number, radix, exponent) = each(
    (8, 10, -269_395_171_727_929),
    (1, 10, -305_036_679_667_432),
    (1, 3, -639_327_375_697_562),
    (1_048_575, 10, 305_036_679_667_432),
    (1_048_575, 3, 639_327_375_697_562),
  )

  digits = model.digits_of(model.nat(number), radix)
  expect_right_at_both_ends(Numeral { sign: :plus, radix, digits, exponent }, 53, each(Round.all))
}

// These answers were worked out separately, with logarithms to 120 decimal places.
test "far literals at the ends of a format have their known values" {
  high = Format {
    precision: 53,
    min_exponent: -894_911_389_590_111,
    max_exponent: -894_911_389_590_011,
  }

  expect read("8e-269395171727929", high, rounding: :half_down).value.magnitude
    == :finite(Nat(8_997_048_672_695_126), -894_911_389_590_063)

  // This one is 1.0013 times half of the smallest subnormal.
  low = Format { precision: 53, min_exponent: 1_013_309_916_158_472, max_exponent: 1 << 50 }
  expect read("1048575e305036679667432", low).value.magnitude
    == :finite(Nat(1), 1_013_309_916_158_420)
}

test "a value with a far exponent is printed as digits that round to it" (seed: u64) {
  var rng = random.new(seed)
  middle = rng.between(-(1 << 50) + 1000, (1 << 50) - 1000)
  precision = samples.format(edit rng).precision
  format = Format { precision, min_exponent: middle - 300, max_exponent: middle + 300 }
  value = samples.value(edit rng, format)
  numeral = try shortest_numeral(value, samples.pick(edit rng, samples.radixes))
  expect bracket(numeral).round(format, value.sign, :half_even).finite == model.finite_part(value)
}
