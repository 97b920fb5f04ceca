import radix_float {
  Format, Nat, Numeral, Sign, binary64, print, read, read_numeral, shortest_numeral,
}
import random
import ./model
import ./samples

fn expect_as_model(numeral: Numeral, format: Format, rounding: Round) {
  rounded = read_numeral(numeral, format, rounding)
  expect model.outcome(rounded) == model.read(numeral, format, rounding)
}

test "every short numeral is read into a tiny format as the model reads it" {
  format = Format { precision: each(1, 3), min_exponent: -2, max_exponent: 3 }
  (radix, rounding) = (each(2, 3, 10), each(Round.all))
  for number in 0..70 {
    digits = model.digits_of(model.nat(number), radix)
    for exponent in -5..=1 {
      sign = Sign.all[number % 2]
      expect_as_model(Numeral { sign, radix, digits, exponent }, format, rounding)
    }
  }
}

test "any digits are read as the model reads them" (seed: u64) {
  var rng = random.new(seed)
  for _ in 0..10 {
    format = samples.format(edit rng)
    radix = samples.pick(edit rng, samples.radixes)
    digits = List.filled_by(rng.below(45), _ => samples.pick(edit rng, [0, rng.below(radix)]))
    bits = rng.between(format.lowest_exponent() - 12, format.max_exponent + 12)
    exponent = bits / (radix - 1).bit_width() - digits.size
    numeral = Numeral { sign: samples.pick(edit rng, Sign.all), radix, digits, exponent }
    expect_as_model(numeral, format, samples.pick(edit rng, Round.all))
  }
}

// The answer changes at each value and halfway between two, so those are the hardest to read. In an
// odd radix their digits may never end, and then the numeral is as close as its length allows.
test "numerals at a value or a tie, or just beside one, are read as the model reads them" (
  seed: u64,
) {
  var rng = random.new(seed)
  for _ in 0..4 {
    format = samples.format(edit rng)
    radix = samples.pick(edit rng, samples.radixes)
    value = samples.value(edit rng, format)
    (significand, exponent) = try model.finite_part(value)
    halves = significand.shl(1).add(model.nat(rng.below(2)))
    bits_after_point = max(1 - exponent, 0) + samples.pick(edit rng, [0, 10, 300])
    places = bits_after_point / samples.pick(edit rng, [1, radix.bit_width()]).clamp(1, 8)
    near = model.whole(halves).times_power(2, exponent - 1).times_power(radix, places).floor()
    for number in [near.checked_sub(model.nat(1)) else near, near, near.add(model.nat(1))] {
      digits = model.digits_of(number, radix)
      numeral = Numeral { sign: value.sign, radix, digits, exponent: -places }
      expect_as_model(numeral, format, samples.pick(edit rng, Round.all))
    }
  }
}

test "the most extreme exponents overflow and underflow" {
  (radix, sign) = (each(2, 10, Int.max_value()), each(Sign.all))
  huge = Numeral { sign, radix, digits: [1], exponent: Int.max_value() }
  expect read_numeral(huge, binary64).value == binary64.infinity(sign)
  expect read_numeral(huge, binary64, :down).value == binary64.largest(sign)
  expect read_numeral(huge, binary64, :down).did_overflow

  tiny = Numeral { ..huge, exponent: Int.min_value() }
  expect read_numeral(tiny, binary64).value == binary64.zero(sign)
  expect read_numeral(tiny, binary64, :up).value.magnitude == :finite(Nat(1), -1074)
  expect read_numeral(tiny, binary64).is_inexact and not read_numeral(tiny, binary64).did_overflow
  expect not read_numeral(Numeral { ..huge, digits: [0] }, binary64).is_inexact
}

// The two formats have the same smallest values. A full significand of the vast one needs 64 TiB,
// so a call that works to its precision fails at once.
test "a subnormal costs its own bits, and not its format's precision" (seed: u64) {
  var rng = random.new(seed)
  for _ in 0..10 {
    lowest = rng.between(-700, 700)
    (modest, vast) = (format_from(lowest, 1000), format_from(lowest, 1 << 49))
    (radix, rounding) = (samples.pick(edit rng, samples.radixes), samples.pick(edit rng, Round.all))
    top = lowest + samples.pick(edit rng, [rng.between(-8, 8), rng.between(0, 200)])
    finer = Format { precision: rng.between(1, 200), min_exponent: top, max_exponent: top }
    source = samples.value(edit rng, finer)
    numeral = try shortest_numeral(source, radix)

    rounded = read_numeral(numeral, vast, rounding)
    expect model.outcome(rounded) == model.read(numeral, modest, rounding)
    expect read(print(rounded.value, radix), vast, radix).value == rounded.value
    expect model.outcome(source.round_to(vast, rounding))
      == model.outcome(source.round_to(modest, rounding))
  }
}

fn format_from(lowest_exponent: Int, precision: Int) -> Format {
  min_exponent = lowest_exponent + precision - 1
  Format { precision, min_exponent, max_exponent: min_exponent }
}
