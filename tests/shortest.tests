import radix_float { Float, Format, Nat, Numeral, binary64, read_numeral, shortest_numeral }
import random
import ./model
import ./samples

fn expect_shortest(value: Float, radix: Int) {
  numeral = shortest_numeral(value, radix) else panic("the value is finite")
  expect numeral.digits.first() != 0 and numeral.digits.last() != 0
  expect read_numeral(numeral, value.format).value == value
  expect model.read(numeral, value.format, :half_even).finite == model.finite_part(value)

  count = numeral.digits.size
  if count > 1 {
    expect model.neighbors_that_read_back(value, radix, count - 1).is_empty()
  }

  (significand, exponent) = model.finite_part(value) else panic("the value is finite")
  exact = model.whole(significand).times_power(2, exponent)
  error = model.magnitude_of(numeral).distance(exact)
  for rival in model.neighbors_that_read_back(value, radix, count) {
    expect error.compare(rival.distance(exact)) <= 0
  }
}

test "every value of a tiny format gets the nearest of its shortest numerals" {
  format = Format { precision: each(1..=5), min_exponent: each(-9, 2), max_exponent: 10 }
  radix = each(2, 3, 6, 10, 16, 60, 1000)
  for exponent in format.lowest_exponent()..=format.highest_exponent() {
    first = if exponent == format.lowest_exponent() { 1 } else { 1 << (format.precision - 1) }
    for significand in first..1 << format.precision {
      value = format.exact(:plus, Nat(u64(significand)), exponent) else panic("the value fits")
      expect_shortest(value, radix)
    }
  }
}

test "any value gets the nearest of its shortest numerals" (seed: u64) {
  var rng = random.new(seed)
  for _ in 0..6 {
    format = samples.format(edit rng)
    expect_shortest(samples.value(edit rng, format), samples.pick(edit rng, samples.radixes))
  }
}

// A random value seldom has a short numeral, so these start from one.
test "a value that was read from few digits needs no more" (seed: u64) {
  var rng = random.new(seed)
  for _ in 0..6 {
    format = Format { ..samples.format(edit rng), min_exponent: -3000, max_exponent: 3000 }
    radix = samples.pick(edit rng, samples.radixes)
    digits = List.filled_by(rng.between(1, 4), _ => rng.between(1, radix - 1))
    numeral = Numeral { sign: :minus, radix, digits, exponent: rng.between(-30, 30) }
    value = read_numeral(numeral, format).value
    expect shortest_numeral(value, radix) is some(found) and found.digits.size <= digits.size
    expect_shortest(value, radix)
  }
}

test "zero is one digit, and an infinity has none" {
  zero = Numeral { sign: :minus, radix: 7, digits: [0], exponent: 0 }
  expect shortest_numeral(binary64.zero(:minus), 7) == zero
  expect shortest_numeral(binary64.infinity(:plus)) is none
}
