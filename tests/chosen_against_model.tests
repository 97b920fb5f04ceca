// Compares `print_as` with the plain version in print_model.tests.
import radix_float { DigitChoice, Float, Format, Layout, Nat, Numeral, Sign }
import radix_float { print_as, read, read_numeral }
import random
import ./print_model
import ./samples
import ./shorthand { inexact }

// The text also has to be a literal, be given under a limit of its length, and be refused under
// less. That's tried with unsigned zeros and without.
fn expect_as_modeled(
  value: Float,
  choice: DigitChoice,
  radix: Int,
  rounding: Round,
  layout: Layout,
) {
  for unsigned in [false, true] {
    expected = print_model.print_as(
      value, choice, radix, rounding, layout, unsigned,
    ) catch refusal {
      expect refusal == :endless_digits
      expect print_as(
        value,
        choice,
        radix,
        rounding,
        layout,
        unsigned_zeros: unsigned,
      ) fails :endless_digits
      continue
    }

    size = expected.text.size
    expect print_as(value, choice, radix, rounding, layout, size, unsigned) == expected
    expect print_as(value, choice, radix, rounding, layout, size - 1, unsigned) fails :too_long
    back = read(expected.text, value.format, radix).value
    if choice is :exact | :shortest { expect back == value }
  }
}

test "every value of a tiny format is printed as the model prints it" {
  format = Format { precision: 3, min_exponent: -4, max_exponent: 7 }
  (radix, rounding, layout) = (each(2, 3, 10, 12, 37), each(Round.all), each(Layout.all))
  for exponent in format.lowest_exponent()..=format.highest_exponent() {
    for significand in (if exponent == format.lowest_exponent() { 0 } else { 4 })..8 {
      for sign in Sign.all {
        value = format.exact(sign, Nat(u64(significand)), exponent) else panic("the value fits")
        expect_as_modeled(value, :exact, radix, rounding, layout)
        expect_as_modeled(value, :shortest, radix, rounding, layout)
        for count in 0..3 {
          expect_as_modeled(value, :places(count), radix, rounding, :scientific)
          expect_as_modeled(value, :significant(count + 1), radix, rounding, layout)
        }
      }
    }
  }
}

test "any value is printed as the model prints it" (seed: u64) {
  var rng = random.new(seed)
  for _ in 0..6 {
    value = samples.value(edit rng, samples.format(edit rng))
    count = rng.below(samples.pick(edit rng, [4, 25, 150]))
    choice = samples.pick(edit rng, [
      DigitChoice.significant(count + 1),
      :places(count),
      :exact,
      :shortest,
    ])
    radix = samples.pick(edit rng, samples.radixes)
    rounding = samples.pick(edit rng, Round.all)
    expect_as_modeled(value, choice, radix, rounding, samples.pick(edit rng, Layout.all))
  }
}

// A run of the largest digit takes many characters, and a carry turns it into zeros that take few.
test "a text that a carry or an early end makes short isn't refused for its first digits" {
  format = Format { precision: 3000, min_exponent: -9000, max_exponent: 9000 }
  radix = each(10, 1000, 1 << 32, Int.max_value())
  short = read("7@{each(-20, 0, 40)}", format, radix, each(Round.down, :up)).value
  below_one = try format.exact(:plus, Nat(1).shifted(3000).minus(Nat(1)), -3000)
  for value in [short, below_one] {
    for choice in [DigitChoice.significant(40), :places(40), :exact, :shortest] {
      expect_as_modeled(value, choice, radix, :half_even, :automatic)
    }
  }
}

// These are long enough to be sampled. Digits such as 10 get narrower if the value is just below.
test "a long text beside a shorter number is only refused when it's over" (seed: u64) {
  var rng = random.new(seed)
  radix = samples.pick(edit rng, [10, 16, 35, 37, 1000, 1 << 32, 3 << 60, Int.max_value()])
  format = Format { precision: rng.between(1100, 2500), min_exponent: -9000, max_exponent: 9000 }
  size = format.precision / radix.bit_width()
  digits = List.filled_by(1 + rng.below(samples.pick(edit rng, [3, size / 2])), _ => {
    samples.pick(edit rng, [1, min(10, radix - 1), radix - 1, rng.below(radix)])
  })

  exponent = samples.pick(edit rng, [0, -digits.size, rng.between(-size, 2 * size)])
  numeral = Numeral { sign: :plus, radix, digits, exponent }
  value = read_numeral(numeral, format, samples.pick(edit rng, Round.all)).value
  count = rng.between(16, size * 3 / 2)
  for choice in [DigitChoice.significant(count), :places(count), :exact, :shortest] {
    rounding = samples.pick(edit rng, Round.all)
    expect_as_modeled(value, choice, radix, rounding, samples.pick(edit rng, Layout.all))
  }
}

// 10^100 is 5^100 * 2^100, which lies halfway between two values of this precision.
test "a shortest text that's a tie isn't refused for the value's own digits" {
  format = Format { precision: 232, min_exponent: -9000, max_exponent: 9000 }
  for exponent in 90..110 {
    for rounding in [Round.down, :up] {
      value = read("1e{exponent}", format, 10, rounding).value
      expect_as_modeled(value, :shortest, 10, :half_even, :automatic)
    }
  }

  tie = read("1e100", format).value
  expect print_as(tie, :shortest, limit: 5) == inexact("1e100")
}
