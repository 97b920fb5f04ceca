// The ticket's cases for `print_as`, and its comparison with a plain model.
import radix_float {
  DigitChoice, Float, Format, Layout, Nat, Printed, Sign, binary64, print_as, read,
}
import radix_float { Numeral, binary16, binary32, print, read_numeral }
import random
import ./print_model
import ./samples

const wide = Format { precision: 53, min_exponent: -(1 << 50), max_exponent: 1 << 50 }
const far = 1_000_000_000_000_000

fn double(text: Str) -> Float { read(text, binary64).value }

fn power_of_two(exponent: Int, sign: Sign = :plus) -> Float {
  wide.exact(sign, Nat(1), exponent) else panic("the power is in range")
}

fn exact(text: Str) -> Printed { Printed { text, is_inexact: false } }

fn inexact(text: Str) -> Printed { Printed { text, is_inexact: true } }

test "places round the exact value once" {
  expect print_as(double("2.675"), :places(2)) == inexact("2.67")
  expect print_as(double("0.125"), :places(2)) == inexact("0.12")
  expect print_as(double("0.125"), :places(2), rounding: :half_up) == inexact("0.13")
  expect print_as(double("-0.001"), :places(2)) == inexact("-0.00")
  expect print_as(double("-0.001"), :places(2), rounding: :floor) == inexact("-0.01")
  expect print_as(double("0.125"), :places(5)) == exact("0.12500")
  expect print_as(double("2.5"), :places(0)) == inexact("2")
  expect print_as(double("1e23"), :places(0)) == exact("99999999999999991611392")
  expect print_as(double("90.25"), :places(2), 60) == exact("1:30.15:0")
  expect print_as(double("-0"), :places(2)) == exact("-0.00")
}

test "exactly the chosen digits are given, even after a carry" {
  expect print_as(double("999.96"), :significant(4)) == inexact("1000")
  expect print_as(double("999.96"), :significant(4), layout: :scientific) == inexact("1.000e3")
  expect print_as(double("999.96"), :significant(1)) == inexact("1e3")
  expect print_as(double("999.96"), :significant(1), layout: :plain) == inexact("1000")
  expect print_as(double("0.09996"), :significant(3)) == inexact("0.100")
  expect print_as(double("1.5"), :significant(4)) == exact("1.500")
  expect print_as(double("0"), :significant(3)) == exact("0.00")
  expect print_as(double("0"), :significant(3), layout: :scientific) == exact("0.00e0")
}

test "a carry in a large radix leaves a shorter text" {
  value = double("59.9999")
  expect print_as(value, :significant(3), 60, limit: each(5, 100)) == inexact("1:0.0")
  expect print_as(value, :significant(3), 60, layout: :scientific) == inexact("1.0:0@1")
  expect print_as(value, :significant(3), 60, :down) == inexact("59.59:59")
  expect print_as(value, :significant(3), 60, :down, limit: 5) fails :too_long
}

test "digits can be chosen in other radixes" {
  tenth = double("0.1")
  expect print_as(tenth, :exact, 16) == exact("0.1999999999999a")
  expect print_as(tenth, :exact, 16, layout: :scientific) == exact("1.999999999999a@-1")
  expect print_as(tenth, :places(3), 6) == inexact("0.034")
}

test "a negative tie goes where its mode says" {
  rounding = each(Round.all)
  expected = if rounding is :half_up | :up | :floor { "-3" } else { "-2" }
  expect print_as(double("-2.5"), :places(0), rounding: rounding) == inexact(expected)
}

test "the format's range doesn't limit the text" {
  largest = binary64.largest(:plus)
  expect print_as(largest, :significant(3)) == inexact("1.80e308")
  expect print_as(largest, :significant(3), rounding: :down) == inexact("1.79e308")
}

test "an exact text has all of the value's significant digits" {
  expect print_as(read("65504", binary16).value, :exact) == exact("65504")
  expect print_as(read("0.1", binary32).value, :exact) == exact("0.100000001490116119384765625")
  expect print_as(double("1e22"), :exact, limit: 4) == exact("1e22")
  expect print_as(double("4"), :exact, 3) == exact("11")
  expect print_as(double("-0"), :exact) == exact("-0")
  expect print_as(double("-0"), :exact, layout: :scientific) == exact("-0e0")
}

test "a shortest text has no p exponent, and says whether it's inexact" {
  largest = read("65504", binary16).value
  expect print_as(largest, :shortest) == inexact("65500")
  expect print_as(largest, :shortest, layout: :scientific) == inexact("6.55e4")
  expect print_as(double("1e23"), :shortest, layout: :plain) == inexact("100000000000000000000000")
  expect print_as(double("1.5"), :shortest, 16) == exact("1.8")
  expect print_as(double("1.5"), :shortest, 16, layout: :scientific) == exact("1.8@0")
  expect print(double("1.5"), 16) == "3p-1"
}

test "digits that never end are refused, before their length is" {
  value = each(double("4.5"), power_of_two(-far))
  expect print_as(
    value,
    :exact,
    3,
    layout: each(Layout.all),
    limit: each(0, 100),
  ) fails :endless_digits
}

test "a text of just the limit's length is given" {
  least = double("5e-324")
  plain = print_as(least, :exact, layout: :plain, limit: 1076).text
  expect plain.size == 1076 and plain.ends_with("533447265625")
  expect print_as(least, :exact, layout: :plain, limit: 1075) fails :too_long
  expect print_as(least, :exact, limit: each(1075, 1076)).text.size == 757
}

// 5^100 * 2^2000 has 672 digits, and the last 100 are zeros.
test "the zeros that end a whole number only count if they're written" {
  var fives = Nat(1)
  for _ in 0..100 { fives = fives.times_word(5) }
  format = Format { precision: 233, min_exponent: -9000, max_exponent: 9000 }
  value = format.exact(:plus, fives, 2000) else panic("the value fits")

  text = print_as(value, :exact, limit: 577).text
  expect text.size == 577
  expect text.starts_with("9.05715419586078") and text.ends_with("3763837128933376e671")
  expect print_as(value, :exact, limit: 576) fails :too_long
  expect print_as(value, :exact, layout: :plain, limit: 672).text.size == 672
  expect print_as(value, :exact, layout: :plain, limit: 671) fails :too_long
}

fn shown_refusal(choice: DigitChoice, radix: Int, limit: Int) -> Text? {
  _ = print_as(double("0.5"), choice, radix, limit: limit) catch refusal { return "{refusal}" }
  none
}

test shown_refusal {
  :significant(0), 10, 100 => "the count of digits or places is too small"
  :exact, 3, 100           => "the value's digits never end in this radix"
  :exact, 10, 2            => "the text would be longer than the limit"
}

test "in an odd radix, a tie goes to the even number and not the even digit" {
  expect print_as(double("4.5"), :places(0), 3) == inexact("11")
  expect print_as(double("3.5"), :places(0), 3) == inexact("11")
  expect print_as(double("4.5"), :significant(2), 3) == inexact("11")
}

test "an infinity is exact, and is held to the limit" {
  expect print_as(double("-inf"), :places(2)) == exact("-inf")
  expect print_as(double("inf"), :places(Int.max_value()), 60) == exact("@inf@")
  expect print_as(double("-inf"), :places(2), limit: 4) == exact("-inf")
  expect print_as(double("-inf"), :places(2), limit: 3) fails :too_long
}

test "a count that's too small is refused first" {
  value = double(each("1.5", "0", "inf"))
  choice: DigitChoice = each(:significant(0), :places(-1), :places(Int.min_value()))
  expect print_as(value, choice, limit: each(0, 100)) fails :count_too_small
}

test "a huge count is refused under any limit" {
  value = double(each("1.5", "0", "5e-324"))
  count = each(Int.max_value(), Int.max_value() - 1, 1 << 60)
  limit = each(Int.min_value(), 0, 1_000_000, Int.max_value())
  choice: DigitChoice = each(:significant(count), :places(count))
  expect print_as(value, choice, each(2, 10, 60), limit: limit) fails :too_long
}

test "a text just past 2^48 characters is refused under the largest limit" {
  (literal, choice, layout) = each(
    ("1.5", DigitChoice.places((1 << 48) - 1), Layout.automatic),
    ("0", DigitChoice.places((1 << 48) - 1), Layout.automatic),
    ("-1.5", DigitChoice.places((1 << 48) - 2), Layout.automatic),
    ("1.5", DigitChoice.significant(1 << 48), Layout.automatic),
    ("1.5", DigitChoice.significant((1 << 48) - 2), Layout.scientific),
  )

  expect print_as(double(literal), choice, layout: layout, limit: Int.max_value()) fails :too_long
}

test "the zeros before a text's digits count toward 2^48 characters" {
  (count, limit) = (200_000_000_000_000, Int.max_value())
  tiny = power_of_two(-count)
  expect print_as(tiny, :significant(count), 2, layout: :plain, limit: limit) fails :too_long

  tinier = power_of_two(-300_000_000_000_000)
  expect print_as(tinier, :exact, layout: :plain, limit: limit) fails :too_long
}

test "the default limit is a million characters" {
  expected = exact("1.5{"0".repeat(999_997)}")
  expect print_as(double("1.5"), :places(999_998)) == expected
  expect print_as(double("1.5"), :places(999_998), limit: Int.max_value()) == expected
  expect print_as(double("1.5"), :places(999_998), limit: 999_999) fails :too_long
  expect print_as(double("-1.5"), :places(999_997)).text.size == 1_000_000
  expect print_as(double("-1.5"), :places(999_998)) fails :too_long
}

test "far exponents are settled at once" {
  expect print_as(power_of_two(far), :significant(5)) == inexact("1.5675e301029995663981")
  expect print_as(power_of_two(far), :significant(5), layout: :plain) fails :too_long
  expect print_as(power_of_two(-far), :significant(999_000), layout: :plain) fails :too_long
  expect print_as(power_of_two(each(far, -far)), :exact) fails :too_long
  expect print_as(power_of_two(far), :exact, 16) == exact("1@250000000000000")
  expect print_as(power_of_two(far), :exact, 16, layout: :plain) fails :too_long
  expect print_as(power_of_two(each(far, -far)), :shortest, layout: :plain) fails :too_long
  expect print_as(power_of_two(far), :places(2)) fails :too_long
  expect print_as(power_of_two(-far), :places(2)) == inexact("0.00")
  expect print_as(power_of_two(-far), :places(2), rounding: :up) == inexact("0.01")
}

test "unsigned zeros go by the digits of the negative number, once it's rounded" {
  tiny = double("-0.001")
  expect print_as(tiny, :places(2), unsigned_zeros: true) == inexact("0.00")
  expect print_as(tiny, :places(2), rounding: :floor, unsigned_zeros: true) == inexact("-0.01")
  expect print_as(tiny, :places(2), rounding: :ceiling, unsigned_zeros: true) == inexact("0.00")
  expect print_as(tiny, :places(2), unsigned_zeros: false) == inexact("-0.00")

  half = double("-0.5")
  expect print_as(half, :places(0), unsigned_zeros: true) == inexact("0")
  expect print_as(half, :places(0), rounding: :half_up, unsigned_zeros: true) == inexact("-1")
  expect print_as(double("-0.999"), :places(0), 10, :down, unsigned_zeros: true) == inexact("0")
  expect print_as(double("-0.005"), :places(2), unsigned_zeros: true) == inexact("-0.01")
  expect print_as(double("-0.05"), :places(2), unsigned_zeros: true) == inexact("-0.05")
  expect print_as(power_of_two(-far, :minus), :places(2), unsigned_zeros: true) == inexact("0.00")
}

test "significant digits only lose the sign of minus zero" {
  zero = double("-0")
  expect print_as(zero, :significant(3), unsigned_zeros: true) == exact("0.00")
  expect print_as(zero, :significant(3), layout: :scientific, unsigned_zeros: true)
    == exact("0.00e0")
  expect print_as(double("-0.001"), :significant(1), unsigned_zeros: true) == inexact("-1e-3")
}

test "zeros are unsigned in any radix" {
  expect print_as(double("-0.0001"), :places(2), 60, unsigned_zeros: true) == inexact("0.0:0")
  expect print_as(double("-0.125"), :places(2), 2, unsigned_zeros: true) == inexact("0.00")
  expect print_as(double("-0.0625"), :places(1), 16, unsigned_zeros: true) == exact("-0.1")
}

test "the limit doesn't count a sign that's left off" {
  tiny = double("-0.001")
  expect print_as(tiny, :places(2), limit: 4, unsigned_zeros: true) == inexact("0.00")
  expect print_as(tiny, :places(2), limit: 3, unsigned_zeros: true) fails :too_long
  expect print_as(tiny, :places(2), limit: 4) fails :too_long
}

test "unsigned zeros leave minus infinity and a positive value alone" {
  expect print_as(double("-inf"), :places(2), unsigned_zeros: true) == exact("-inf")
  expect print_as(double("0.001"), :places(2), unsigned_zeros: true) == inexact("0.00")
}

test "an exact or shortest minus zero keeps its sign, so that it reads back" {
  choice: DigitChoice = each(:exact, :shortest)
  expect print_as(double("-0"), choice, unsigned_zeros: true) == exact("-0")
  expect print_as(double("-0"), choice, layout: :scientific, unsigned_zeros: true) == exact("-0e0")
  expect print_as(double("-0"), choice, limit: 1, unsigned_zeros: true) fails :too_long
}

// The text also has to be a literal, be given under a limit of its length, and be refused under
// less. That's tried with unsigned zeros and without.
fn expect_as_modeled(
  value: Float,
  choice: DigitChoice,
  radix: Int,
  rounding: Round,
  layout: Layout,
) {
  for unsigned in [false, true] {
    expected = print_model.print_as(
      value, choice, radix, rounding, layout, unsigned,
    ) catch refusal {
      expect refusal == :endless_digits
      expect print_as(
        value,
        choice,
        radix,
        rounding,
        layout,
        unsigned_zeros: unsigned,
      ) fails :endless_digits
      continue
    }

    size = expected.text.size
    expect print_as(value, choice, radix, rounding, layout, size, unsigned) == expected
    expect print_as(value, choice, radix, rounding, layout, size - 1, unsigned) fails :too_long
    back = read(expected.text, value.format, radix).value
    if choice is :exact | :shortest { expect back == value }
  }
}

test "every value of a tiny format is printed as the model prints it" {
  format = Format { precision: 3, min_exponent: -4, max_exponent: 7 }
  (radix, rounding, layout) = (each(2, 3, 10, 12, 37), each(Round.all), each(Layout.all))
  for exponent in format.lowest_exponent()..=format.highest_exponent() {
    for significand in (if exponent == format.lowest_exponent() { 0 } else { 4 })..8 {
      for sign in Sign.all {
        value = format.exact(sign, Nat(u64(significand)), exponent) else panic("the value fits")
        expect_as_modeled(value, :exact, radix, rounding, layout)
        expect_as_modeled(value, :shortest, radix, rounding, layout)
        for count in 0..3 {
          expect_as_modeled(value, :places(count), radix, rounding, :scientific)
          expect_as_modeled(value, :significant(count + 1), radix, rounding, layout)
        }
      }
    }
  }
}

test "any value is printed as the model prints it" (seed: u64) {
  var rng = random.new(seed)
  for _ in 0..6 {
    value = samples.value(edit rng, samples.format(edit rng))
    count = rng.below(samples.pick(edit rng, [4, 25, 150]))
    choice = samples.pick(edit rng, [
      DigitChoice.significant(count + 1),
      :places(count),
      :exact,
      :shortest,
    ])
    radix = samples.pick(edit rng, samples.radixes)
    rounding = samples.pick(edit rng, Round.all)
    expect_as_modeled(value, choice, radix, rounding, samples.pick(edit rng, Layout.all))
  }
}

// A run of the largest digit takes many characters, and a carry turns it into zeros that take few.
test "a text that a carry or an early end makes short isn't refused for its first digits" {
  format = Format { precision: 3000, min_exponent: -9000, max_exponent: 9000 }
  radix = each(10, 1000, 1 << 32, Int.max_value())
  short = read("7@{each(-20, 0, 40)}", format, radix, each(Round.down, :up)).value
  below_one = try format.exact(:plus, Nat(1).shifted(3000).minus(Nat(1)), -3000)
  for value in [short, below_one] {
    for choice in [DigitChoice.significant(40), :places(40), :exact, :shortest] {
      expect_as_modeled(value, choice, radix, :half_even, :automatic)
    }
  }
}

// These are long enough to be sampled. Digits such as 10 get narrower if the value is just below.
test "a long text beside a shorter number is only refused when it's over" (seed: u64) {
  var rng = random.new(seed)
  radix = samples.pick(edit rng, [10, 16, 35, 37, 1000, 1 << 32, 3 << 60, Int.max_value()])
  format = Format { precision: rng.between(1100, 2500), min_exponent: -9000, max_exponent: 9000 }
  size = format.precision / radix.bit_width()
  digits = List.filled_by(1 + rng.below(samples.pick(edit rng, [3, size / 2])), _ => {
    samples.pick(edit rng, [1, min(10, radix - 1), radix - 1, rng.below(radix)])
  })

  exponent = samples.pick(edit rng, [0, -digits.size, rng.between(-size, 2 * size)])
  numeral = Numeral { sign: :plus, radix, digits, exponent }
  value = read_numeral(numeral, format, samples.pick(edit rng, Round.all)).value
  count = rng.between(16, size * 3 / 2)
  for choice in [DigitChoice.significant(count), :places(count), :exact, :shortest] {
    rounding = samples.pick(edit rng, Round.all)
    expect_as_modeled(value, choice, radix, rounding, samples.pick(edit rng, Layout.all))
  }
}

// 10^100 is 5^100 * 2^100, which lies halfway between two values of this precision.
test "a shortest text that's a tie isn't refused for the value's own digits" {
  format = Format { precision: 232, min_exponent: -9000, max_exponent: 9000 }
  for exponent in 90..110 {
    for rounding in [Round.down, :up] {
      value = read("1e{exponent}", format, 10, rounding).value
      expect_as_modeled(value, :shortest, 10, :half_even, :automatic)
    }
  }

  tie = read("1e100", format).value
  expect print_as(tie, :shortest, limit: 5) == inexact("1e100")
}
