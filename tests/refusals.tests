// Cases of what `print_as` refuses, and of texts that only just fit their limit. longest.tests has
// the texts that are too long under any limit.
import radix_float { DigitChoice, Format, Layout, Nat, print_as }
import ./shorthand { double, exact, far, inexact, power_of_two }

test "a count that's too small is refused first" {
  value = double(each("1.5", "0", "inf"))
  choice: DigitChoice = each(:significant(0), :places(-1), :places(Int.min_value()))
  expect print_as(value, choice, limit: each(0, 100)) fails :count_too_small
}

test "digits that never end are refused, before their length is" {
  value = each(double("4.5"), power_of_two(-far))
  expect print_as(
    value,
    :exact,
    3,
    layout: each(Layout.all),
    limit: each(0, 100),
  ) fails :endless_digits
}

test "a text of just the limit's length is given" {
  least = double("5e-324")
  plain = print_as(least, :exact, layout: :plain, limit: 1076).text
  expect plain.size == 1076 and plain.ends_with("533447265625")
  expect print_as(least, :exact, layout: :plain, limit: 1075) fails :too_long
  expect print_as(least, :exact, limit: each(1075, 1076)).text.size == 757
}

// 5^100 * 2^2000 has 672 digits, and the last 100 are zeros.
test "the zeros that end a whole number only count if they're written" {
  var fives = Nat(1)
  for _ in 0..100 { fives = fives.times_word(5) }
  format = Format { precision: 233, min_exponent: -9000, max_exponent: 9000 }
  value = format.exact(:plus, fives, 2000) else panic("the value fits")

  text = print_as(value, :exact, limit: 577).text
  expect text.size == 577
  expect text.starts_with("9.05715419586078") and text.ends_with("3763837128933376e671")
  expect print_as(value, :exact, limit: 576) fails :too_long
  expect print_as(value, :exact, layout: :plain, limit: 672).text.size == 672
  expect print_as(value, :exact, layout: :plain, limit: 671) fails :too_long
}

test "an infinity is exact, and is held to the limit" {
  expect print_as(double("-inf"), :places(2)) == exact("-inf")
  expect print_as(double("inf"), :places(Int.max_value()), 60) == exact("@inf@")
  expect print_as(double("-inf"), :places(2), limit: 4) == exact("-inf")
  expect print_as(double("-inf"), :places(2), limit: 3) fails :too_long
}

test "the default limit is a million characters" {
  expected = exact("1.5{"0".repeat(999_997)}")
  expect print_as(double("1.5"), :places(999_998)) == expected
  expect print_as(double("1.5"), :places(999_998), limit: Int.max_value()) == expected
  expect print_as(double("1.5"), :places(999_998), limit: 999_999) fails :too_long
  expect print_as(double("-1.5"), :places(999_997)).text.size == 1_000_000
  expect print_as(double("-1.5"), :places(999_998)) fails :too_long
}

test "far exponents are settled at once" {
  expect print_as(power_of_two(far), :significant(5)) == inexact("1.5675e301029995663981")
  expect print_as(power_of_two(far), :significant(5), layout: :plain) fails :too_long
  expect print_as(power_of_two(-far), :significant(999_000), layout: :plain) fails :too_long
  expect print_as(power_of_two(each(far, -far)), :exact) fails :too_long
  expect print_as(power_of_two(far), :exact, 16) == exact("1@250000000000000")
  expect print_as(power_of_two(far), :exact, 16, layout: :plain) fails :too_long
  expect print_as(power_of_two(each(far, -far)), :shortest, layout: :plain) fails :too_long
  expect print_as(power_of_two(far), :places(2)) fails :too_long
  expect print_as(power_of_two(-far), :places(2)) == inexact("0.00")
  expect print_as(power_of_two(-far), :places(2), rounding: :up) == inexact("0.01")
}

fn shown_refusal(choice: DigitChoice, radix: Int, limit: Int) -> Text? {
  _ = print_as(double("0.5"), choice, radix, limit: limit) catch refusal { return "{refusal}" }
  none
}

test shown_refusal {
  :significant(0), 10, 100 => "the count of digits or places is too small"
  :exact, 3, 100           => "the value's digits never end in this radix"
  :exact, 10, 2            => "the text would be longer than the limit"
}
