// Cases of when `print_as` leaves the minus sign off a zero.
import radix_float { DigitChoice, print_as }
import ./shorthand { double, exact, far, inexact, power_of_two }

test "unsigned zeros go by the digits of the negative number, once it's rounded" {
  tiny = double("-0.001")
  expect print_as(tiny, :places(2), unsigned_zeros: true) == inexact("0.00")
  expect print_as(tiny, :places(2), rounding: :floor, unsigned_zeros: true) == inexact("-0.01")
  expect print_as(tiny, :places(2), rounding: :ceiling, unsigned_zeros: true) == inexact("0.00")
  expect print_as(tiny, :places(2), unsigned_zeros: false) == inexact("-0.00")

  half = double("-0.5")
  expect print_as(half, :places(0), unsigned_zeros: true) == inexact("0")
  expect print_as(half, :places(0), rounding: :half_up, unsigned_zeros: true) == inexact("-1")
  expect print_as(double("-0.999"), :places(0), 10, :down, unsigned_zeros: true) == inexact("0")
  expect print_as(double("-0.005"), :places(2), unsigned_zeros: true) == inexact("-0.01")
  expect print_as(double("-0.05"), :places(2), unsigned_zeros: true) == inexact("-0.05")
  expect print_as(power_of_two(-far, :minus), :places(2), unsigned_zeros: true) == inexact("0.00")
}

test "significant digits only lose the sign of minus zero" {
  zero = double("-0")
  expect print_as(zero, :significant(3), unsigned_zeros: true) == exact("0.00")
  expect print_as(zero, :significant(3), layout: :scientific, unsigned_zeros: true)
    == exact("0.00e0")
  expect print_as(double("-0.001"), :significant(1), unsigned_zeros: true) == inexact("-1e-3")
}

test "zeros are unsigned in any radix" {
  expect print_as(double("-0.0001"), :places(2), 60, unsigned_zeros: true) == inexact("0.0:0")
  expect print_as(double("-0.125"), :places(2), 2, unsigned_zeros: true) == inexact("0.00")
  expect print_as(double("-0.0625"), :places(1), 16, unsigned_zeros: true) == exact("-0.1")
}

test "the limit doesn't count a sign that's left off" {
  tiny = double("-0.001")
  expect print_as(tiny, :places(2), limit: 4, unsigned_zeros: true) == inexact("0.00")
  expect print_as(tiny, :places(2), limit: 3, unsigned_zeros: true) fails :too_long
  expect print_as(tiny, :places(2), limit: 4) fails :too_long
}

test "unsigned zeros leave minus infinity and a positive value alone" {
  expect print_as(double("-inf"), :places(2), unsigned_zeros: true) == exact("-inf")
  expect print_as(double("0.001"), :places(2), unsigned_zeros: true) == inexact("0.00")
}

test "an exact or shortest minus zero keeps its sign, so that it reads back" {
  choice: DigitChoice = each(:exact, :shortest)
  expect print_as(double("-0"), choice, unsigned_zeros: true) == exact("-0")
  expect print_as(double("-0"), choice, layout: :scientific, unsigned_zeros: true) == exact("-0e0")
  expect print_as(double("-0"), choice, limit: 1, unsigned_zeros: true) fails :too_long
}
