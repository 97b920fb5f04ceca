// Cases of the digits and the layouts that `print_as` gives.
import radix_float { binary16, binary32, binary64, print, print_as, read }
import ./shorthand { double, exact, inexact }

test "places round the exact value once" {
  expect print_as(double("2.675"), :places(2)) == inexact("2.67")
  expect print_as(double("0.125"), :places(2)) == inexact("0.12")
  expect print_as(double("0.125"), :places(2), rounding: :half_up) == inexact("0.13")
  expect print_as(double("-0.001"), :places(2)) == inexact("-0.00")
  expect print_as(double("-0.001"), :places(2), rounding: :floor) == inexact("-0.01")
  expect print_as(double("0.125"), :places(5)) == exact("0.12500")
  expect print_as(double("2.5"), :places(0)) == inexact("2")
  expect print_as(double("1e23"), :places(0)) == exact("99999999999999991611392")
  expect print_as(double("90.25"), :places(2), 60) == exact("1:30.15:0")
  expect print_as(double("-0"), :places(2)) == exact("-0.00")
}

test "exactly the chosen digits are given, even after a carry" {
  expect print_as(double("999.96"), :significant(4)) == inexact("1000")
  expect print_as(double("999.96"), :significant(4), layout: :scientific) == inexact("1.000e3")
  expect print_as(double("999.96"), :significant(1)) == inexact("1e3")
  expect print_as(double("999.96"), :significant(1), layout: :plain) == inexact("1000")
  expect print_as(double("0.09996"), :significant(3)) == inexact("0.100")
  expect print_as(double("1.5"), :significant(4)) == exact("1.500")
  expect print_as(double("0"), :significant(3)) == exact("0.00")
  expect print_as(double("0"), :significant(3), layout: :scientific) == exact("0.00e0")
}

test "a carry in a large radix leaves a shorter text" {
  value = double("59.9999")
  expect print_as(value, :significant(3), 60, limit: each(5, 100)) == inexact("1:0.0")
  expect print_as(value, :significant(3), 60, layout: :scientific) == inexact("1.0:0@1")
  expect print_as(value, :significant(3), 60, :down) == inexact("59.59:59")
  expect print_as(value, :significant(3), 60, :down, limit: 5) fails :too_long
}

test "digits can be chosen in other radixes" {
  tenth = double("0.1")
  expect print_as(tenth, :exact, 16) == exact("0.1999999999999a")
  expect print_as(tenth, :exact, 16, layout: :scientific) == exact("1.999999999999a@-1")
  expect print_as(tenth, :places(3), 6) == inexact("0.034")
}

test "a negative tie goes where its mode says" {
  rounding = each(Round.all)
  expected = if rounding is :half_up | :up | :floor { "-3" } else { "-2" }
  expect print_as(double("-2.5"), :places(0), rounding: rounding) == inexact(expected)
}

test "in an odd radix, a tie goes to the even number and not the even digit" {
  expect print_as(double("4.5"), :places(0), 3) == inexact("11")
  expect print_as(double("3.5"), :places(0), 3) == inexact("11")
  expect print_as(double("4.5"), :significant(2), 3) == inexact("11")
}

test "the format's range doesn't limit the text" {
  largest = binary64.largest(:plus)
  expect print_as(largest, :significant(3)) == inexact("1.80e308")
  expect print_as(largest, :significant(3), rounding: :down) == inexact("1.79e308")
}

test "an exact text has all of the value's significant digits" {
  expect print_as(read("65504", binary16).value, :exact) == exact("65504")
  expect print_as(read("0.1", binary32).value, :exact) == exact("0.100000001490116119384765625")
  expect print_as(double("1e22"), :exact, limit: 4) == exact("1e22")
  expect print_as(double("4"), :exact, 3) == exact("11")
  expect print_as(double("-0"), :exact) == exact("-0")
  expect print_as(double("-0"), :exact, layout: :scientific) == exact("-0e0")
}

test "a shortest text has no p exponent, and says whether it's inexact" {
  largest = read("65504", binary16).value
  expect print_as(largest, :shortest) == inexact("65500")
  expect print_as(largest, :shortest, layout: :scientific) == inexact("6.55e4")
  expect print_as(double("1e23"), :shortest, layout: :plain) == inexact("100000000000000000000000")
  expect print_as(double("1.5"), :shortest, 16) == exact("1.8")
  expect print_as(double("1.5"), :shortest, 16, layout: :scientific) == exact("1.8@0")
  expect print(double("1.5"), 16) == "3p-1"
}
