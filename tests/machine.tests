// Compares binary64 in decimal with the language's own reading and printing of an F64.
import radix_float { Nat, binary32, binary64, binary128, from_f64, print, read, to_f64 }
import random

fn expect_same_reading(text: Str) {
  rounded = read(text, binary64)
  expect rounded.did_overflow == (text.to_float() is none)
  if text.to_float() is some(number) { expect to_f64(rounded.value)?.bits() == number.bits() }
}

fn significant_digits(text: Str) -> Text {
  text.cut('e').0.replace(".", "").trim_chars(ascii_set("-0"))
}

fn expect_same_printing(number: F64) {
  text = print(from_f64(number) else panic("the number isn't a NaN"))
  expect text.to_float()?.bits() == number.bits()
  expect significant_digits(text) == significant_digits("{number}")
}

test "literals that have tripped up other readers" {
  expect_same_reading(
    each(
      "2.2250738585072011e-308",
      "2.2250738585072012e-308",
      "2.4703282292062327e-324",
      "2.4703282292062328e-324",
      "1.7976931348623158e308",
      "1.7976931348623159e308",
      "9007199254740993",
      "9007199254740993.000000000000000000000001",
      "1e23",
      "8.41e21",
      "1.00000000000000011102230246251565404236316680908203125",
      "-0.0",
      "7.038531e-26",
    )
  )
}

test "any decimal literal is read as the language reads it" (seed: u64) {
  var rng = random.new(seed)
  for _ in 0..50 {
    whole = rng.next() >> rng.below(64)
    expect_same_reading("{whole}e{rng.between(-345, 310)}")
    expect_same_reading("{whole}.{rng.below(1000)}e{rng.between(-30, 30)}")
  }
}

test "any F64 gets the digits that the language gives it" (seed: u64) {
  var rng = random.new(seed)
  for _ in 0..50 {
    number = F64.from_bits(rng.next())
    if number.is_finite() { expect_same_printing(number) }
    expect_same_printing(F64(rng.below(1_000_000)) / 1000.0)
  }
}

test "every power of two gets the digits that the language gives it" {
  for biased in 1..2047 { expect_same_printing(F64.from_bits(u64(biased) << 52)) }
  for place in 0..52 { expect_same_printing(F64.from_bits(u64(1) << place)) }
}

test "an F64 comes back with the same bits" (number: F64) {
  expect (from_f64(number) is none) == number.is_nan()
  if from_f64(number) is some(value) { expect to_f64(value)?.bits() == number.bits() }
}

test "a value only becomes an F64 if nothing is lost" {
  expect to_f64(try binary32.exact(:minus, Nat(3), -1)) == -1.5
  expect to_f64(binary32.infinity(:minus)) == -F64.infinity()
  expect to_f64(read("0.1", binary128).value) is none
  expect to_f64(read("1e400", binary128).value) is none
}
