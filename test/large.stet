// Runs very long literals, very high precisions and very wide ranges through the package. Each case
// has an answer that's known without it, and has to finish far sooner than a careless method would.
import radix_float { DigitChoice, Float, Format, InvalidLiteral, Nat, Refusal, binary64 }
import radix_float { print, print_as, read }
import ../tests/samples { widest }
import ./checks { ensure }

const long = 1_000_000
const time_limit = 20s

fn check(name: Str, is_right: fn() -> Bool fails InvalidLiteral | Refusal) {
  start = Clock.monotonic()
  passed = is_right()
  elapsed = Clock.monotonic() - start
  Console.print("{name}: {if passed { "right" } else { "WRONG" }}, in {elapsed}")
  ensure(name, passed)
  ensure(name, elapsed <= time_limit, "it took more than {time_limit}")
}

fn reprinted(text: Str, format: Format, radix: Int = 10) -> Text {
  print(read(text, format, radix).value, radix)
}

fn check_long_literals() {
  (zeros, ones, nines) = ("0".repeat(long), "1".repeat(long), "9".repeat(long))
  check("many digits", () => reprinted("0.{ones}", binary64) == "0.1111111111111111")
  check("a tie that the last digit breaks", () => {
    reprinted("9007199254740993.{zeros}1", binary64) == "9007199254740994"
  })

  check("just below a tie", () => {
    reprinted("9007199254740994.{nines}", binary64) == "9007199254740994"
  })

  // In radix 3, one half is 0.111… without end, so every digit here matters.
  integers = Format { precision: 53, min_exponent: 52, max_exponent: 52 }
  check("just below an endless tie", () => reprinted("1.{ones}", integers, 3) == "1")
  check("just above an endless tie", () => reprinted("0.{ones}2", integers, 3) == "1")
}

// README.md offers this length as one at which the slowest literals are quick.
fn check_slowest_literals() {
  size = 30_000
  check("every letter matters", () => {
    read("0.{"h".repeat(size)}", binary64, 35).value == read("0.5", binary64).value
  })

  check("every wide digit matters", () => {
    ones = "0.1{":1".repeat(size / 2)}"
    read(ones, binary64, (1 << 62) + 1).value == binary64.round(:plus, Nat(1), -62).value
  })

  wide = widest(53)
  far = wide.round(:plus, Nat(1), 1_000_000_000_000_000).value
  for radix in [10, 35] {
    check("every digit of a far power matters", () => {
      read(print_as(far, :significant(size), radix).text, wide, radix).value == far
    })
  }
}

fn check_far_exponents() {
  nines = "9".repeat(long)
  vast = widest(1 << 50)
  check("a long exponent", () => read("1e{nines}", vast).did_overflow)
  check("many digits, far too large", () => read(nines, binary64).did_overflow)
  check("many digits, far too small", () => read("{nines}e-{nines}", vast).is_inexact)
  check("a far exponent that's in range", () => {
    reprinted("1.25e-300000000000000", widest(64)) == "1.25e-300000000000000"
  })
}

fn check_high_precision() {
  format = widest(1_000_000)
  digits = "1.{"234567891".repeat(33_000)}"
  check("a million bits, few digits", () => reprinted("0.1", format) == "0.1")
  check("a million bits, many digits", () => reprinted(digits, format) == digits)
  check("a million bits, far exponent", () => {
    reprinted("{digits}e-9000000000", format) == "{digits}e-9000000000"
  })
}

fn check_long_texts() {
  half = read("0.5", binary64).value
  check("a million places, mostly zeros", () => {
    print_as(half, :places(long - 2)).text == "0.5{"0".repeat(long - 3)}"
  })

  check("a million places that never end", () => {
    print_as(half, :places(long - 2), 3, :down).text == "0.{"1".repeat(long - 2)}"
  })

  check("a million unsigned zeros", () => {
    tiny = read("-1e-{2 * long}", widest(53)).value
    print_as(tiny, :places(long - 2), unsigned_zeros: true).text == "0.{"0".repeat(long - 2)}"
  })

  check("half a million wide places, mostly zeros", () => {
    print_as(half, :places(499_000), 1 << 62).text == "0.{1 << 61}{":0".repeat(498_999)}"
  })
}

fn is_too_long(value: Float, choice: DigitChoice, radix: Int, limit: Int = long) -> Bool {
  _ = print_as(value, choice, radix, limit: limit) catch refusal { return refusal == :too_long }
  false
}

// Each of these would take minutes if all its digits were worked out first.
fn check_refusals() {
  tenth = read("0.1", binary64).value
  check("too many wide places", () => is_too_long(tenth, :places(450_000), Int.max_value()))
  check("too many wide digits", () => is_too_long(tenth, :significant(450_000), Int.max_value()))

  bits = 100_000_000
  format = widest(bits)
  above_one = Nat(1).shifted(bits - 1).plus(Nat(1))
  for exponent in [1 - bits, 0, bits] {
    value = format.round(:plus, above_one, exponent).value
    check("too many exact digits", () => is_too_long(value, :exact, 10, 1000))
    check("too many shortest digits", () => is_too_long(value, :shortest, 10, 1000))
  }

  below_one = format.round(:plus, Nat(1).shifted(bits).minus(Nat(1)), -bits).value
  check("too many shortest nines", () => is_too_long(below_one, :shortest, 10, 1000))
}

fn main() {
  check_long_literals()
  check_slowest_literals()
  check_far_exponents()
  check_high_precision()
  check_long_texts()
  check_refusals()
}
