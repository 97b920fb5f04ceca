// A slow and plain version of `print_as`, written from README.md's words, on exact fractions.
import big
import radix_float { DigitChoice, Float, Layout, Numeral, Printed, Refusal, Sign, shortest_numeral }
import ./model
import ./model { Fraction }

// The number steps * radix^place, which is written with all its digits down to that place.
data Steps { steps: big.Nat, place: Int }

// The value has to be finite.
pub fn print_as(
  value: Float,
  choice: DigitChoice,
  radix: Int,
  rounding: Round,
  layout: Layout,
  unsigned_zeros: Bool,
) -> Printed {
  (significand, exponent) = model.finite_part(value) else panic("the value is finite")
  exact = model.whole(significand).times_power(2, exponent)
  number = match choice {
    :significant(count) => significant(exact, value.sign, radix, count, rounding)
    :places(count) => round(exact, value.sign, radix, -count, rounding)
    :exact => all_digits(exact, radix)
    :shortest => shortest(value, radix)
  }

  (flat, raised) = (plain(number, radix), scientific(number, radix))
  is_plain =
    choice is :places(_) or layout == :plain or (layout == :automatic and flat.size <= raised.size)
  unsigned = if is_plain { flat } else { raised }
  must_read_back = choice is :exact | :shortest
  is_unsigned_zero = unsigned_zeros and number.steps.is_zero() and not must_read_back

  Printed {
    text: "{if value.sign == :minus and not is_unsigned_zero { "-" } else { "" }}{unsigned}",
    is_inexact: model.whole(number.steps).times_power(radix, number.place).compare(exact) != 0,
  }
}

fn round(exact: Fraction, sign: Sign, radix: Int, place: Int, rounding: Round) -> Steps {
  units = exact.times_power(radix, -place)
  top = big.Integer.from_sign_and_magnitude(sign == :minus, units.top)
  signed = top.div_rounded(units.bottom.to_integer(), rounding) else panic("the bottom isn't zero")
  Steps { steps: signed.magnitude, place }
}

// Rounds at the place that leaves `count` digits, and writes a carry with one zero less.
fn significant(exact: Fraction, sign: Sign, radix: Int, count: Int, rounding: Round) -> Steps {
  one = model.whole(model.nat(1))
  var first = 0
  while exact.compare(one.times_power(radix, first + 1)) >= 0 { first += 1 }
  while not exact.top.is_zero() and exact.compare(one.times_power(radix, first)) < 0 { first -= 1 }

  number = round(exact, sign, radix, first - count + 1, rounding)
  if number.steps != model.nat(radix).pow(count) { return number }
  Steps { steps: model.nat(radix).pow(count - 1), place: number.place + 1 }
}

// A binary fraction that ends at all does so within as many places as its bottom has bits.
fn all_digits(exact: Fraction, radix: Int) -> Steps {
  if exact.top.is_zero() { return Steps { steps: exact.top, place: 0 } }

  number = round(exact, :plus, radix, -exact.bottom.bit_length(), :down)
  if model.whole(number.steps).times_power(radix, number.place).compare(exact) != 0 {
    fail Refusal.endless_digits
  }

  zeros = model.digits_of(number.steps, radix).reversed().find_where(digit => digit != 0)
    else panic("the number isn't zero")
  round(exact, :plus, radix, number.place + zeros, :down)
}

// README.md says that these are the digits of `shortest_numeral`, which shortest.tests checks.
fn shortest(value: Float, radix: Int) -> Steps {
  numeral = shortest_numeral(value, radix) else panic("the value is finite")
  steps = model.magnitude_of(Numeral { ..numeral, exponent: 0 }).top
  Steps { steps, place: numeral.exponent }
}

fn scientific(number: Steps, radix: Int) -> Text {
  places = if number.steps.is_zero() {
    -number.place
  } else {
    model.digits_of(number.steps, radix).size - 1
  }

  marker = if radix <= 10 { "e" } else { "@" }
  "{with_point(number.steps, radix, places)}{marker}{number.place + places}"
}

fn plain(number: Steps, radix: Int) -> Text {
  whole_steps = number.steps.mul(model.nat(radix).pow(max(number.place, 0)))
  with_point(whole_steps, radix, max(-number.place, 0))
}

// Writes a whole number's digits, with `places` of them after the point and at least one before it.
fn with_point(number: big.Nat, radix: Int, places: Int) -> Text {
  var digits = model.digits_of(number, radix)
  while digits.size <= places { digits.insert(0, 0) }

  whole = spell(digits[..digits.size - places], radix)
  if places == 0 { whole } else { "{whole}.{spell(digits[digits.size - places..], radix)}" }
}

fn spell(digits: [Int], radix: Int) -> Text {
  if radix > 36 { return digits.map(digit => "{digit}").join(":") }
  digits.map(digit => digit.to_radix(radix, 1)).join("")
}
