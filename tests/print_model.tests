// A slow and plain version of `print_as`, written from the ticket's words, on exact fractions.
import big
import radix_float { DigitChoice, Float, Printed, Sign }
import ./model
import ./model { Fraction }

// The number steps * radix^place, which is written with all its digits down to that place.
data Steps { steps: big.Nat, place: Int }

// The value has to be finite.
pub fn print_as(value: Float, choice: DigitChoice, radix: Int, rounding: Round) -> Printed {
  (significand, exponent) = model.finite_part(value) else panic("the value is finite")
  exact = model.whole(significand).times_power(2, exponent)
  number = match choice {
    :places(count) => round(exact, value.sign, radix, -count, rounding)
  }

  Printed {
    text: "{if value.sign == :minus { "-" } else { "" }}{plain(number, radix)}",
    is_inexact: model.whole(number.steps).times_power(radix, number.place).compare(exact) != 0,
  }
}

fn round(exact: Fraction, sign: Sign, radix: Int, place: Int, rounding: Round) -> Steps {
  units = exact.times_power(radix, -place)
  top = big.Integer.from_sign_and_magnitude(sign == :minus, units.top)
  signed = top.div_rounded(units.bottom.to_integer(), rounding) else panic("the bottom isn't zero")
  Steps { steps: signed.magnitude, place }
}

fn plain(number: Steps, radix: Int) -> Text {
  whole_steps = number.steps.mul(model.nat(radix).pow(max(number.place, 0)))
  with_point(whole_steps, radix, max(-number.place, 0))
}

// Writes a whole number's digits, with `places` of them after the point and at least one before it.
fn with_point(number: big.Nat, radix: Int, places: Int) -> Text {
  var digits = model.digits_of(number, radix)
  while digits.size <= places { digits.insert(0, 0) }

  whole = spell(digits[..digits.size - places], radix)
  if places == 0 { whole } else { "{whole}.{spell(digits[digits.size - places..], radix)}" }
}

fn spell(digits: [Int], radix: Int) -> Text {
  if radix > 36 { return digits.map(digit => "{digit}").join(":") }
  digits.map(digit => digit.to_radix(radix, 1)).join("")
}
