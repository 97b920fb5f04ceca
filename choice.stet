// What a caller can ask of `print_as`, and what it answers.
import ./arithmetic/fraction
import ./float { Float }
import ./grammar { Written }
import ./rounding as rules
import ./writer { Layout }

// Which digits to print.
pub type DigitChoice = significant(Int) | places(Int) | exact | shortest

// `is_inexact` says whether the text's number differs from the value.
pub data Printed { text: Text, is_inexact: Bool }

// If several of these apply, the first is named.
pub table Refusal | description: Str {
  count_too_small | "the count of digits or places is too small"
  endless_digits  | "the value's digits never end in this radix"
  too_long        | "the text would be longer than the limit"
}

pub Refusal is Shown {
  fn text(self) -> Text { @description }
}

pub fn DigitChoice.has_too_small_count(self) -> Bool {
  match self {
    :significant(count) => count < 1
    :places(count) => count < 0
    :exact | :shortest => false
  }
}

// Places are counted from the point, so they're plain whatever layout was asked for.
internal fn DigitChoice.layout_for(self, asked: Layout) -> Layout {
  if self is :places(_) { :plain } else { asked }
}

// Whether unsigned zeros apply to these digits. An exact or shortest text has to read back as the
// identical value, so it needs its sign even for a zero.
pub fn DigitChoice.may_drop_sign(self, digits: [Int]) -> Bool {
  match self {
    :significant(_) | :places(_) => digits.all(digit => digit == 0)
    :exact | :shortest => false
  }
}

// Whether a literal is what this choice asks of a finite value.
internal spec fn DigitChoice.is_met_by(
  self,
  written: Written,
  value: Float,
  radix: Int,
  rounding: Round,
) -> Bool {
  require radix >= 2

  :finite(significand, exponent) = value.magnitude else return false
  size = fraction.scaled(significand.value(), 2, exponent)
  match self {
    :significant(count) =>
      rules.rounds_to_digits(size, written.size(radix), radix, count, value.sign, rounding)
    :places(count) => written.places == count
      and written.exponent == 0
      and rules.rounds_to_place(size, written.number, radix, -count, value.sign, rounding)
    :exact => value.is_exactly(written.size(radix))
    :shortest => value.is_nearest_to(written.size(radix))
  }
}

// The sign that a finite value's literal should have.
internal spec fn DigitChoice.sign_for(
  self,
  written: Written,
  value: Float,
  unsigned_zeros: Bool,
) -> rules.Sign {
  is_chosen_zero = self is :significant(_) | :places(_) and written.number == 0
  if unsigned_zeros and is_chosen_zero { :plus } else { value.sign }
}
