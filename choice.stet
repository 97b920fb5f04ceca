// What a caller can ask of `print_as`, and what it answers.

// Which digits to print.
pub type DigitChoice = significant(Int) | places(Int) | exact | shortest

// `is_inexact` says whether the text's number differs from the value.
pub data Printed { text: Text, is_inexact: Bool }

// If several of these apply, the first is named.
pub table Refusal | description: Str {
  count_too_small | "the count of digits or places is too small"
  endless_digits  | "the value's digits never end in this radix"
  too_long        | "the text would be longer than the limit"
}

pub Refusal is Shown {
  fn text(self) -> Text { @description }
}

pub fn DigitChoice.has_too_small_count(self) -> Bool {
  match self {
    :significant(count) => count < 1
    :places(count) => count < 0
    :exact | :shortest => false
  }
}
