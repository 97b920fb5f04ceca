// Converts between numbers and their digits in a radix that fits in a word. The most significant
// digit comes first.
import ./nat { Nat }

pub fn from_digits(digits: [u64], radix: u64) -> Nat {
  var number = Nat(0)
  for digit in digits { number = number.times_word(radix, digit) }
  number
}
