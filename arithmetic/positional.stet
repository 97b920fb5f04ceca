// Converts between numbers and their digits in a radix that fits in a word. The most significant
// digit comes first.
import ./nat { Nat }

pub fn from_digits(digits: [u64], radix: u64) -> Nat {
  var number = Nat(0)
  for digit in digits { number = number.times_word(radix, digit) }
  number
}

// The first digit isn't zero, so zero has no digits.
pub fn to_digits(number: Nat, radix: u64) -> List<u64> {
  require radix >= 2

  var digits = List<u64>(), rest = number
  while not rest.is_zero() {
    (quotient, digit) = rest.divided_by_word(radix)
    digits.push(digit)
    rest = quotient
  }

  digits.reverse()
  digits
}
