// Converts between numbers and their digits in a radix that fits in a word. The most significant
// digit comes first. A long number is split in two, which leaves most of the work to a few large
// multiplications or divisions.
part proofs/positional

import ./bits
import ./fraction
import ./nat { Nat }

// With no more digits than this, it's faster to take them one at a time.
const short_size = 32

// The whole number that some digits stand for.
pub spec fn number_of(digits: [Int], radix: Int) -> Int {
  last = digits.last() else return 0
  number_of(digits[..digits.size - 1], radix) * radix + last
}

pub spec fn are_digits(digits: [Int], radix: Int) -> Bool {
  every i in 0..digits.size { 0 <= digits[i] < radix }
}

spec fn are_splitting_powers(powers: [Nat], radix: Int) -> Bool {
  every level in 0..powers.size { powers[level].value() == radix.power(1 << level) }
}

pub fn from_digits(digits: [u64], radix: u64) -> Nat {
  claim result.value() == number_of(digits, radix)

  joined(digits, radix, splitting_powers(radix, digits.size))
}

// The first digit isn't zero, so zero has no digits.
pub fn to_digits(number: Nat, radix: u64) -> List<u64> {
  require radix >= 2

  claim number_of(result, radix) == number.value() and are_digits(result, radix)

  var digits = List.filled(number.bit_width().ceil_div(radix.bit_width() - 1), u64(0))
  proof digits_have_room(number.value(), number.bit_width(), radix, digits.size)
  split(edit digits, number, radix, splitting_powers(radix, digits.size))
  zeros = digits.find_where(digit => digit != 0) else digits.size
  proof zeros_in_front(digits, radix, zeros)
  digits.remove_range(0, zeros)
  digits
}

// Returns radix^(2^level) for each level at which a number of `size` digits may be split.
fn splitting_powers(radix: u64, size: Int) -> List<Nat> {
  claim are_splitting_powers(result, radix)

  if size <= short_size { return [] }

  var powers: List<Nat> = [Nat(radix)]
  for level in 0..top_level(size) {
    proof power_of_sum(radix, 1 << level, 1 << level)
    powers.push(powers[level].times(powers[level]))
  }

  powers
}

// The last 2^level digits are split off, which is as many as can be while some are left.
fn top_level(size: Int) -> Int { (size - 1).bit_width() - 1 }

// allow(may-not-terminate): each part is split at a lower level than the whole was.
fn joined(digits: [u64], radix: u64, powers: [Nat]) -> Nat {
  proved require are_splitting_powers(powers, radix)

  claim result.value() == number_of(digits, radix)

  if digits.size <= short_size {
    var number = Nat(0)
    for digit in digits { number = number.times_word(radix, digit) }

    return number
  }

  level = top_level(digits.size)
  cut = digits.size - (1 << level)
  high = joined(digits[..cut], radix, powers)
  proof split_digits(digits, radix, cut)
  high.times(powers[level]).plus(joined(digits[cut..], radix, powers))
}

// Fills `digits`, which has room for the number, with zeros in front.
// allow(may-not-terminate): each part is split at a lower level than the whole was.
fn split(edit digits: [u64], take number: Nat, radix: u64, powers: [Nat]) {
  spec whole = (old number).value()

  proved require radix >= 2,
    are_splitting_powers(powers, radix),
    whole < Int(radix).power(digits.size)

  claim number_of(digits, radix) == whole and are_digits(digits, radix)

  if digits.size <= short_size {
    var rest = number
    for i in reverse 0..digits.size {
      invariant rest.value() * Int(radix).power(digits.size - i) + number_of(digits[i..], radix)
        == whole
      invariant rest.value() < Int(radix).power(i) and are_digits(digits[i..], radix)

      (rest, digits[i]) = rest.divided_by_word(radix)
      proof digit_in_front(digits[i..], radix, rest.value(), i)
    }

    return
  }

  level = top_level(digits.size)
  cut = digits.size - (1 << level)
  (high, low) = number.divided_by(powers[level])
  proof power_of_sum(radix, cut, 1 << level)
  split(edit digits[..cut], high, radix, powers)
  split(edit digits[cut..], low, radix, powers)
  proof split_digits(digits, radix, cut)
}
