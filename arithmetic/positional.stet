// Converts between numbers and their digits in a radix that fits in a word. The most significant
// digit comes first. A long number is split in two, which leaves most of the work to a few large
// multiplications or divisions.
import ./nat { Nat }

// With no more digits than this, it's faster to take them one at a time.
const short_size = 32

pub fn from_digits(digits: [u64], radix: u64) -> Nat {
  joined(digits, radix, splitting_powers(radix, digits.size))
}

// The first digit isn't zero, so zero has no digits.
pub fn to_digits(number: Nat, radix: u64) -> List<u64> {
  require radix >= 2

  var digits = List.filled(number.bit_width().ceil_div(radix.bit_width() - 1), u64(0))
  split(edit digits, number, radix, splitting_powers(radix, digits.size))
  digits.remove_range(0, digits.find_where(digit => digit != 0) else digits.size)
  digits
}

// Returns radix^(2^level) for each level at which a number of `size` digits may be split.
fn splitting_powers(radix: u64, size: Int) -> List<Nat> {
  if size <= short_size { return [] }

  var powers: List<Nat> = [Nat(radix)]
  for level in 0..top_level(size) { powers.push(powers[level].times(powers[level])) }
  powers
}

// The last 2^level digits are split off, which is as many as can be while some are left.
fn top_level(size: Int) -> Int { (size - 1).bit_width() - 1 }

// allow(may-not-terminate): each part is split at a lower level than the whole was.
fn joined(digits: [u64], radix: u64, powers: [Nat]) -> Nat {
  if digits.size <= short_size {
    var number = Nat(0)
    for digit in digits { number = number.times_word(radix, digit) }
    return number
  }

  level = top_level(digits.size)
  cut = digits.size - (1 << level)
  high = joined(digits[..cut], radix, powers)
  high.times(powers[level]).plus(joined(digits[cut..], radix, powers))
}

// Fills `digits`, which has room for the number, with zeros in front.
// allow(may-not-terminate): each part is split at a lower level than the whole was.
fn split(edit digits: [u64], take number: Nat, radix: u64, powers: [Nat]) {
  if digits.size <= short_size {
    var rest = number
    for i in reverse 0..digits.size { (rest, digits[i]) = rest.divided_by_word(radix) }
    return
  }

  level = top_level(digits.size)
  cut = digits.size - (1 << level)
  (high, low) = number.divided_by(powers[level])
  split(edit digits[..cut], high, radix, powers)
  split(edit digits[cut..], low, radix, powers)
}
