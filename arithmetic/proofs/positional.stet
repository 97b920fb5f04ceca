// Facts about the number that some digits stand for.
part of positional

pub proof fn split_digits(digits: [Int], radix: Int, at: Int) {
  require 0 <= at <= digits.size

  claim number_of(digits, radix)
    == number_of(digits[..at], radix) * radix.power(digits.size - at)
      + number_of(digits[at..], radix)

  last = digits.size - 1
  if at <= last { split_digits(digits[..last], radix, at) }
}

pub proof fn digits_are_bounded(digits: [Int], radix: Int) {
  require radix >= 1, are_digits(digits, radix)

  claim 0 <= number_of(digits, radix) < radix.power(digits.size)
  claim (number_of(digits, radix) == 0) == (every i in 0..digits.size { digits[i] == 0 })
  claim if digits.size > 0 and digits[0] != 0 {
    number_of(digits, radix) >= radix.power(digits.size - 1)
  }

  if digits.size > 0 {
    front = digits[..digits.size - 1]
    digits_are_bounded(front, radix)
  }
}

pub proof fn zeros_in_front(digits: [Int], radix: Int, count: Int) {
  require 0 <= count <= digits.size, radix >= 1, every i in 0..count { digits[i] == 0 }

  claim number_of(digits[count..], radix) == number_of(digits, radix)
}

// The step of a loop that takes a number's digits from the end, and has `room` places left.
pub proof fn digit_in_front(digits: [Int], radix: Int, quotient: Int, room: Int) {
  require digits.size > 0, digits[0] >= 0, radix >= 1, room >= 0

  spec before = quotient * radix + digits[0]

  claim quotient * radix.power(digits.size) + number_of(digits, radix)
    == before * radix.power(digits.size - 1) + number_of(digits[1..], radix)
  claim if before < radix.power(room + 1) { quotient < radix.power(room) }
}

// Each digit holds at least one bit less than the radix's width.
proof fn digits_have_room(number: Int, width: Int, radix: u64, size: Int) {
  require radix >= 2,
    bits.has_width(number, width),
    size >= 0,
    size * (radix.bit_width() - 1) >= width

  claim number < Int(radix).power(size)

  each_holds = radix.bit_width() - 1
  power_grows_with_base(pow2(each_holds), radix, size)
  fraction.power_of_two(each_holds * size)
  power_of_power(2, each_holds, size)
  pow2_grows(width, each_holds * size)
}
