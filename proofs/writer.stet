// Why the grammar finds the digits and the exponent that were written.
part of writer

// One digit, with the colon that comes before it if it needs one.
spec fn spelled_digit(digit: Int, radix: Int, is_first: Bool) -> [u8] {
  require 0 <= digit < radix

  if radix <= 36 { return [digit.base36_digit()] }
  if is_first { signed_decimal(digit) } else { [':'] + signed_decimal(digit) }
}

// A run of digits.
spec fn spelled(digits: [Int], radix: Int) -> [u8] {
  require are_digits(digits, radix)

  last = digits.last() else return []
  spelled(digits[..digits.size - 1], radix) + spelled_digit(last, radix, digits.size == 1)
}

// The digits, with a point after the whole ones if any follow them.
spec fn mantissa(digits: [Int], radix: Int, whole_digits: Int) -> [u8] {
  require are_digits(digits, radix), whole_digits >= 0

  if digits.size <= whole_digits { return spelled(digits, radix) }
  spelled(digits[..whole_digits], radix) + ['.'] + spelled(digits[whole_digits..], radix)
}

spec fn spelled_sign(sign: Sign) -> [u8] {
  if sign == :minus { ['-'] } else { [] }
}

// What a literal's exponent is a power of.
spec type Power = nothing | radix(Int) | two(Int)

spec fn spelled_exponent(exponent: Power, radix: Int) -> [u8] {
  match exponent {
    :nothing => []
    :radix(power) => (if radix <= 10 { ['e'] } else { ['@'] }) + signed_decimal(power)
    :two(power) => ['p'] + signed_decimal(power)
  }
}

// Whether `part` is in the text at this position.
spec fn has_at(text: [u8], at: Int, part: [u8]) -> Bool {
  0 <= at and at + part.size <= text.size and text[at..at + part.size] == part
}

spec fn is_digit_at(text: [u8], at: Int, radix: Int) -> Bool {
  text.get(at) is some(next) and digit_of(next) < if radix <= 36 { radix } else { 10 }
}

// The grammar goes through a run one digit at a time.
proof fn run_passes(text: [u8], radix: Int, start: Progress, digits: [Int]) {
  require radix >= 2, start.count == 0, are_digits(digits, radix)

  spec end = start.at + spelled(digits, radix).size

  require has_at(text, start.at, spelled(digits, radix))
  require radix <= 36 or digits.size == 0 or not is_digit_at(text, end, radix)

  spec number = start.number * radix.power(digits.size) + number_of(digits, radix)

  claim number >= 0
    and grammar.run(text, radix, start)
      == grammar.run(text, radix, Progress { at: end, number, count: digits.size })
  claim digits.size == 0 or is_digit_at(text, start.at, radix)

  if digits.last() is some(last) {
    front = digits[..digits.size - 1]
    at = start.at + spelled(front, radix).size
    prove has_at(text, start.at, spelled(front, radix))
      and has_at(text, at, spelled_digit(last, radix, front.size == 0))
    run_passes(text, radix, start, front)
  }
}

proof fn run_reads_back(text: [u8], radix: Int, start: Progress, digits: [Int]) {
  require radix >= 2, start.count == 0, digits.size > 0, are_digits(digits, radix)

  spec end = start.at + spelled(digits, radix).size

  require has_at(text, start.at, spelled(digits, radix))
  require not is_digit_at(text, end, radix), text.get(end) != ':'

  spec number = start.number * radix.power(digits.size) + number_of(digits, radix)

  claim number >= 0
    and grammar.run(text, radix, start) == Progress { at: end, number, count: digits.size }
  claim is_digit_at(text, start.at, radix)

  run_passes(text, radix, start, digits)
}

proof fn exponent_reads_back(text: [u8], at: Int, power: Int) {
  require has_at(text, at, signed_decimal(power)), at + signed_decimal(power).size == text.size

  claim grammar.integer_at(text, at) == (power, text.size)
}

proof fn literal_reads_back(
  text: [u8],
  sign: Sign,
  digits: [Int],
  radix: Int,
  whole_digits: Int,
  exponent: Power,
) {
  require radix >= 2, are_digits(digits, radix), 1 <= whole_digits <= digits.size
  require exponent is not :two(_) or radix is 2 | 4 | 8 | 16
  require text
    == spelled_sign(sign)
      + mantissa(digits, radix, whole_digits)
      + spelled_exponent(exponent, radix)

  spec (number, places) = (number_of(digits, radix), digits.size - whole_digits)

  claim number >= 0
    and grammar.meaning(text, radix) == :finite(Written {
      sign,
      number,
      places,
      exponent: if exponent is :radix(power) { power } else { 0 },
      twos: if exponent is :two(power) { power } else { 0 },
    })

  (whole, rest) = (digits[..whole_digits], digits[whole_digits..])
  start = spelled_sign(sign).size
  point = start + spelled(whole, radix).size
  end = start + mantissa(digits, radix, whole_digits).size
  positional.split_digits(digits, radix, whole_digits)
  prove text[end..] == spelled_exponent(exponent, radix)
  prove text.get(end) == spelled_exponent(exponent, radix).get(0)
  prove has_at(text, start, spelled(whole, radix))
    and if places > 0 { text[point] == '.' } else { point == end }
  run_reads_back(text, radix, Progress { at: start, number: 0, count: 0 }, whole)
  prove grammar.sign_at(text, 0) == (sign, start)
  prove not grammar.is_infinity(text[start..], radix)
  if places > 0 {
    prove has_at(text, point + 1, spelled(rest, radix))
    run_reads_back(
      text,
      radix,
      Progress { at: point + 1, number: number_of(whole, radix), count: 0 },
      rest,
    )
  }

  if exponent is :radix(power) | :two(power) { exponent_reads_back(text, end + 1, power) }
}

// Zeros after a numeral's digits take the place of its exponent.
pub proof fn zeros_behind(digits: [Int], padded: [Int], radix: Int) {
  spec zeros = padded.size - digits.size

  require radix >= 2, are_digits(digits, radix), zeros >= 0, padded[..digits.size] == digits
  require every i in digits.size..padded.size { padded[i] == 0 }

  claim number_of(padded, radix) == number_of(digits, radix) * radix.power(zeros)
  claim number_of(digits, radix) >= 0
    and number_of(padded, radix) >= 0
    and fraction.scaled(number_of(padded, radix), radix, 0)
        .compare(fraction.scaled(number_of(digits, radix), radix, zeros))
      == 0

  positional.split_digits(padded, radix, digits.size)
  positional.digits_are_bounded(padded[digits.size..], radix)
  positional.digits_are_bounded(digits, radix)
}

// Zeros after some digits aren't significant.
proof fn no_digit_is_added(digits: [Int], radix: Int, zeros: Int) {
  require radix >= 2, digits.size > 0, are_digits(digits, radix), zeros >= 0

  spec number = number_of(digits, radix) * radix.power(zeros)

  claim number >= 0
    and grammar.digit_count(grammar.cut_zeros(number, radix).0, radix) <= digits.size

  positional.digits_are_bounded(digits, radix)
  if zeros > 0 {
    no_digit_is_added(digits, radix, zeros - 1)
  } else {
    count_is_at_most(grammar.cut_zeros(number, radix).0, radix, digits.size)
  }
}

proof fn count_is_at_most(number: Int, radix: Int, size: Int) {
  require radix >= 2, size >= 1, 0 <= number < radix.power(size)

  claim grammar.digit_count(number, radix) <= size

  if number >= radix { count_is_at_most(number / radix, radix, size - 1) }
}

// A minus sign only adds a character in front, whatever the digits and the layout are.
pub proof fn sign_is_only_a_prefix() {
  claim every negative: Numeral, positive: Numeral, layout: Layout {
    if negative.digits.size > 0
        and negative.sign == :minus
        and positive == Numeral { ..negative, sign: :plus }
        and finite(negative, layout) returns signed
        and finite(positive, layout) returns unsigned {
      signed.bytes == ['-'] + unsigned.bytes
    }
  }
}
