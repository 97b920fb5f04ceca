// Which texts are literals, and what each one means, as README.md has it. Only claims use this, so
// its numbers have no limits. It shares nothing with the parser or with syntax.stet.
import ./arithmetic/fraction
import ./arithmetic/fraction { Fraction }
import ./rounding { Sign }

pub spec type Meaning = finite(Written) | infinite(Sign)

// All the digits as one whole number, how many follow the point, and the two kinds of exponent.
pub spec data Written { sign: Sign, number: Int, places: Int, exponent: Int = 0, twos: Int = 0 }
  where number >= 0

pub spec fn Written.size(self, radix: Int) -> Fraction {
  require radix >= 2

  fraction.scaled(@number, radix, @exponent - @places).times_power(2, @twos)
}

// The zeros at either end aren't significant, except that zero itself has one digit.
pub spec fn Written.significant_digits(self, radix: Int) -> Int {
  require radix >= 2

  digit_count(cut_zeros(@number, radix).0, radix)
}

// Returns a number without the zeros at its end, and how many there were.
pub spec fn cut_zeros(number: Int, radix: Int) -> (Int, Int) {
  require number >= 0, radix >= 2
  decreases number

  claim 0 <= result.0 <= number and result.1 >= 0 and result.0 * radix.power(result.1) == number

  if number == 0 or number % radix != 0 { return (number, 0) }
  (rest, zeros) = cut_zeros(number / radix, radix)
  (rest, zeros + 1)
}

pub spec fn digit_count(number: Int, radix: Int) -> Int {
  require number >= 0, radix >= 2
  decreases number

  claim result >= 1 and number < radix.power(result)

  if number < radix { 1 } else { digit_count(number / radix, radix) + 1 }
}

// Returns none if the text isn't a literal.
pub spec fn meaning(text: [u8], radix: Int) -> Meaning? {
  opaque

  require radix >= 2

  claim if result is some(:finite(written)) { written.twos == 0 or radix is 2 | 4 | 8 | 16 }

  (sign, start) = sign_at(text, 0)
  if is_infinity(text[start..], radix) { return :infinite(sign) }

  whole = try run(text, radix, Progress { at: start, number: 0, count: 0 })
  var rest = Progress { ..whole, count: 0 }
  if text.get(whole.at) == '.' {
    rest = try run(text, radix, Progress { ..rest, at: whole.at + 1 })
  }

  if whole.count + rest.count == 0 { return none }

  plain = Written { sign, number: rest.number, places: rest.count }
  mark = text.get(rest.at) else return :finite(plain)
  (power, end) = try integer_at(text, rest.at + 1)
  if end < text.size { return none }
  if mark == '@' or (mark is 'e' | 'E' and radix <= 10) {
    return :finite(Written { ..plain, exponent: power })
  }

  if mark is 'p' | 'P' and radix is 2 | 4 | 8 | 16 {
    return :finite(Written { ..plain, twos: power })
  }

  none
}

pub spec fn is_infinity(text: [u8], radix: Int) -> Bool {
  text.equals_no_case_ascii("@inf@")
    or (radix <= 16 and (text.equals_no_case_ascii("inf") or text.equals_no_case_ascii("infinity")))
}

// Returns an optional sign, and where it ends.
pub spec fn sign_at(text: [u8], at: Int) -> (Sign, Int) {
  if text.get(at) == '-' { (:minus, at + 1) } else { (:plus, at + Int(text.get(at) == '+')) }
}

pub spec fn decimal_end(text: [u8], at: Int) -> Int {
  require 0 <= at <= text.size
  decreases text.size - at

  claim at <= result <= text.size and every i in at..result { digit_of(text[i]) < 10 }
  claim result == text.size or digit_of(text[result]) >= 10

  if at < text.size and digit_of(text[at]) < 10 { decimal_end(text, at + 1) } else { at }
}

// Returns a decimal number of at least one digit, and where it ends.
pub spec fn decimal_at(text: [u8], at: Int) -> (Int, Int)? {
  require 0 <= at <= text.size

  claim if result is some((number, end)) { number >= 0 and at < end <= text.size }

  end = decimal_end(text, at)
  if end == at { none } else { (value_of_digits(text[at..end], 10), end) }
}

// The same, with an optional sign.
pub spec fn integer_at(text: [u8], at: Int) -> (Int, Int)? {
  require 0 <= at <= text.size

  (sign, start) = sign_at(text, at)
  (size, end) = try decimal_at(text, start)
  (if sign == :minus { -size } else { size }, end)
}

// How far a run of digits has got, the number that all the digits so far make, and how many of them
// are in this run.
pub spec data Progress { at: Int, number: Int, count: Int }
  where at >= 0 and number >= 0 and count >= 0

pub spec fn Progress.with_digit(self, radix: Int, digit: Int, end: Int) -> Progress {
  require radix >= 2, digit >= 0, end >= 0

  Progress { at: end, number: @number * radix + digit, count: @count + 1 }
}

// Goes on to the end of a run, which may be empty. Returns none if a digit in it is malformed.
pub spec fn run(text: [u8], radix: Int, so_far: Progress) -> Progress? {
  require radix >= 2, so_far.at <= text.size
  decreases text.size - so_far.at

  claim if result is some(last) { so_far.at <= last.at <= text.size }

  if radix <= 36 {
    next = text.get(so_far.at) else return so_far
    if digit_of(next) >= radix { return so_far }
    return run(text, radix, so_far.with_digit(radix, digit_of(next), so_far.at + 1))
  }

  is_first = so_far.count == 0
  if not is_first and text.get(so_far.at) != ':' { return so_far }
  (digit, end) = decimal_at(text, so_far.at + Int(not is_first))
    else return if is_first { so_far } else { none }
  if digit >= radix { none } else { run(text, radix, so_far.with_digit(radix, digit, end)) }
}
