// Takes a literal apart into its sign, digits and exponent.

// The text may come from anywhere.
must only panic explicitly

import ./base { Base, Radix }
import ./digits { Digits }
import ./float
import ./float { Format }
import ./grammar
import ./grammar { Meaning, Progress, Written }
import ./reading
import ./reading { Exact, far_exponent }
import ./rounding { Sign }
import ./syntax

pub type Literal = finite(Exact) | infinite(Sign)

// `position` is the offset in bytes at which the text stops being a literal.
pub data InvalidLiteral { position: Int, problem: Problem }

pub table Problem      | description: Str {
  missing_digit        | "expected a digit"
  digit_too_large      | "a digit is too large for the radix"
  missing_exponent     | "expected an exponent in decimal"
  unexpected_character | "unexpected character"
}

pub InvalidLiteral is Shown {
  fn text(self) -> Text { "{@problem.description} at byte {@position}" }
}

type Cursor { text: [u8], at: Size } where at <= text.size

// Whether this is what a literal means, as far as any format could show.
pub spec fn Literal.has_meaning(self, meaning: Meaning, radix: Radix) -> Bool {
  match (self, meaning) {
    (:infinite(ours), :infinite(theirs)) => ours == theirs
    (:finite(number), :finite(written)) => number.sign == written.sign
      and every format: Format { float.are_alike(format, written.size(radix), number.size()) }
    else => false
  }
}

pub fn parse(text: [u8], radix: Radix) -> Literal fails InvalidLiteral {
  claim terminates
  claim if fails InvalidLiteral { position, .. } { 0 <= position <= text.size }
  claim if succeeds and result is :finite(number) {
    number.twos == 0 or number.digits.base.odd_part == 1
  }

  claim succeeds == (grammar.meaning(text, radix) is not none)
  claim if succeeds and grammar.meaning(text, radix) is some(meaning) {
    result.has_meaning(meaning, radix)
  }

  var cursor = Cursor { text, at: 0 }
  sign = cursor.sign()
  if is_infinity(text[cursor.at..], radix) { return :infinite(sign) }

  var digits = Digits(Base(radix))
  before_point = cursor.digits(edit digits)
  spec whole = digits.value()
  after_point = if cursor.eat('.') { cursor.digits(edit digits) } else { 0 }
  if before_point == 0 and after_point == 0 { cursor.refuse(:missing_digit) }

  var exponent = 0, twos = 0
  if cursor.eat('@') or (syntax.allows_e(radix) and cursor.eat('e')) {
    exponent = cursor.exponent()
  } else if syntax.allows_p(radix) and cursor.eat('p') {
    twos = cursor.exponent()
  }

  if cursor.at < text.size { cursor.refuse(:unexpected_character) }
  number = Exact { sign, digits, exponent: exponent - after_point, twos }
  proof {
    power_of_sum(radix, before_point, after_point)
    mul_monotonic(whole + 1, radix.power(before_point), radix.power(after_point))
    if grammar.meaning(text, radix) is some(:finite(written)) {
      limited_is_alike(number, written, radix, before_point + after_point)
    }
  }

  :finite(number)
}

fn is_infinity(text: [u8], radix: Radix) -> Bool {
  claim result == grammar.is_infinity(text, radix)

  if text.equals_no_case_ascii("@inf@") { return true }
  syntax.allows_inf(radix)
    and (text.equals_no_case_ascii("inf") or text.equals_no_case_ascii("infinity"))
}

// Moves past the next character if it's this one, in either case.
fn Cursor.eat(edit self, lower_case: u8) -> Bool {
  is_next = @at < @text.size and @text[@at].lower_ascii() == lower_case
  if is_next { @at += 1 }
  is_next
}

// Moves past the next character if it's a digit of the radix, and returns its value.
inline fn Cursor.digit(edit self, radix: Int) -> Int? {
  require 2 <= radix <= syntax.largest_lettered_radix

  digit = try (try @text.get(@at)).to_digit(radix)
  @at += 1
  digit
}

fn Cursor.sign(edit self) -> Sign {
  if @eat('-') { return :minus }
  _ = @eat('+')
  :plus
}

// Adds a run of digits, which may be empty, and returns how many there were.
fn Cursor.digits(edit self, edit digits: Digits) -> Size {
  spec start = Progress { at: old @at, number: (old digits).value(), count: 0 }
  spec whole_run = grammar.run(old @text, old digits.base.radix, start)

  claim digits.base == old digits.base and @text == old @text
  claim if succeeds {
    whole_run == Progress { at: @at, number: digits.value(), count: result }
  } else {
    whole_run is none
  }

  claim if succeeds {
    result <= @at - start.at
      and digits.value() < (start.number + 1) * digits.base.radix.power(result)
  }

  radix = digits.base.radix
  var count: Size = 0
  if radix <= syntax.largest_lettered_radix {
    while @digit(radix) is some(digit) {
      invariant digits.base == old digits.base and count <= @at - start.at
      invariant digits.value() < (start.number + 1) * radix.power(count)
      invariant grammar.run(@text, radix, Progress { at: @at, number: digits.value(), count })
        == whole_run

      digits.push(digit)
      count += 1
    }
  } else {
    while count == 0 or @eat(':') {
      invariant digits.base == old digits.base and count <= @at - start.at

      // The count bounds the number, which is why a far exponent can be limited.
      invariant digits.value() < (start.number + 1) * radix.power(count)
      invariant grammar.run(@text, radix, Progress { at: @at, number: digits.value(), count })
        == whole_run

      digit = @large_digit(radix) else {
        if count == 0 { break }
        fail InvalidLiteral { position: @at, problem: :missing_digit }
      }

      digits.push(digit)
      count += 1
    }
  }

  count
}

fn Cursor.large_digit(edit self, radix: Radix) -> Int? {
  require radix > syntax.largest_lettered_radix

  position = @at
  digit = try @decimal(radix)
  if digit == radix { fail InvalidLiteral { position, problem: :digit_too_large } }
  digit
}

fn Cursor.exponent(edit self) -> Int {
  claim if succeeds { -far_exponent <= result <= far_exponent }
  claim @text == old @text and match grammar.integer_at(@text, old @at) {
    some((power, end)) =>
      succeeds and @at == end and result == max(min(power, far_exponent), -far_exponent)
    none => fails
  }

  sign = @sign()
  size = @decimal(far_exponent)
    else fail InvalidLiteral { position: @at, problem: :missing_exponent }
  if sign == :minus { -size } else { size }
}

// Reads a decimal number of any length, and returns it or `limit`, whichever is smaller.
fn Cursor.decimal(edit self, limit: Int) -> Int? {
  require limit >= 9

  claim if result is some(number) { 0 <= number <= limit }
  claim @text == old @text and match grammar.decimal_at(@text, old @at) {
    some((number, end)) => result is some(found) and found == min(number, limit) and @at == end
    none => result is none and @at == old @at
  }

  var number = try @digit(10)
  while @digit(10) is some(digit) {
    invariant old @at < @at <= grammar.decimal_end(@text, old @at)
    invariant number == min(value_of_digits(@text[old @at..@at], 10), limit)

    number = Int(min(i128(number) * 10 + digit, i128(limit)))
  }

  number
}

// Fails at the next character. A decimal digit there can only have been too large for the radix.
fn Cursor.refuse(self, otherwise: Problem) {
  is_digit = @text.get(@at) is some(next) and next.is_digit()
  fail InvalidLiteral {
    position: @at,
    problem: if is_digit { :digit_too_large } else { otherwise },
  }
}

// Whether a number is what was written, of `size` digits, except for the limit on its exponent.
spec fn is_limited(number: Exact, written: Written, radix: Radix, size: Int) -> Bool {
  number.sign == written.sign
    and number.digits.base.radix == radix
    and 0 <= written.places <= size <= 1 << 56
    and number.digits.value() == written.number < radix.power(size)
    and reading.are_as_good(written.exponent - written.places, number.exponent)
    and reading.are_as_good(written.twos, number.twos)
    and (written.twos == 0 or (radix <= 16 and written.exponent == 0))
}

proof fn limited_is_alike(number: Exact, written: Written, radix: Radix, size: Int) {
  require is_limited(number, written, radix, size)

  claim every format: Format { float.are_alike(format, written.size(radix), number.size()) } by {
    if written.twos == 0 {
      reading.limit_is_harmless(
        format,
        written.number,
        size,
        radix,
        written.exponent - written.places,
        number.exponent,
      )
    } else {
      reading.limit_of_twos_is_harmless(
        format, written.number, size, radix, written.places, written.twos, number.twos,
      )
    }
  }
}
