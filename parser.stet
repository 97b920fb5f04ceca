// Takes a literal apart into its sign, digits and exponent.

// The text may come from anywhere.
must only panic explicitly

import ./base { Base, Radix }
import ./digits { Digits }
import ./reading { Exact, far_exponent }
import ./rounding { Sign }
import ./syntax

pub type Literal = finite(Exact) | infinite(Sign)

// `position` is the offset in bytes at which the text stops being a literal.
pub data InvalidLiteral { position: Int, problem: Problem }

pub table Problem      | description: Str {
  missing_digit        | "expected a digit"
  digit_too_large      | "a digit is too large for the radix"
  missing_exponent     | "expected an exponent in decimal"
  unexpected_character | "unexpected character"
}

pub InvalidLiteral is Shown {
  fn text(self) -> Text { "{@problem.description} at byte {@position}" }
}

type Cursor { text: [u8], at: Size } where at <= text.size

pub fn parse(text: [u8], radix: Radix) -> Literal fails InvalidLiteral {
  claim terminates
  claim if fails InvalidLiteral { position, .. } { 0 <= position <= text.size }
  claim if succeeds and result is :finite(number) {
    number.twos == 0 or number.digits.base.odd_part == 1
  }

  var cursor = Cursor { text, at: 0 }
  sign = cursor.sign()
  if is_infinity(text[cursor.at..], radix) { return :infinite(sign) }

  var digits = Digits(Base(radix))
  before_point = cursor.digits(edit digits)
  after_point = if cursor.eat('.') { cursor.digits(edit digits) } else { 0 }
  if before_point == 0 and after_point == 0 { cursor.refuse(:missing_digit) }

  var exponent = 0, twos = 0
  if cursor.eat('@') or (syntax.allows_e(radix) and cursor.eat('e')) {
    exponent = cursor.exponent()
  } else if syntax.allows_p(radix) and cursor.eat('p') {
    twos = cursor.exponent()
  }

  if cursor.at < text.size { cursor.refuse(:unexpected_character) }
  :finite(Exact { sign, digits, exponent: exponent - after_point, twos })
}

fn is_infinity(text: [u8], radix: Radix) -> Bool {
  if text.equals_no_case_ascii("@inf@") { return true }
  syntax.allows_inf(radix)
    and (text.equals_no_case_ascii("inf") or text.equals_no_case_ascii("infinity"))
}

// Moves past the next character if it's this one, in either case.
fn Cursor.eat(edit self, lower_case: u8) -> Bool {
  is_next = @at < @text.size and @text[@at].lower_ascii() == lower_case
  if is_next { @at += 1 }
  is_next
}

// Moves past the next character if it's a digit of the radix, and returns its value.
inline fn Cursor.digit(edit self, radix: Int) -> Int? {
  require 2 <= radix <= syntax.largest_lettered_radix

  digit = try (try @text.get(@at)).to_digit(radix)
  @at += 1
  digit
}

fn Cursor.sign(edit self) -> Sign {
  if @eat('-') { return :minus }
  _ = @eat('+')
  :plus
}

// Adds a run of digits, which may be empty, and returns how many there were.
fn Cursor.digits(edit self, edit digits: Digits) -> Size {
  claim digits.base == old digits.base

  radix = digits.base.radix
  var count: Size = 0
  if radix <= syntax.largest_lettered_radix {
    while @digit(radix) is some(digit) {
      digits.push(digit)
      count += 1
    }
  } else {
    while count == 0 or @eat(':') {
      digit = @large_digit(radix) else {
        if count == 0 { break }
        fail InvalidLiteral { position: @at, problem: :missing_digit }
      }

      digits.push(digit)
      count += 1
    }
  }

  count
}

fn Cursor.large_digit(edit self, radix: Radix) -> Int? {
  require radix > syntax.largest_lettered_radix

  position = @at
  digit = try @decimal(radix)
  if digit == radix { fail InvalidLiteral { position, problem: :digit_too_large } }
  digit
}

fn Cursor.exponent(edit self) -> Int {
  claim if succeeds { -far_exponent <= result <= far_exponent }

  sign = @sign()
  size = @decimal(far_exponent)
    else fail InvalidLiteral { position: @at, problem: :missing_exponent }
  if sign == :minus { -size } else { size }
}

// Reads a decimal number of any length, and returns it or `limit`, whichever is smaller.
fn Cursor.decimal(edit self, limit: Int) -> Int? {
  require limit >= 9

  claim if result is some(number) { 0 <= number <= limit }

  var number = try @digit(10)
  while @digit(10) is some(digit) { number = Int(min(i128(number) * 10 + digit, i128(limit))) }
  number
}

// Fails at the next character. A decimal digit there can only have been too large for the radix.
fn Cursor.refuse(self, otherwise: Problem) {
  is_digit = @text.get(@at) is some(next) and next.is_digit()
  fail InvalidLiteral {
    position: @at,
    problem: if is_digit { :digit_too_large } else { otherwise },
  }
}
