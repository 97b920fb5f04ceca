// Writes digits and an exponent as a literal.
part proofs/writer

import ./arithmetic/fraction
import ./arithmetic/positional
import ./arithmetic/positional { are_digits, number_of }
import ./grammar
import ./grammar { Progress, Written }
import ./numeral { Numeral }
import ./rounding { Sign }
import ./syntax

// Plain never has an exponent, and scientific always does. Automatic is whichever has fewer
// characters, and plain on a tie.
pub type Layout = plain | scientific | automatic

pub fn infinity(sign: Sign, radix: Int) -> Text {
  claim if radix >= 2 { grammar.meaning(result, radix) == :infinite(sign) }

  "{prefix(sign)}{if syntax.allows_inf(radix) { "inf" } else { "@inf@" }}"
}

pub fn finite(numeral: Numeral, layout: Layout) -> Text {
  proved require numeral.digits.size > 0

  claim grammar.meaning(result, numeral.radix) is some(:finite(written))
    and written.sign == numeral.sign
    and written.twos == 0
    and written.size(numeral.radix).compare(numeral.size()) == 0
    and written.significant_digits(numeral.radix) <= numeral.digits.size
    and if layout == :plain and numeral.exponent <= 0 {
      written.number == number_of(numeral.digits, numeral.radix)
        and written.places == -numeral.exponent
        and written.exponent == 0
    }

  Numeral { sign, radix, digits, exponent } = numeral
  whole_digits = digits.size + exponent
  proof no_digit_is_added(digits, radix, 0)
  var out = ""
  out.reserve(digits.size + 8)  // That's usually enough for the sign, the point and the exponent.
  out.add(prefix(sign))
  if layout == :scientific or (layout == :automatic and is_shorter_with_exponent(numeral)) {
    add_digits(edit out, digits, radix, 1)
    out.push(if syntax.allows_e(radix) { 'e' } else { '@' })
    out.add_int(whole_digits - 1)
    proof literal_reads_back(out, sign, digits, radix, 1, :radix(whole_digits - 1))
  } else if exponent > 0 {
    padded = digits + List.filled(exponent, 0)
    add_digits(edit out, padded, radix, whole_digits)
    proof literal_reads_back(out, sign, padded, radix, whole_digits, :nothing)
    proof zeros_behind(digits, padded, radix)
    proof no_digit_is_added(digits, radix, exponent)
  } else if whole_digits <= 0 {
    padded = List.filled(1 - whole_digits, 0) + digits
    add_digits(edit out, padded, radix, 1)
    proof literal_reads_back(out, sign, padded, radix, 1, :nothing)
    proof positional.zeros_in_front(padded, radix, 1 - whole_digits)
  } else {
    add_digits(edit out, digits, radix, whole_digits)
    proof literal_reads_back(out, sign, digits, radix, whole_digits, :nothing)
  }

  out
}

// Writes digits * 2^twos.
pub fn with_twos(sign: Sign, digits: [Int], radix: Int, twos: Int) -> Text {
  proved require syntax.allows_p(radix), digits.size > 0, are_digits(digits, radix)

  claim grammar.meaning(result, radix) is some(:finite(written))
    and written.sign == sign
    and written.size(radix) == fraction.scaled(number_of(digits, radix), 2, twos)
    and written.significant_digits(radix) <= digits.size

  var out: Text = prefix(sign)
  add_digits(edit out, digits, radix, digits.size)
  out.push('p')
  out.add_int(twos)
  proof literal_reads_back(out, sign, digits, radix, digits.size, :two(twos))
  proof no_digit_is_added(digits, radix, 0)
  out
}

fn prefix(sign: Sign) -> Str {
  if sign == :minus { "-" } else { "" }
}

// Compares the characters that each form needs beside the significant digits.
fn is_shorter_with_exponent(numeral: Numeral) -> Bool {
  whole_digits = numeral.digits.size + numeral.exponent
  zeros = max(numeral.exponent, 0) + max(1 - whole_digits, 0)
  exponent_size = 1 + decimal_size(whole_digits - 1)

  // A zero brings a colon with it, and a point only takes the place of one.
  if numeral.radix > syntax.largest_lettered_radix { return exponent_size < 2 * zeros }
  exponent_size + Int(numeral.digits.size > 1) < zeros + Int(numeral.exponent < 0)
}

pub fn decimal_size(number: Int) -> Int { Int(number < 0) + 1 + max(number.abs(), 1).ilog10() }

// The point comes after `whole_digits` digits, if any follow it.
fn add_digits(edit out: Text, digits: [Int], radix: Int, whole_digits: Int) {
  proved require are_digits(digits, radix), whole_digits >= 1

  claim out == old out + mantissa(digits, radix, whole_digits)

  for index, digit in digits {
    if index == whole_digits { out.push('.') }
    if radix <= syntax.largest_lettered_radix {
      out.push(digit.base36_digit())
    } else {
      if index > 0 and index != whole_digits { out.push(':') }
      out.add_int(digit)
    }
  }
}
