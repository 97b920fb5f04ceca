// Converts between digit strings in any radix and binary floating-point values of any precision.

pub module

part proofs/radix_float

import ./arithmetic/fraction
import ./arithmetic/nat
import ./arithmetic/positional
import ./base as bases
import ./base { Base }
import ./choice as choices
import ./float
import ./grammar
import ./grammar { Written }
import ./machine
import ./numeral as numerals
import ./parser
import ./printing
import ./reading
import ./rounding as rules
import ./shortest
import ./syntax
import ./writer

// A natural number of any size, such as a significand.
pub type Nat = nat.Nat

pub type Format = float.Format
pub type Precision = float.Precision
pub type Exponent = float.Exponent
pub type Float = float.Float
pub type Sign = rules.Sign
pub type Magnitude = float.Magnitude
pub type Rounded = float.Rounded
pub type Radix = bases.Radix
pub type Numeral = numerals.Numeral
pub type InvalidLiteral = parser.InvalidLiteral
pub type Problem = parser.Problem
pub type DigitChoice = choices.DigitChoice
pub type Layout = writer.Layout
pub type Printed = choices.Printed
pub type Refusal = choices.Refusal

// The most characters that `print_as` writes, unless it's given another limit.
pub const default_limit = 1_000_000

pub const binary16: Format = Format { precision: 11, min_exponent: -14, max_exponent: 15 }
pub const binary32: Format = Format { precision: 24, min_exponent: -126, max_exponent: 127 }
pub const binary64: Format = machine.binary64

pub const binary128: Format = Format { precision: 113, min_exponent: -16_382, max_exponent: 16_383 }

pub const bfloat16: Format = Format { precision: 8, min_exponent: -126, max_exponent: 127 }

pub const x87_extended: Format = Format {
  precision: 64,
  min_exponent: -16_382,
  max_exponent: 16_383,
}

// Rounds a literal's exact value to the format. The whole text has to be one literal, such as
// "-1.5e3" in decimal, "1.8p3" in hexadecimal or "1:30.15@2" in radix 60.
pub fn read(text: Str, format: Format, radix: Radix = 10, rounding: Round = :half_even) -> Rounded
    fails InvalidLiteral {
  claim match grammar.meaning(text, radix) {
    some(:finite(written)) =>
      succeeds and result.is_rounding_of(written.size(radix), format, written.sign, rounding)
    some(:infinite(sign)) => succeeds and result.is_exact_infinity(format, sign)
    none => fails
  }

  match parser.parse(text, radix) {
    :finite(number) => reading.round(number, format, rounding)
    :infinite(sign) => float.exactly(format.infinity(sign))
  }
}

// Returns a literal with the fewest significant digits that `read` turns back into this value,
// given the same format and radix, and rounding to nearest with ties to even. It has a `p` exponent
// only where that saves a digit.
pub fn print(value: Float, radix: Radix = 10) -> Text {
  claim match (value.magnitude, grammar.meaning(result, radix)) {
    (:finite(_, _), some(:finite(written))) => written.sign == value.sign
      and value.is_nearest_to(written.size(radix))
      and (value.is_exactly(written.size(radix))
        or shortest_numeral(value, radix) is some(numeral)
          and written.size(radix).compare(numeral.size()) == 0)
    (:infinite, some(:infinite(sign))) => sign == value.sign
    else => false
  }

  claim every rival: Written {
    if grammar.meaning(result, radix) is some(:finite(written))
        and (rival.twos == 0 or radix is 2 | 4 | 8 | 16)
        and rival.significant_digits(radix) < written.significant_digits(radix) {
      not value.is_nearest_to(rival.size(radix))
    }
  }

  numeral = shortest_numeral(value, radix) else return writer.infinity(value.sign, radix)

  // A power of two can line the bits up with the digits, as "3p-1" does beside "1.8" in radix 16.
  if syntax.allows_p(radix) and value.magnitude is :finite(significand, exponent) {
    odd = shortest.find_with_twos(significand, exponent, Base(radix))
    proof twos_cover_every_literal(value, radix, odd)
    if odd.digits.size < numeral.digits.size {
      return writer.with_twos(value.sign, odd.digits, radix, odd.twos)
    }
  }

  proof numerals_cover_plain_literals(value, radix, numeral.digits.size)
  text = writer.finite(numeral, :automatic)
  proof if grammar.meaning(text, radix) is some(:finite(written)) {
    float.equals_have_same_nearest(value, written.size(radix), numeral.size())
  }

  text
}

// Returns a literal with the chosen digits, which never has a `p` exponent. It's refused if it
// would have more than `limit` characters. With `unsigned_zeros`, chosen digits or places that are
// all zero have no minus sign.
pub fn print_as(
  value: Float,
  choice: DigitChoice,
  radix: Radix = 10,
  rounding: Round = :half_even,
  layout: Layout = :automatic,
  limit: Int = default_limit,
  unsigned_zeros: Bool = false,
) -> Printed fails Refusal {
  claim if succeeds {
    result.text.size <= limit and match (value.magnitude, grammar.meaning(result.text, radix)) {
      (:finite(_, _), some(:finite(written))) => written.twos == 0
        and written.sign == choice.sign_for(written, value, unsigned_zeros)
        and choice.is_met_by(written, value, radix, rounding)
        and result.is_inexact == not value.is_exactly(written.size(radix))
      (:infinite, some(:infinite(sign))) => sign == value.sign and not result.is_inexact
      else => false
    }
  }

  claim (fails :count_too_small) == match choice {
    :significant(count) => count <= 0
    :places(count) => count <= -1
    :exact | :shortest => false
  }

  if choice.has_too_small_count() { fail :count_too_small }

  printed = match value.magnitude {
    :finite(_, _) =>
      printing.finite(value, choice, Base(radix), rounding, layout, limit, unsigned_zeros)
    :infinite => Printed { text: writer.infinity(value.sign, radix), is_inexact: false }
  }

  if printed.text.size > limit { fail :too_long }
  printed
}

// Rounds a numeral's exact value to the format.
pub fn read_numeral(numeral: Numeral, format: Format, rounding: Round = :half_even) -> Rounded {
  claim result.is_rounding_of(numeral.size(), format, numeral.sign, rounding)

  reading.round(numerals.to_exact(numeral), format, rounding)
}

// Returns the fewest digits that read back as the value, to nearest with ties to even, or none for
// an infinity. If several numerals are that short, it's the one that's nearest to the value.
pub fn shortest_numeral(value: Float, radix: Radix = 10) -> Numeral? {
  claim match value.magnitude {
    :finite(significand, exponent) => result is some(numeral)
      and numeral.sign == value.sign
      and numeral.radix == radix
      and value.format.rounds_to(
        numeral.size(),
        significand.value(),
        exponent,
        value.sign,
        :half_even,
      )
    :infinite => result is none
  }

  claim every rival: shortest.Rival {
    if value.magnitude is :finite(significand, exponent)
        and result is some(numeral)
        and numeral.digits.size > 1
        and rival.number < radix.power(numeral.digits.size - 1) {
      not value.format.rounds_to(
        fraction.scaled(rival.number, radix, rival.exponent),
        significand.value(),
        exponent,
        value.sign,
        :half_even,
      )
    }
  }

  :finite(significand, exponent) = value.magnitude else return none
  shortest.find(value.format, value.sign, significand, exponent, Base(radix))
}

// Returns an F64 as a value of binary64, or none for a NaN.
pub fn from_f64(number: F64) -> Float? { machine.from_f64(number) }

// Returns none if no F64 is exactly this value. To get the nearest, use `round_to(binary64)` first.
pub fn to_f64(value: Float) -> F64? { machine.to_f64(value) }
