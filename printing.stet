// The steps that `print_as` takes for a finite value. They're inline, as `choosing.choose` is,
// since calls would be a noticeable part of printing a short text.
import ./arithmetic/fraction
import ./arithmetic/positional
import ./base { Base }
import ./choice { DigitChoice, Printed, Refusal }
import ./choosing
import ./choosing { Chosen }
import ./float
import ./float { Float }
import ./grammar
import ./grammar { Written }
import ./length
import ./numeral { Numeral }
import ./places
import ./writer
import ./writer { Layout }

// This only refuses a text that's surely over the limit, so the caller still has to measure it.
pub inline fn finite(
  value: Float,
  choice: DigitChoice,
  base: Base,
  rounding: Round,
  asked_layout: Layout,
  limit: Int,
  unsigned_zeros: Bool,
) -> Printed fails Refusal {
  proved require value.magnitude is :finite(_, _), not choice.has_too_small_count()

  layout = choice.layout_for(asked_layout)
  var chosen = choose_or_refuse(value, choice, base, rounding, layout, limit)
  if unsigned_zeros and choice.may_drop_sign(chosen.numeral.digits) { chosen.numeral.sign = :plus }

  text = writer.finite(chosen.numeral, layout)
  proof if grammar.meaning(text, base.radix) is some(:finite(written)) {
    literal_stands_for_numeral(written, chosen.numeral, value)
  }

  Printed { text, is_inexact: chosen.is_inexact }
}

// Works out the digits, unless they never end or are surely too many. This doesn't know about
// unsigned zeros, which keeps it out of the proof that they change only the sign.
inline fn choose_or_refuse(
  value: Float,
  choice: DigitChoice,
  base: Base,
  rounding: Round,
  layout: Layout,
  limit: Int,
) -> Chosen fails Refusal {
  proved require value.magnitude is :finite(_, _), not choice.has_too_small_count()

  claim never fails :count_too_small
  claim if succeeds { result.is_choice_for(value, choice, base.radix, rounding) }

  :finite(significand, exponent) = value.magnitude else panic("the value is finite")
  if choice is :exact and places.end_place(significand, exponent, base) is none {
    fail :endless_digits
  }

  if length.is_surely_over(significand, exponent, base, choice, layout, limit) { fail :too_long }

  chosen = choosing.choose(value, choice, base, rounding)
  if length.is_over_with_zeros(chosen.numeral, base, layout, limit) { fail :too_long }
  chosen
}

// A literal of the same size as a numeral is zero, exact or nearest just when the numeral is.
proof fn literal_stands_for_numeral(written: Written, numeral: Numeral, value: Float) {
  spec size = written.size(numeral.radix)

  require written.twos == 0, size.compare(numeral.size()) == 0

  claim (written.number == 0) == numeral.digits.all(digit => digit == 0)
  claim value.is_exactly(size) == value.is_exactly(numeral.size())
  claim value.is_nearest_to(size) == value.is_nearest_to(numeral.size())

  positional.digits_are_bounded(numeral.digits, numeral.radix)
  fraction.zeros_match(
    written.number,
    written.exponent - written.places,
    positional.number_of(numeral.digits, numeral.radix),
    numeral.exponent,
    numeral.radix,
  )
  float.equals_have_same_nearest(value, size, numeral.size())
}
