// The rules that are about more than one call. Each function makes the package's real calls, and
// claims that its rule held.
import ./arithmetic/fraction { Fraction }
import ./arithmetic/positional
import ./float
import ./float { Rounded }
import ./grammar
import ./radix_float { DigitChoice, Layout, print_as }
import ./radix_float {
  Float, Format, Numeral, Radix, Sign, print, read, read_numeral, shortest_numeral,
}
import ./writer

// A finite value's shortest numeral reads back as the identical value, even if that's a zero.
pub fn shortest_numeral_reads_back(value: Float, radix: Radix) -> Bool {
  claim result

  :finite(_significand, _exponent) = value.magnitude else return true
  numeral = shortest_numeral(value, radix) else return false
  back = read_numeral(numeral, value.format)
  proof {
    is_inexact = numeral.size().versus(_significand.value(), _exponent) != 0
    expected = Rounded { value, is_inexact, did_overflow: false }
    float.one_result_is_right(back, expected, numeral.size(), value.format, value.sign, :half_even)
  }

  back.value == value and not back.did_overflow
}

// No numeral with fewer digits reads back as the value, whatever its exponent. One with no digits
// is left out, since it's zero, which is printed with one.
pub fn no_shorter_numeral_reads_back(value: Float, other: Numeral) -> Bool {
  claim result

  numeral = shortest_numeral(value, other.radix) else return true
  if not (0 < other.digits.size < numeral.digits.size) { return true }

  back = read_numeral(other, value.format)
  proof {
    positional.digits_are_bounded(other.digits, other.radix)
    power_grows_with_exponent(other.radix, other.digits.size, numeral.digits.size - 1)
  }

  back.value != value
}

// Whatever is printed is a literal, and reads back as the identical value.
pub fn printed_value_reads_back(value: Float, radix: Radix) -> Bool {
  claim result

  text = print(value, radix)
  back = read(text, value.format, radix) catch _ { return false }
  proof if grammar.meaning(text, radix) is some(:finite(written)) {
    size = written.size(radix)
    expected = Rounded { value, is_inexact: not value.is_exactly(size), did_overflow: false }
    float.one_result_is_right(back, expected, size, value.format, value.sign, :half_even)
  }

  back.value == value
}

// No literal reads back as the value if it has fewer significant digits than what's printed.
pub fn no_shorter_literal_reads_back(value: Float, radix: Radix, text: Str) -> ProofOnly<Bool> {
  claim result

  _printed = print(value, radix)
  _back = read(text, value.format, radix) catch _ { return proof_only(true) }
  proof_only(
    if grammar.meaning(_printed, radix) is some(:finite(ours))
        and grammar.meaning(text, radix) is some(:finite(theirs))
        and theirs.significant_digits(radix) < ours.significant_digits(radix) {
      _back.value != value
    }
  )
}

// Whatever `print_as` gives is a literal. An exact or shortest one reads back as the identical
// value, even if unsigned zeros are asked for.
pub fn chosen_text_reads_back(
  value: Float,
  choice: DigitChoice,
  radix: Radix,
  rounding: Round,
  layout: Layout,
  limit: Int,
  unsigned_zeros: Bool,
) -> Bool {
  claim result

  printed = print_as(value, choice, radix, rounding, layout, limit, unsigned_zeros) catch _ {
    return true
  }

  back = read(printed.text, value.format, radix) catch _ { return false }
  if choice is :significant(_) | :places(_) { return true }

  proof if grammar.meaning(printed.text, radix) is some(:finite(written)) {
    size = written.size(radix)
    float.nearest_is_close(value, size)
    expected = Rounded { value, is_inexact: not value.is_exactly(size), did_overflow: false }
    float.one_result_is_right(back, expected, size, value.format, value.sign, :half_even)
  }

  back.value == value and back.is_inexact == printed.is_inexact
}

// A text has the value's sign unless all of its digits are zero, whatever was asked for.
pub fn only_zero_loses_its_sign(
  value: Float,
  choice: DigitChoice,
  radix: Radix,
  rounding: Round,
  layout: Layout,
  limit: Int,
  unsigned_zeros: Bool,
) -> ProofOnly<Bool> {
  claim result

  _printed = print_as(value, choice, radix, rounding, layout, limit, unsigned_zeros) catch _ {
    return proof_only(true)
  }

  proof_only(
    match grammar.meaning(_printed.text, radix) {
      some(:finite(written)) => written.number == 0 or written.sign == value.sign
      some(:infinite(sign)) => sign == value.sign
      none => false
    }
  )
}

// Whatever is printed with its sign is also printed with unsigned zeros, and just the same apart
// from a minus in front.
pub fn unsigned_zeros_change_only_the_sign(
  value: Float,
  choice: DigitChoice,
  radix: Radix,
  rounding: Round,
  layout: Layout,
  limit: Int,
) -> Bool {
  claim result

  signed = print_as(value, choice, radix, rounding, layout, limit) catch _ { return true }
  unsigned = print_as(value, choice, radix, rounding, layout, limit, true) catch _ { return false }
  proof writer.sign_is_only_a_prefix()
  prove signed.is_inexact == unsigned.is_inexact
  prove signed.text == unsigned.text or signed.text.bytes == ['-'] + unsigned.text.bytes
  signed.is_inexact == unsigned.is_inexact
    and (signed.text == unsigned.text or signed.text == "-{unsigned.text}")
}
