import radix_float { Format, InvalidLiteral, Nat, Problem, Radix, Sign, binary16, binary64, read }
import radix_float { bfloat16, binary128, x87_extended }

// Returns a literal's value in sixteenths, which has to be exact.
fn sixteenths(text: Str, radix: Radix) -> Int {
  rounded = read(text, binary64, radix)
  expect not rounded.is_inexact
  :finite(significand, exponent) = rounded.value.magnitude else panic("{text} is infinite")
  size = Int(significand.shifted(exponent + 4).to_u64() else panic("{text} is too large"))
  if rounded.value.sign == :minus { -size } else { size }
}

test sixteenths {
  "1.5", 10                    => 24
  "+001.500", 10               => 24
  "-.5", 10                    => -8
  "2.", 10                     => 32
  "625e-4", 10                 => 1
  "0.1E+02", 10                => 160
  "1@2", 10                    => 1600
  "1.1e10", 2                  => 24_576
  "1e1", 16                    => 0x1e10
  "fF.8", 16                   => 0xff8
  "1.8p3", 16                  => 192
  "1.8P-1", 16                 => 12
  "1@1", 16                    => 256
  "z.i", 36                    => 568
  "inf", 24                    => 174_960
  "1:00.30", 60                => 968
  ".3:45", 60                  => 1
  "-59.@1", 60                 => -56_640
  "0:1@0", 9223372036854775807 => 16
}

fn refusal(text: Str, radix: Radix) -> (Problem, Int)? {
  _ = read(text, binary64, radix) catch e { return (e.problem, e.position) }
  none
}

test refusal {
  "", 10                                      => (:missing_digit, 0)
  "-.", 10                                    => (:missing_digit, 2)
  "+-1", 10                                   => (:missing_digit, 1)
  " 1", 10                                    => (:missing_digit, 0)
  "e5", 10                                    => (:missing_digit, 0)
  "nan", 10                                   => (:missing_digit, 0)
  "infinit", 10                               => (:missing_digit, 0)
  "inf", 17                                   => (:missing_digit, 0)
  "1 ", 10                                    => (:unexpected_character, 1)
  "1.2.3", 10                                 => (:unexpected_character, 3)
  "1_000", 10                                 => (:unexpected_character, 1)
  "1é", 10                                    => (:unexpected_character, 1)
  "1e2.5", 10                                 => (:unexpected_character, 3)
  "1p2", 10                                   => (:unexpected_character, 1)
  "1e2", 12                                   => (:unexpected_character, 1)
  "0x1", 16                                   => (:unexpected_character, 1)
  "1@1p1", 16                                 => (:unexpected_character, 3)
  "1:2", 36                                   => (:unexpected_character, 1)
  "1e", 10                                    => (:missing_exponent, 2)
  "1@-a", 16                                  => (:missing_exponent, 3)
  "102", 2                                    => (:digit_too_large, 2)
  "8", 8                                      => (:digit_too_large, 0)
  "1:60", 60                                  => (:digit_too_large, 2)
  "99999999999999999999", 9223372036854775807 => (:digit_too_large, 0)
  "a", 37                                     => (:missing_digit, 0)
  ":1", 60                                    => (:missing_digit, 0)
  "1::2", 60                                  => (:missing_digit, 2)
  "1:.2", 60                                  => (:missing_digit, 2)
  "1.2:", 60                                  => (:missing_digit, 4)
}

expect "{InvalidLiteral { position: 3, problem: :missing_digit }}" == "expected a digit at byte 3"

fn shown_in_octal(text: Str) -> Text? {
  _ = read(text, binary64, 8) catch e { return "{e}" }
  none
}

test shown_in_octal {
  "1e" => "expected an exponent in decimal at byte 2"
  "1x" => "unexpected character at byte 1"
  "19" => "a digit is too large for the radix at byte 1"
}

test "zeros and infinities keep their signs, and are exact" {
  (prefix, sign) = each(("", Sign.plus), ("+", Sign.plus), ("-", Sign.minus))
  for (text, radix) in [("inf", 2), ("Infinity", 16), ("@inf@", 10), ("@INF@", 36), ("@inf@", 60)] {
    rounded = read(prefix + text, binary64, radix, :down)
    expect rounded.value == binary64.infinity(sign)
    expect not rounded.is_inexact and not rounded.did_overflow
  }

  zero = read(prefix + "0.00e99999999999999999999999", binary64, 10, :up)
  expect zero.value == binary64.zero(sign) and not zero.is_inexact
}

test "overflow is reported if the rounded number is too large, and not before" {
  expect not read("65519.999", binary16).did_overflow
  expect read("65520", binary16).did_overflow
  expect not read("65520", binary16, rounding: :half_down).did_overflow
  expect not read("65535.999", binary16, rounding: :down).did_overflow
  expect read("65536", binary16, rounding: :down).did_overflow
  expect read("65504.001", binary16, rounding: :ceiling).value == binary16.infinity(:plus)
  expect read("-1e9", binary16, rounding: :ceiling).value == binary16.largest(:minus)
}

test "a tenth has its known value in the less common formats" {
  (format, significand, exponent) = each(
    (bfloat16, "205", -11),
    (x87_extended, "14757395258967641293", -67),
    (binary128, "8307674973655724205648794126752154", -116),
  )

  tenth = read("0.1", format)
  expect tenth.value.magnitude is :finite(found, twos)
    and ("{found}", twos) == (significand, exponent)
  expect tenth.is_inexact and not tenth.did_overflow
}

const one_bit = Format { precision: 1, min_exponent: -2, max_exponent: 2 }

test "at one bit, a tie goes to the larger power of two, or to zero" {
  (text, significand, exponent) =
    each(("1.5", 1, 1), ("3", 1, 2), ("0.125", 0, 0), ("0.126", 1, -2))
  rounded = read(text, one_bit)
  expect rounded.value == one_bit.exact(:plus, Nat(u64(significand)), exponent)
  expect rounded.is_inexact and not rounded.did_overflow
}

test "at one bit, the tie above the largest value overflows unless ties go down" {
  even = read("6", one_bit)
  expect even.value == one_bit.infinity(:plus) and even.is_inexact and even.did_overflow

  down = read("6", one_bit, rounding: :half_down)
  expect down.value == one_bit.exact(:plus, Nat(4), 0) and down.is_inexact and not down.did_overflow
}

test "an exponent can have any number of digits" {
  nines = "9".repeat(100)
  expect read("1e{nines}", binary64).did_overflow
  expect read("1p{nines}", binary64, 16).did_overflow
  expect read("1e-{nines}", binary64).value == binary64.zero(:plus)
  expect read("1p-{nines}", binary64, 16, :up).value.magnitude == :finite(Nat(1), -1074)
  expect sixteenths("1e{"0".repeat(100)}1", 10) == 160
}

test "a long run of zeros can bring a far exponent back into range" {
  zeros = "0".repeat(5000)
  expect sixteenths("1{zeros}e-5000", 10) == 16
  expect sixteenths("0.{zeros}1e5001", 10) == 16
  expect sixteenths("0.{zeros}1p20004", 16) == 16
}

test "the last of thousands of digits breaks a tie" {
  tie = "2049.{"0".repeat(5000)}"
  expect read(tie, binary16).value == read("2048", binary16).value
  expect read(tie + "1", binary16).value == read("2050", binary16).value

  // In radix 3, one half is 0.111… without end, and 1024 is 1101221.
  nearly = "1101221.{"1".repeat(5000)}"
  expect read(nearly, binary16, 3).value == read("1024", binary16).value
  expect read(nearly + "2", binary16, 3).value == read("1025", binary16).value
}

test "a small subnormal is read, however high the precision" {
  integers = Format { precision: 1 << 50, min_exponent: (1 << 50) - 1, max_exponent: 1 << 50 }
  expect read("5.25", integers).value.magnitude == :finite(Nat(5), 0)
  expect read("0.3", integers).value == integers.zero(:plus)
}
