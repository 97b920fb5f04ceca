import radix_float { Format, Nat, Radix, Sign, binary16, binary32, binary64, binary128 }
import radix_float { bfloat16, print, read, shortest_numeral, x87_extended }
import random
import ./samples

fn from_decimal(text: Str, radix: Radix) -> Text { print(read(text, binary64).value, radix) }

test from_decimal {
  "0.10", 10                => "0.1"
  "-12.5", 10               => "-12.5"
  "-0", 10                  => "-0"
  "100", 10                 => "100"
  "1000", 10                => "1e3"
  "12000", 10               => "12000"
  "120000", 10              => "1.2e5"
  "0.01", 10                => "0.01"
  "0.001", 10               => "1e-3"
  "0.0012", 10              => "0.0012"
  "0.00012", 10             => "1.2e-4"
  "1e23", 10                => "1e23"
  "4.9e-324", 10            => "5e-324"
  "-inf", 10                => "-inf"
  "inf", 17                 => "@inf@"
  "5.25", 2                 => "101.01"
  "1024", 2                 => "1e10"
  "0.333333333333333333", 3 => "0.1"
  "255.5", 16               => "ff.8"
  "1048576", 16             => "1@5"
  "1.5", 16                 => "3p-1"
  "-24", 16                 => "-3p3"
  "17", 16                  => "11"
  "0.5", 16                 => "0.8"
  "-0", 16                  => "-0"
  "0.1", 16                 => "ccccccccccccdp-55"
  "10", 8                   => "5p1"
  "6", 4                    => "3p1"
  "48", 32                  => "1g"
  "3661.5", 60              => "1:1:1.30"
  "60", 60                  => "1:0"
  "3600", 60                => "1@2"
  "0.0125", 60              => "45@-2"
  "0.5125", 60              => "0.30:45"
  "0", 60                   => "0"
}

test "the well-known formats have their well-known limits" {
  expect print(binary16.largest(:plus)) == "65500"
  expect print(bfloat16.largest(:plus)) == "3.39e38"
  expect print(binary32.largest(:plus)) == "3.4028235e38"
  expect print(binary64.largest(:plus)) == "1.7976931348623157e308"
  expect print(x87_extended.largest(:plus)) == "1.189731495357231765e4932"
  expect print(binary128.largest(:plus)) == "1.189731495357231765085759326628007e4932"
  expect print(try binary32.exact(:plus, Nat(1), -149)) == "1e-45"
  expect print(try x87_extended.exact(:plus, Nat(1), -16_445)) == "4e-4951"
  expect print(try binary128.exact(:plus, Nat(1), -16_494)) == "6e-4966"
}

// Returns a literal's significant digits, without the package's parser.
fn significant_digits(text: Str, radix: Int) -> List<Int> {
  mark: u8 = if radix <= 16 and text.has('p') { 'p' } else if radix <= 10 { 'e' } else { '@' }
  mantissa = text.trim_prefix("-").cut(mark).0
  digits = if radix <= 36 {
    mantissa.bytes.filter_map(character => character.to_digit(radix))
  } else {
    mantissa.replace(".", ":").split(':').filter_map(digit => digit.to_int())
  }

  first = digits.find_where(digit => digit != 0) else return [0]
  copy digits[first..=digits.find_last_where(digit => digit != 0) else first]
}

test "what's printed reads back, and has the shortest numeral's digits unless a p saves one" (
  seed: u64,
) {
  var rng = random.new(seed)
  for _ in 0..20 {
    value = samples.value(edit rng, samples.format(edit rng))
    radix = samples.pick(edit rng, samples.radixes)
    text = print(value, radix)
    expect read(text, value.format, radix).value == value
    digits = (try shortest_numeral(value, radix)).digits
    if radix <= 16 and text.has('p') {
      expect significant_digits(text, radix).size == digits.size - 1
      expect not read(text, value.format, radix).is_inexact
    } else {
      expect significant_digits(text, radix) == digits
    }
  }
}

test "zeros and infinities read back in every radix" {
  sign = each(Sign.all)
  for radix in 2..40 {
    for value in [binary32.zero(sign), binary32.infinity(sign)] {
      expect read(print(value, radix), binary32, radix).value == value
    }
  }
}

test "the ends of the widest exponent range print and read back" {
  format = samples.widest(each(1, 53, 200))
  radix = each(2, 3, 10, Int.max_value())
  for value in [format.largest(:plus), try format.exact(:plus, Nat(1), format.lowest_exponent())] {
    expect read(print(value, radix), format, radix).value == value
  }
}

test "of two shortest literals that are equally near, the even one is printed" {
  format = Format { precision: 2, min_exponent: -9, max_exponent: 9 }
  expect print(read("0.75", format).value) == "0.8"
  expect print(read("0.25", Format { ..format, precision: 1 }).value) == "0.2"
}

test "a literal with a power of two doesn't have fewer digits than what's printed" {
  (text, radix) = each(("3p-1", 16), ("7p4", 8), ("3p1", 4), ("-c.ccccdp-7", 16))
  printed = print(read(text, binary32, radix).value, radix)
  expect significant_digits(printed, radix).size == significant_digits(text, radix).size
}
