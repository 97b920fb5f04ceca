// Two programs that might use the package: a cross-compiler that reads literals for a machine with
// unusual floats, and an exporter that writes measurements compactly.
import radix_float { Format, binary16, from_f64, print, read }

// The target has 24-bit floats, with 16 stored bits of significand and 7 of exponent.
const target = Format { precision: 17, min_exponent: -62, max_exponent: 63 }

fn compile(literal: Str) -> Text {
  (digits, radix) = if literal.strip_prefix("0x") is some(hex) { (hex, 16) } else { (literal, 10) }
  rounded = read(digits, target, radix) catch e { return "error: {e}" }
  if rounded.did_overflow {
    return "error: the largest float is {print(target.largest(:plus))}"
  }

  size = match rounded.value.magnitude {
    :finite(significand, exponent) => "{significand} * 2^{exponent}"
    :infinite => "infinity"
  }

  sign = if rounded.value.sign == :minus { "-" } else { "" }
  "{sign}{size}{if rounded.is_inexact { ", rounded" } else { "" }}"
}

// The sensor is good to 11 bits, so digits beyond those would only be noise.
fn export_reading(measurement: F64) -> Text {
  value = from_f64(measurement) else return "missing"
  print(value.round_to(binary16).value)
}

fn main() {
  for literal in ["0.1", "-2.5", "0x1.8p-70", "1e19", "1e20", "1.2.3"] {
    Console.print("{literal}: {compile(literal)}")
  }

  Console.print([21.374999, 0.1 + 0.2, -0.000012345, F64.nan()].map(export_reading).join(","))

  // An hour, a minute and a second and a half, in seconds and then in radix 60.
  Console.print(print(read("3661.5", target).value, 60))
}
