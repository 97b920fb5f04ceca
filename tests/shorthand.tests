// Short ways to write the values and the answers in cases of `print_as`.
import radix_float { Float, Nat, Printed, Sign, binary64, read }
import ./samples

// An exponent whose power of two has far too many digits to work out.
pub const far = 1_000_000_000_000_000

pub fn double(text: Str) -> Float { read(text, binary64).value }

pub fn power_of_two(exponent: Int, sign: Sign = :plus) -> Float {
  samples.widest(53).exact(sign, Nat(1), exponent) else panic("the power is in range")
}

pub fn exact(text: Str) -> Printed { Printed { text, is_inexact: false } }

pub fn inexact(text: Str) -> Printed { Printed { text, is_inexact: true } }
