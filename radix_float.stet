// Converts between digit strings in any radix and binary floating-point values of any precision.

pub module

import ./arithmetic/nat

// A natural number of any size, such as a significand.
pub type Nat = nat.Nat
