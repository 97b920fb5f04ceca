// Exact arithmetic on the language's own big integers, for the tests beside the modules.
import big
import radix_float { Nat }

pub fn to_big(number: Nat) -> big.Nat { big.Nat { limbs: copy number.limbs() } }

// This is 1 for a negative count, so a fraction's top can take `count` and its bottom `-count`.
pub fn exact_power(base: u64, count: Int) -> big.Nat { big.Nat.from_u64(base).pow(max(count, 0)) }
