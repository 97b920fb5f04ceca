// Formats, radixes and values for the tests to try. This isn't a .tests file, so that the scripts
// in test/ can import it too.
import radix_float { Float, Format, Nat, Radix, Sign }
import random { Rng }

// The word's width and the largest radixes are where the packing of digits changes.
pub const radixes: List<Radix> = [
  2,
  3,
  5,
  6,
  7,
  10,
  10,
  10,
  12,
  16,
  36,
  37,
  60,
  256,
  1000,
  65_537,
  1 << 32,
  (1 << 32) + 1,
  1_000_000_000_000_000_000,
  Int.max_value(),
]

pub fn pick<T: Copy>(edit rng: Rng, items: [T]) -> T { items[rng.below(items.size)] }

// A format with the widest range of exponents that's allowed.
pub fn widest(precision: Int) -> Format {
  Format { precision, min_exponent: -(1 << 50), max_exponent: 1 << 50 }
}

pub fn format(edit rng: Rng) -> Format {
  precision = pick(edit rng, [rng.between(1, 8), rng.between(50, 66), rng.between(1, 200)])
  reach = pick(edit rng, [3, 70, 700])
  min_exponent = rng.between(-reach, reach / 3)
  Format { precision, min_exponent, max_exponent: min_exponent + rng.below(2 * reach) }
}

// Leans toward the ends of the format, and toward powers of two and their neighbors.
pub fn value(edit rng: Rng, format: Format) -> Float {
  power = Nat(1).shifted(format.precision)
  noise = Nat.from_limbs(List.filled_by(format.precision / 64 + 1, _ => rng.next()))
  significand = match rng.below(6) {
    0 => power
    1 => power.minus(Nat(1))
    2 => power.plus(Nat(2))
    3 => Nat(u64(rng.between(1, 1000)))
    else => noise.plus(Nat(1))
  }

  (lowest, highest) = (format.lowest_exponent(), format.max_exponent)
  anywhere = rng.between(lowest, highest)
  near_one = rng.between(-8, 70).clamp(lowest, highest)
  top = pick(edit rng, [lowest, format.min_exponent, highest, near_one, anywhere, anywhere])
  format.round(
    pick(edit rng, Sign.all),
    significand,
    top + 1 - significand.bit_width(),
    :down,
  ).value
}
