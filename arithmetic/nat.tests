// Nat is compared with the big integers that come with the language.
import random
import random { Rng }
import ../tests/exact { to_big }

// Carries and borrows go wrong at limbs that are nearly empty or nearly full.
type Limb = zero | one | half | nearly_full | full | other(u64)
type Limbs = List<Limb> where it.size <= 6

table word(limb: Limb) -> u64 {
  :zero        => 0
  :one         => 1
  :half        => 1 << 63
  :nearly_full => u64.max_value() - 1
  :full        => u64.max_value()
  :other(seed) => seed *% 0x9e37_79b9_7f4a_7c15
}

fn number(parts: [Limb]) -> Nat { Nat.from_limbs(parts.map(word)) }

test "sums, differences and comparisons are right" (a: Limbs, b: Limbs) {
  (x, y) = (number(a), number(b))
  expect to_big(x.plus(y)) == to_big(x).add(to_big(y))
  expect x.plus(y).minus(y) == x
  expect x.is_less(y) == (to_big(x).compare(to_big(y)) < 0)
}

test "shifts are right" (a: Limbs, count: u8) {
  x = number(a)
  expect to_big(x.shifted(count)) == to_big(x).shl(count)
  expect to_big(x.shifted(-Int(count))) == to_big(x).shr(count)
}

test "bits are found" (a: Limbs, position: u8) {
  x = number(a)
  expect x.bit_width() == to_big(x).bit_length()
  expect x.is_odd() == to_big(x).is_odd()
  expect x.has_bit(position) == to_big(x).has_bit(position)
  expect x.has_bits_below(position) == not to_big(x).low_bits(position).is_zero()
  expect x.to_u64() == to_big(x).to_u64()
  if not x.is_zero() {
    expect to_big(x).has_bit(x.trailing_zeros())
      and to_big(x).low_bits(x.trailing_zeros()).is_zero()
  }
}

test "a shift that leaves nothing takes no memory" {
  expect Nat(0).shifted(1 << 60) == Nat(0)
  expect Nat(5).shifted(-(1 << 60)) == Nat(0)
}

test "products are right" (a: Limbs, b: Limbs, factor: Limb, addend: Limb) {
  (x, y) = (number(a), number(b))
  expect to_big(x.times(y)) == to_big(x).mul(to_big(y))
  expect x.times_word(word(factor), word(addend))
    == x.times(number([factor])).plus(number([addend]))
}

fn expect_division(x: Nat, divisor: Nat) {
  (quotient, remainder) = x.divided_by(divisor)
  expect to_big(quotient).mul(to_big(divisor)).add(to_big(remainder)) == to_big(x)
  expect remainder.is_less(divisor)
}

test "quotients and remainders are right" (a: Limbs, b: Limbs) {
  if not number(b).is_zero() { expect_division(number(a), number(b)) }
}

test "division is right for every short number that's made of extreme limbs" {
  extremes: List<Limb> = [:zero, :one, :half, :full]
  pairs = extremes.flat_map(low => extremes.map(high => [low, high]))
  for divisor in pairs.map(pair => number(pair)).filter(n => not n.is_zero()) {
    for low in pairs {
      for high in pairs {
        expect_division(number([low[0], low[1], high[0], high[1]]), divisor)
      }
    }
  }
}

// Long enough for several levels of recursion, and made of runs, so that carries travel far.
fn long_number(edit rng: Rng) -> Nat {
  var parts = List<Limb>()
  for _ in 0..rng.between(1, 5) {
    run = [Limb.zero, :full, :half, :other(0), :other(0)][rng.below(5)]
    for _ in 0..rng.between(1, 90) {
      parts.push(if run is :other(_) { :other(rng.next()) } else { run })
    }
  }

  number(parts).plus(Nat(1))
}

test "long products and quotients are right" (seed: u64) {
  var rng = random.new(seed)
  (x, y) = (long_number(edit rng), long_number(edit rng))
  product = x.times(y)
  expect to_big(product) == to_big(x).mul(to_big(y))
  expect product.divided_by(y) == (x, Nat(0))
  expect product.minus(Nat(1)).divided_by(y) == (x.minus(Nat(1)), y.minus(Nat(1)))
  expect_division(x, y)

  // This quotient is all ones, so that every guess is the largest that fits.
  expect_division(y.shifted(64 * rng.between(1, 200)).minus(Nat(1)), y)
}

test "a number is shown in decimal" (a: Limbs) {
  expect "{number(a)}" == to_big(number(a)).decimal()
}
