import big
import ./tests/exact { exact_power, to_big }

type Count = Int where -400 <= it <= 400
type Width = Int where 1 <= it <= 200

// Returns number * radix^count * 2^shift, as a fraction's top and bottom.
fn exact_product(number: Nat, radix: u64, count: Int, shift: Int) -> (big.Nat, big.Nat) {
  top = to_big(number).mul(exact_power(radix, count)).shl(max(shift, 0))
  (top, exact_power(radix, -count).shl(max(-shift, 0)))
}

// Scales the number so that it has about `width` bits, and compares that with exact arithmetic.
fn expect_exact_answer(number: Nat, radix: u64, count: Int, width: Int) {
  base = Base(Int(radix))
  shift = width - number.bit_width() - Int(base.bits_in(count))
  (top, bottom) = exact_product(number, radix, count, shift)
  division = top.div_rem(bottom) else panic("a power isn't zero")

  var scale = Scale(base, count, shift, width)
  floor = scale.apply(number)
  expect to_big(floor.whole) == division.quotient
  expect floor.is_exact == division.remainder.is_zero()
}

test "a scaled number is what exact arithmetic gives" (seed: u64, count: Count, width: Width) {
  expect_exact_answer(Nat(seed | 1), each(2, 3, 10, 1_000_003), count, width)
}

test "a product that is whole, or only just isn't, is told apart" {
  (radix, count, width) = (each(u64(3), 10), each(1, 27, 28, 55, 56, 300), each(10, 57, 200))
  power = Nat.from_limbs(exact_power(radix, count).limbs)
  reciprocal = Nat(1).shifted(3 * power.bit_width()).divided_by(power).0
  for number in [power.minus(Nat(1)), power, power.plus(Nat(1))] {
    expect_exact_answer(number, radix, -count, width)
  }

  for number in [reciprocal, reciprocal.plus(Nat(1))] {
    expect_exact_answer(number, radix, count, width)
  }
}

test "a rough product is within 0.51 of the product" (seed: u64, count: Count, width: Width) {
  radix = each(u64(2), 3, 10, 1_000_003)
  base = Base(Int(radix))
  number = Nat.from_limbs(List.filled(each(1, 20), seed | 1))
  shift = width - 2 - number.bit_width() - Int(base.bits_in(count))
  (top, bottom) = exact_product(number, radix, count, shift)

  guess = to_big(rough_product(number, base, count, shift, width)).mul(bottom)
  error = guess.to_integer().sub(top.to_integer()).magnitude
  expect error.mul(big.Nat.from_u64(100)).compare(bottom.mul(big.Nat.from_u64(51))) <= 0
}

test "a power lies strictly within its error" (seed: u16, count: u8, spare: u8) {
  odd = u64(seed) | 1
  power = Power(odd, count, 64 + Int(spare))
  exact = exact_power(odd, count)
  low = to_big(power.leading).shl(power.dropped)
  high = to_big(power.leading.plus(Nat(power.error))).shl(power.dropped)
  expect if power.error == 0 { low == exact } else { low.compare(exact) < 0 < high.compare(exact) }
}
