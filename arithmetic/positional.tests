import big
import random

test "digits of any length become the right number, and come back" (seed: u64) {
  var rng = random.new(seed)
  radix = each(u64(3), 1 << 32, 10_000_000_000_000_000_000, u64.max_value())
  size = [0, 1, 32, 33, 64, 65, rng.below(300)][rng.below(7)]
  filler = [0, radix - 1, rng.next() % radix][rng.below(3)]
  digits = List.filled_by(size, i => {
    if i == 0 or rng.below(20) == 0 { 1 + rng.next() % (radix - 1) } else { filler }
  })

  var expected = big.Nat.zero()
  for digit in digits {
    expected = expected.mul(big.Nat.from_u64(radix)).add(big.Nat.from_u64(digit))
  }

  number = from_digits(digits, radix)
  expect number.limbs() == expected.limbs
  expect to_digits(number, radix) == digits
}
