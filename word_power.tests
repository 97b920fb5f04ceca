import big { Nat }
import ./tests/exact { exact_power }

// Compares significand * 2^exponent with odd^count.
fn compare(significand: Nat, exponent: Int, odd: u64, count: Int) -> Int {
  left = significand.mul(exact_power(2, exponent)).mul(exact_power(odd, -count))
  left.compare(exact_power(odd, count).mul(exact_power(2, -exponent)))
}

test "a power lies strictly within its error" {
  odd = each(u64(1), 3, 5, 7, (1 << 32) + 1, (1 << 63) - 1)
  for count in -reach - 2..=reach + 2 {
    power = WordPower(odd, count)
    low = Nat.from_limbs([power.low, power.high])
    expect low.bit_length() == 128
    expect compare(low, power.exponent, odd, count).sign() == if power.cuts == 0 { 0 } else { -1 }
    if power.cuts > 0 {
      expect compare(low.add(Nat.from_u64(4 * power.cuts)), power.exponent, odd, count) > 0
    }
  }
}

test "an everyday product is settled, unless an inexact power hides that it's whole" {
  expect WordPower(5, 2).multiply(3, -1) == (37, false)
  expect WordPower(5, 2).multiply(3, 1) == (150, true)
  expect WordPower(5, -2).multiply(76, 3) == (24, false)
  expect WordPower(5, -2).multiply(75, 3) is none
}
