// Divides two numbers of many limbs, by Knuth's Algorithm D.
import ./limbs

// Returns the quotient, and leaves the remainder in `rest`. The top divisor.size limbs of `rest`
// have to be less than the divisor.
pub fn divide(edit rest: [u64], divisor: [u64]) -> List<u64> {
  require 1 <= divisor.size <= rest.size, divisor[divisor.size - 1] >= 1 << 63

  var quotient = List.filled(rest.size - divisor.size, u64(0))
  for i in reverse 0..quotient.size {
    quotient[i] = divide_once(edit rest[i..i + divisor.size + 1], divisor)
  }

  quotient
}

// Finds one limb of the quotient, and leaves the remainder in `rest`.
fn divide_once(edit rest: [u64], divisor: [u64]) -> u64 {
  require divisor.size >= 1, rest.size == divisor.size + 1

  size = divisor.size
  top = divisor[size - 1]

  // The guess is never too small. As the divisor's top bit is set, it's at most 2 too large.
  var guess = if rest[size] < top {
    rest[size].div_wide(rest[size - 1], top).0
  } else {
    u64.max_value()
  }

  borrow = limbs.subtract_multiple(edit rest[..size], divisor, guess)
  var is_negative = rest[size] < borrow
  rest[size] = rest[size] -% borrow
  while is_negative {
    guess -= 1
    is_negative = not limbs.add(edit rest, divisor)
  }

  guess
}
