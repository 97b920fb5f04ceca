// Divides two numbers of many limbs. A short quotient is found by Knuth's Algorithm D, and a long
// one by Burnikel and Ziegler's recursion, which turns most of the work into multiplications.
import ./limbs
import ./multiplication

// With fewer limbs than this in the quotient or the divisor, long division is faster.
const recursion_size = 48

// Returns the quotient, and leaves the remainder in `rest`. The top divisor.size limbs of `rest`
// have to be less than the divisor.
pub fn divide(edit rest: [u64], divisor: [u64]) -> List<u64> {
  require 1 <= divisor.size <= rest.size, divisor[divisor.size - 1] >= 1 << 63

  var quotient = List.filled(rest.size - divisor.size, u64(0))
  fill(edit quotient, edit rest, divisor)
  quotient
}

// allow(may-not-terminate): every second level halves the quotient, down to `recursion_size`.
fn fill(edit quotient: [u64], edit rest: [u64], divisor: [u64]) {
  require divisor.size >= 1, rest.size == quotient.size + divisor.size

  if min(quotient.size, divisor.size) < recursion_size {
    for i in reverse 0..quotient.size {
      quotient[i] = divide_once(edit rest[i..i + divisor.size + 1], divisor)
    }
  } else if quotient.size >= divisor.size {
    half = quotient.size / 2
    fill(edit quotient[half..], edit rest[half..], divisor)
    fill(edit quotient[..half], edit rest[..half + divisor.size], divisor)
  } else {
    fill_by_guessing(edit quotient, edit rest, divisor)
  }
}

// Guesses the quotient from as many of the divisor's top limbs as it has itself, and corrects that.
// This is `divide_once` with a block of limbs in place of one.
fn fill_by_guessing(edit quotient: [u64], edit rest: [u64], divisor: [u64]) {
  require 1 <= quotient.size < divisor.size, rest.size == quotient.size + divisor.size

  cut = divisor.size - quotient.size
  top = divisor[cut..]
  if limbs.is_less(rest[divisor.size..], top) {
    fill(edit quotient, edit rest[cut..], top)
  } else {
    // The top limbs are equal, so the guess is the largest that fits, and this is what it leaves.
    quotient.fill(u64.max_value())
    rest[divisor.size..].fill(0)
    _ = limbs.add(edit rest[cut..], top)
  }

  var is_negative = limbs.subtract(edit rest, multiplication.multiply(quotient, divisor[..cut]))
  while is_negative {
    _ = limbs.subtract(edit quotient, [1])
    is_negative = not limbs.add(edit rest, divisor)
  }
}

// Finds one limb of the quotient, and leaves the remainder in `rest`.
fn divide_once(edit rest: [u64], divisor: [u64]) -> u64 {
  require divisor.size >= 1, rest.size == divisor.size + 1

  size = divisor.size
  top = divisor[size - 1]

  // The guess is never too small. As the divisor's top bit is set, it's at most 2 too large.
  var guess = if rest[size] < top {
    rest[size].div_wide(rest[size - 1], top).0
  } else {
    u64.max_value()
  }

  borrow = limbs.subtract_multiple(edit rest[..size], divisor, guess)
  var is_negative = rest[size] < borrow
  rest[size] = rest[size] -% borrow
  while is_negative {
    guess -= 1
    is_negative = not limbs.add(edit rest, divisor)
  }

  guess
}
