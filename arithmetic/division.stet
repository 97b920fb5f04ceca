// Divides two numbers of many limbs. A short quotient is found by Knuth's Algorithm D, and a long
// one by Burnikel and Ziegler's recursion, which turns most of the work into multiplications.
part proofs/division

import ./limbs
import ./limbs { place, value }
import ./multiplication

// With fewer limbs than this in the quotient or the divisor, long division is faster.
const recursion_size = 48

// Returns the quotient, and leaves the remainder in `rest`. The top divisor.size limbs of `rest`
// have to be less than the divisor.
pub fn divide(edit rest: [u64], divisor: [u64]) -> List<u64> {
  require 1 <= divisor.size <= rest.size, divisor[divisor.size - 1] >= 1 << 63
  proved require value(rest) < value(divisor) * place(rest.size - divisor.size)

  claim value(result) * value(divisor) + value(rest) == value(old rest)
  claim value(rest) < value(divisor)

  var quotient = List.filled(rest.size - divisor.size, u64(0))
  fill(edit quotient, edit rest, divisor)
  quotient
}

// allow(may-not-terminate): every second level halves the quotient, down to `recursion_size`.
fn fill(edit quotient: [u64], edit rest: [u64], divisor: [u64]) {
  require divisor.size >= 1, rest.size == quotient.size + divisor.size
  proved require quotient_fits(rest, divisor)

  claim value(quotient) * value(divisor) + value(rest) == value(old rest)
  claim value(rest) < value(divisor)

  if min(quotient.size, divisor.size) < recursion_size {
    for i in reverse 0..quotient.size {
      invariant value(rest) < value(divisor) * place(i)
      invariant value(quotient[i..]) * place(i) * value(divisor) + value(rest) == value(old rest)

      spec (before, known) = (rest, quotient[i + 1..])
      proof part_fits(rest, divisor, i, i + 1)
      quotient[i] = divide_once(edit rest[i..i + divisor.size + 1], divisor)
      proof part_divided(before, rest, value(divisor), quotient[i], i, i + divisor.size + 1)
      prove value(quotient[i..]) == quotient[i] + value(known) * (1 << 64) by {
        limbs.split(quotient[i..], 1)
      }
    }
  } else if quotient.size >= divisor.size {
    half = quotient.size / 2
    proof part_fits(rest, divisor, half, quotient.size)
    fill(edit quotient[half..], edit rest[half..], divisor)
    proof part_divided(old rest, rest, value(divisor), value(quotient[half..]), half, rest.size)

    spec (before, known) = (rest, quotient[half..])
    proof part_fits(rest, divisor, 0, half)
    fill(edit quotient[..half], edit rest[..half + divisor.size], divisor)
    proof part_divided(
      before,
      rest,
      value(divisor),
      value(quotient[..half]),
      0,
      half + divisor.size,
    )
    prove value(quotient) == value(quotient[..half]) + value(known) * place(half) by {
      limbs.split(quotient, half)
    }
  } else {
    fill_by_guessing(edit quotient, edit rest, divisor)
  }
}

// Guesses the quotient from as many of the divisor's top limbs as it has itself, and corrects that.
// This is `divide_once` with a block of limbs in place of one.
fn fill_by_guessing(edit quotient: [u64], edit rest: [u64], divisor: [u64]) {
  require 1 <= quotient.size < divisor.size, rest.size == quotient.size + divisor.size
  proved require quotient_fits(rest, divisor)

  claim value(quotient) * value(divisor) + value(rest) == value(old rest)
  claim value(rest) < value(divisor)

  cut = divisor.size - quotient.size
  top = divisor[cut..]
  spec (middle, upper) = (value(rest[cut..divisor.size]), value(rest[divisor.size..]))
  prove value(rest[cut..]) == middle + upper * place(quotient.size) by {
    limbs.split(rest[cut..], quotient.size)
  }

  if limbs.is_less(rest[divisor.size..], top) {
    fill(edit quotient, edit rest[cut..], top)
    proof guess_is_enough(old rest, divisor, cut, value(quotient))
  } else {
    // The top limbs are equal, so the guess is the largest that fits, and this is what it leaves.
    prove upper == value(top) by { top_is_no_larger(rest, divisor, cut) }
    quotient.fill(u64.max_value())
    rest[divisor.size..].fill(0)
    proof all_ones(quotient)
    prove value(rest[cut..]) == middle
    prove 2 * place(quotient.size) <= place(2 * quotient.size) by {
      limbs.place_grows(quotient.size + 1, 2 * quotient.size)
    }

    _ = limbs.add(edit rest[cut..], top)
  }

  prove value(old rest) < (value(quotient) + 1) * value(divisor)
  prove value(quotient) * value(top) + value(rest[cut..]) == value((old rest)[cut..])
  prove value(quotient) * value(top) * place(cut) + value(rest) == value(old rest) by {
    limbs.part_changed(old rest, rest, cut, rest.size)
  }

  proof limbs.split(divisor, cut)
  var is_negative = limbs.subtract(edit rest, multiplication.multiply(quotient, divisor[..cut]))
  while is_negative {
    invariant value(quotient) * value(divisor) + value(rest) - Int(is_negative) * place(rest.size)
      == value(old rest)

    prove value(quotient) >= 1
    _ = limbs.subtract(edit quotient, [1])
    is_negative = not limbs.add(edit rest, divisor)
  }
}

// Finds one limb of the quotient, and leaves the remainder in `rest`.
fn divide_once(edit rest: [u64], divisor: [u64]) -> u64 {
  require divisor.size >= 1, rest.size == divisor.size + 1
  proved require quotient_fits(rest, divisor)

  claim result * value(divisor) + value(rest) == value(old rest)
  claim value(rest) < value(divisor)

  size = divisor.size
  top = divisor[size - 1]

  // The guess is never too small. As the divisor's top bit is set, it's at most 2 too large.
  var guess = if rest[size] < top {
    rest[size].div_wide(rest[size - 1], top).0
  } else {
    u64.max_value()
  }

  prove value(rest) < (guess + 1) * value(divisor) by {
    if rest[size] < top { guess_is_enough(rest, divisor, size - 1, guess) }
  }

  borrow = limbs.subtract_multiple(edit rest[..size], divisor, guess)
  spec lower = value(rest[..size])
  var is_negative = rest[size] < borrow
  rest[size] = rest[size] -% borrow
  prove value(rest) == lower + rest[size] * place(size)
  prove rest[size] == (old rest)[size] - borrow + Int(is_negative) * (1 << 64)
  while is_negative {
    invariant guess * value(divisor) + value(rest) - Int(is_negative) * place(rest.size)
      == value(old rest)

    guess -= 1
    is_negative = not limbs.add(edit rest, divisor)
  }

  guess
}
