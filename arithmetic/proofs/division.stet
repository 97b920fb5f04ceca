// Facts about dividing a part of a number, and about guessing a quotient.
part of division

// The top limbs of `rest` are less than the divisor, so the quotient fits in the limbs below them.
spec fn quotient_fits(rest: [u64], divisor: [u64]) -> Bool {
  value(rest) < value(divisor) * place(rest.size - divisor.size)
}

// Once the quotient is known down to limb `high`, the limbs from `low` up can be divided next.
proof fn part_fits(rest: [u64], divisor: [u64], low: Int, high: Int) {
  spec end = high + divisor.size

  require 0 <= low <= high, end <= rest.size, value(rest) < value(divisor) * place(high)

  claim value(rest[end..]) == 0 and quotient_fits(rest[low..end], divisor)

  limbs.split(rest, end)
  limbs.split(rest[..end], low)
  limbs.place_of_sum(divisor.size, high)
  limbs.place_of_sum(high - low, low)
}

// Dividing those limbs makes the quotient known down to limb `low`.
proof fn part_divided(
  before: [u64],
  after: [u64],
  divisor: Int,
  quotient: Int,
  low: Int,
  end: Int,
) {
  require 0 <= low <= end <= before.size, after.size == before.size
  require after[..low] == before[..low], after[end..] == before[end..], value(before[end..]) == 0
  require quotient * divisor + value(after[low..end]) == value(before[low..end])
  require value(after[low..end]) < divisor

  claim quotient * place(low) * divisor + value(after) == value(before)
  claim value(after) < divisor * place(low)

  limbs.part_changed(before, after, low, end)
  limbs.split(after, end)
  limbs.split(after[..end], low)
}

// A quotient that's guessed from the limbs at `cut` and above is never too small.
proof fn guess_is_enough(rest: [u64], divisor: [u64], cut: Int, guess: Int) {
  require 0 <= cut <= divisor.size <= rest.size, guess >= 0
  require value(rest[cut..]) < (guess + 1) * value(divisor[cut..])

  claim value(rest) < (guess + 1) * value(divisor)

  limbs.split(rest, cut)
  limbs.split(divisor, cut)
  mul_monotonic(value(rest[cut..]) + 1, (guess + 1) * value(divisor[cut..]), place(cut))
}

// If the quotient fits, the top limbs of `rest` are at most as many of the divisor's.
proof fn top_is_no_larger(rest: [u64], divisor: [u64], cut: Int) {
  require 0 <= cut <= divisor.size,
    rest.size == 2 * divisor.size - cut,
    quotient_fits(rest, divisor)

  claim value(rest[divisor.size..]) <= value(divisor[cut..])

  size = divisor.size - cut
  limbs.split(rest, divisor.size)
  limbs.split(divisor, cut)
  limbs.place_of_sum(cut, size)
}

proof fn all_ones(number: [u64]) {
  require every i in 0..number.size { number[i] == u64.max_value() }

  claim value(number) == place(number.size) - 1

  if number.size > 0 { all_ones(number[..number.size - 1]) }
}
