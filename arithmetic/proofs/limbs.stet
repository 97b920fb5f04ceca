// Facts about the number that some limbs stand for.
part of limbs

pub proof fn place_grows(low: Int, high: Int) {
  require 0 <= low <= high

  claim place(low) <= place(high)
}

pub proof fn zeros_on_top(limbs: [u64], size: Int) {
  require 0 <= size <= limbs.size, every i in size..limbs.size { limbs[i] == 0 }

  claim value(limbs) == value(limbs[..size])

  if size < limbs.size { zeros_on_top(limbs[..limbs.size - 1], size) }
}

pub proof fn longer_is_larger(short: [u64], long: [u64]) {
  claim if short.size < long.size and has_no_zero_on_top(long) { value(short) < value(long) }

  if short.size < long.size { place_grows(short.size, long.size - 1) }
}

pub proof fn equal_values_have_equal_limbs(a: [u64], b: [u64]) {
  require a.size == b.size, value(a) == value(b)

  claim a == b

  if a.size > 0 {
    equal_values_have_equal_limbs(a[..a.size - 1], b[..b.size - 1])
  }
}

pub proof fn place_of_sum(a: Int, b: Int) {
  require a >= 0, b >= 0

  claim place(a + b) == place(a) * place(b)

  if b > 0 { place_of_sum(a, b - 1) }
}

pub proof fn place_is_power_of_two(index: Int) {
  claim place(index) == pow2(64 * index)

  if index > 0 {
    place_is_power_of_two(index - 1)
    pow2_of_sum(64, 64 * (index - 1))
  }
}

pub proof fn split(limbs: [u64], at: Int) {
  require 0 <= at <= limbs.size

  claim value(limbs) == value(limbs[..at]) + value(limbs[at..]) * place(at)

  last = limbs.size - 1
  if at <= last {
    split(limbs[..last], at)
    place_of_sum(last - at, at)
  }
}

// What an edit of the limbs from `start` to `end` does to the whole number.
pub proof fn part_changed(before: [u64], after: [u64], start: Int, end: Int) {
  require 0 <= start <= end <= before.size, after.size == before.size
  require after[..start] == before[..start], after[end..] == before[end..]

  claim value(after) - value(before)
    == (value(after[start..end]) - value(before[start..end])) * place(start)

  split(before[..end], start)
  split(after[..end], start)
}

pub proof fn width_of_limbs(limbs: [u64]) {
  require limbs.size > 0, has_no_zero_on_top(limbs)

  spec last = limbs.size - 1

  claim bits.has_width(value(limbs), 64 * last + limbs[last].bit_width())

  bits.width_of_word(limbs[last])
  place_is_power_of_two(last)
  bits.width_of_join(limbs[last], limbs[last].bit_width(), value(limbs[..last]), 64 * last)
}

// A number's limb, with zeros beyond both of its ends.
pub spec fn limb_at(limbs: [u64], index: Int) -> u64 {
  if 0 <= index < limbs.size { limbs[index] } else { 0 }
}

// The number that a limb and all those above it make.
spec fn from_limb(limbs: [u64], index: Int) -> Int {
  opaque

  claim result >= 0

  if index < 0 { value(limbs) * place(-index) } else { value(limbs[min(index, limbs.size)..]) }
}

proof fn from_limb_steps(limbs: [u64], index: Int) {
  claim from_limb(limbs, index) == limb_at(limbs, index) + (1 << 64) * from_limb(limbs, index + 1)

  if 0 <= index < limbs.size { split(limbs[index..], 1) }
}

// Skipping whole limbs and then some bits is one shift.
proof fn from_limb_is_shifted(limbs: [u64], index: Int, offset: Int) {
  require 0 <= offset < 64

  claim from_limb(limbs, index) / pow2(offset) == bits.shifted(value(limbs), -64 * index - offset)

  if index < 0 {
    place_is_power_of_two(-index)
    bits.low_bits_of_join(value(limbs), 0, -64 * index, offset)
  } else {
    if index <= limbs.size { split(limbs, index) } else { place_grows(limbs.size, index) }
    prove from_limb(limbs, index) == value(limbs) / place(index)

    pow2_of_sum(64 * index, offset)
    bits.dividing_twice(value(limbs), place(index), pow2(offset))
  }
}

pub proof fn bit_of_limb(limbs: [u64], position: Int) {
  require position >= 0

  spec (index, offset) = (position / 64, position % 64)

  claim value(limbs) / pow2(position) % 2
    == if index < limbs.size { limbs[index] / pow2(offset) % 2 } else { 0 }

  from_limb_is_shifted(limbs, index, offset)
  from_limb_steps(limbs, index)
  bits.low_bits_of_join(from_limb(limbs, index + 1), limb_at(limbs, index), 64, offset)
  prove pow2(64 - offset) == 2 * pow2(63 - offset)
}

pub proof fn bits_below_lowest_limb(limbs: [u64], lowest: Int, count: Int) {
  require 0 <= lowest < limbs.size, limbs[lowest] != 0, every i in 0..lowest { limbs[i] == 0 }

  claim (64 * lowest + limbs[lowest].trailing_zeros() < count) == (value(limbs) % pow2(count) != 0)

  upper = from_limb(limbs, lowest)
  split(limbs, lowest)
  zeros_on_top(limbs[..lowest], 0)
  place_is_power_of_two(lowest)
  rest = count - 64 * lowest
  if rest <= 0 {
    if count >= 0 { bits.low_bits_of_join(upper, 0, 64 * lowest, count) }
  } else {
    pow2_of_sum(64 * lowest, rest)
    bits.dividing_twice(value(limbs), pow2(64 * lowest), pow2(rest))
    index_splits(upper, 0, pow2(64 * lowest))
    prove (value(limbs) % pow2(count) != 0) == (upper % pow2(rest) != 0)
    from_limb_steps(limbs, lowest)
    bits.trailing_zeros_divide(limbs[lowest], rest)
    bits.low_bits_of_join(from_limb(limbs, lowest + 1), limbs[lowest], 64, min(rest, 64))
    if rest > 64 { pow2_of_sum(64, rest - 64) }
  }
}

// Limb `index` of a shifted number comes from two neighbors.
pub spec fn shifted_limb(limbs: [u64], index: Int, offset: Int) -> Int {
  limb_at(limbs, index + 1) % pow2(offset) * pow2(64 - offset)
    + limb_at(limbs, index) / pow2(offset)
}

proof fn shifted_limb_steps(limbs: [u64], index: Int, offset: Int) {
  require 0 <= offset < 64

  claim from_limb(limbs, index) / pow2(offset)
    == shifted_limb(limbs, index, offset) + (1 << 64) * (from_limb(limbs, index + 1) / pow2(offset))

  from_limb_steps(limbs, index)
  bits.word_is_64_bits()
  above = from_limb(limbs, index + 1)
  bits.low_bits_of_join(above, limb_at(limbs, index), 64, offset)
  bits.low_bits_of_join(from_limb(limbs, index + 2), limb_at(limbs, index + 1), 64, offset)
  pow2_of_sum(offset, 64 - offset)
  prove above * pow2(64 - offset)
    == above % pow2(offset) * pow2(64 - offset) + (1 << 64) * (above / pow2(offset))
}

proof fn shifted_limbs_add_up(limbs: [u64], out: [u64], first: Int, offset: Int) {
  require 0 <= offset < 64
  require every i in 0..out.size { out[i] == shifted_limb(limbs, first + i, offset) }

  claim from_limb(limbs, first) / pow2(offset)
    == value(out) + from_limb(limbs, first + out.size) / pow2(offset) * place(out.size)

  if out.size > 0 {
    shifted_limbs_add_up(limbs, out[..out.size - 1], first, offset)
    shifted_limb_steps(limbs, first + out.size - 1, offset)
  }
}

pub proof fn limbs_of_shift(limbs: [u64], out: [u64], first: Int, offset: Int) {
  spec whole = bits.shifted(value(limbs), -64 * first - offset)

  require 0 <= offset < 64, whole < pow2(64 * out.size)
  require every i in 0..out.size { out[i] == shifted_limb(limbs, first + i, offset) }

  claim value(out) == whole

  shifted_limbs_add_up(limbs, out, first, offset)
  from_limb_is_shifted(limbs, first, offset)
  place_is_power_of_two(out.size)
}

// A dividend that's shifted into one more limb has top limbs that are less than a divisor whose
// width is a whole number of limbs.
pub proof fn spare_limb_is_enough(
  number: [u64],
  rest: [u64],
  divisor: [u64],
  shift: Int,
  width: Int,
) {
  require 0 <= shift < 64, value(rest) == value(number) * pow2(shift), rest.size > number.size
  require divisor.size > 0, has_no_zero_on_top(divisor)
  require bits.has_width(value(divisor), width), width % 64 == 0

  claim value(rest) < value(divisor) * place(rest.size - divisor.size)

  longer_is_larger(rest, divisor)
  if divisor.size > rest.size { return }

  top = divisor.size - 1
  bits.width_compares(value(divisor), width, 64 * top)
  place_is_power_of_two(top)
  pow2_grows(64 * top + shift, width - 1)
  pow2_of_sum(64 * top, shift)
  place_of_sum(top, rest.size - divisor.size)
  place_grows(number.size, rest.size - 1)
  mul_monotonic(place(top) * pow2(shift), value(divisor), place(rest.size - divisor.size))
}
