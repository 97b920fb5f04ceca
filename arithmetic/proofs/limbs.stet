// Facts about the number that some limbs stand for.
part of limbs

pub proof fn place_grows(low: Int, high: Int) {
  require 0 <= low <= high

  claim place(low) <= place(high)
}

pub proof fn zeros_on_top(limbs: [u64], size: Int) {
  require 0 <= size <= limbs.size, every i in size..limbs.size { limbs[i] == 0 }

  claim value(limbs) == value(limbs[..size])

  if size < limbs.size { zeros_on_top(limbs[..limbs.size - 1], size) }
}

pub proof fn longer_is_larger(short: [u64], long: [u64]) {
  claim if short.size < long.size and has_no_zero_on_top(long) { value(short) < value(long) }

  if short.size < long.size { place_grows(short.size, long.size - 1) }
}

proof fn top_limb_decides(a: [u64], b: [u64]) {
  require a.size == b.size, a.size > 0

  claim if a[a.size - 1] < b[b.size - 1] { value(a) < value(b) }
}
