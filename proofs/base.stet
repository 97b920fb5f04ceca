// What a radix's logarithm says about its powers.
part of base

// Whether log2(radix) is from `logarithm` to `slack` more, in units of 1 / `scale`.
spec fn is_logarithm(radix: Int, logarithm: Int, slack: Int, scale: Int) -> Bool {
  opaque

  logarithm >= 0 and pow2(logarithm) <= radix.power(scale) <= pow2(logarithm + slack)
}

proof fn power_of_power_of_two(count: Int, times: Int) {
  require count >= 0, times >= 0

  claim pow2(count).power(times) == pow2(count * times)

  fraction.power_of_two(count)
  power_of_power(2, count, times)
}

proof fn logarithm_of_power_of_two(twos: Int, scale: Int) {
  require twos >= 0, scale >= 0

  claim is_logarithm(pow2(twos), twos * scale, 0, scale)

  power_of_power_of_two(twos, scale)
}

// The top word of a mantissa's square is a sound estimate, and so is that with a zero after it.
proof fn square_is_sound(a: Estimate, square: Int) {
  spec next = a.times(a).cut(64)

  require a.is_sound(1 << 62), a.cuts < 1 << 62, a.leading >= 1 << 63
  require square == a.leading * a.leading / (1 << 64)

  claim square >= 1 << 62 and next.leading == square and next.is_sound(1 << 62)
  claim Estimate { ..next, leading: 2 * square, exponent: next.exponent - 1 }.is_sound(1 << 62)

  approximation.product_is_sound(a, a, 1 << 62)
  approximation.cut_is_sound(a.times(a), 64, 1 << 62)
  approximation.padding_is_sound(next, 1 << 62)
}

proof fn estimate_gives_logarithm(a: Estimate) {
  require a.is_sound(1 << 62), a.cuts < 1 << 61, 1 << 63 <= a.leading < 1 << 64
  require a.base >= 1, a.count >= 0, a.exponent >= -63

  claim is_logarithm(a.base, a.exponent + 63, 2, a.count)

  power = fraction.scaled(1, a.base, a.count)
  approximation.at_most_double(a, 1 << 62)
  fraction.finer_bits(power, 1, a.exponent + 63, 63)
  fraction.finer_bits(power, 1, a.exponent + 65, 65)
  fraction.versus_falls(power, 1 << 63, a.leading, a.exponent)
  fraction.versus_falls(power, 2 * a.leading, 1 << 65, a.exponent)
  versus_power_of_two(a.base, a.count, a.exponent + 63)
  versus_power_of_two(a.base, a.count, a.exponent + 65)
}

// radix^count is compared with 2^bits by multiplying out the negative powers.
proof fn versus_power_of_two(radix: Int, count: Int, bits: Int) {
  require radix >= 1

  spec (left, right) = (radix.power(count) * pow2(-bits), radix.power(-count) * pow2(bits))

  claim fraction.scaled(1, radix, count).versus(1, bits)
    == if left < right { -1 } else { Int(left > right) }

  fraction.power_of_two(bits)
}

// The logarithm of radix^count * 2^bits, if neither is negative.
proof fn logarithm_of_product(
  radix: Int,
  logarithm: Int,
  slack: Int,
  scale: Int,
  count: Int,
  bits: Int,
) {
  require radix >= 1, slack >= 0, scale >= 1, count >= 0, bits >= 0
  require is_logarithm(radix, logarithm, slack, scale)

  claim is_logarithm(
    radix.power(count) * pow2(bits),
    logarithm * count + bits * scale,
    slack * count,
    scale,
  )

  (low, high) = (logarithm * count, (logarithm + slack) * count)
  prove logarithm >= 0
  power_of_product(radix.power(count), pow2(bits), scale)
  power_of_power(radix, count, scale)
  power_of_power_of_two(logarithm + slack, count)
  power_grows_with_base(pow2(logarithm), radix.power(scale), count)
  power_grows_with_base(radix.power(scale), pow2(logarithm + slack), count)
  pow2_of_sum(low, bits * scale)
  pow2_of_sum(high, bits * scale)
  mul_monotonic(radix.power(count * scale), pow2(high), pow2(bits * scale))
}

proof fn power_grows_strictly(low: Int, high: Int, count: Int) {
  require 1 <= low < high, count >= 1

  claim low.power(count) < high.power(count)
}

// Numbers are in the order of their logarithms.
proof fn logarithms_order(
  a: Int,
  a_low: Int,
  a_slack: Int,
  b: Int,
  b_low: Int,
  b_slack: Int,
  scale: Int,
) {
  require a >= 1, b >= 1, scale >= 1, a_slack >= 0
  require is_logarithm(a, a_low, a_slack, scale), is_logarithm(b, b_low, b_slack, scale)

  claim if a_low + a_slack <= b_low { a <= b }
  claim if a_low + a_slack < b_low { a < b }

  if a_low + a_slack <= b_low { pow2_grows(a_low + a_slack, b_low) }
  if b < a { power_grows_strictly(b, a, scale) }
}

// A power of the radix is on the side of 2^bits that both bounds on its logarithm are.
proof fn logarithm_decides(
  radix: Int,
  logarithm: Int,
  slack: Int,
  scale: Int,
  count: Int,
  bits: Int,
) {
  require radix >= 1, slack >= 0, scale >= 1, is_logarithm(radix, logarithm, slack, scale)

  spec order = fraction.scaled(1, radix, count).versus(1, bits)

  claim if bits * scale <= count * logarithm + min(count, 0) * slack { order >= 0 }
  claim if count * logarithm + max(count, 0) * slack < bits * scale { order < 0 }

  (up, down, more, fewer) = (max(count, 0), max(-count, 0), max(bits, 0), max(-bits, 0))
  (left, right) = (radix.power(up) * pow2(fewer), radix.power(down) * pow2(more))
  versus_power_of_two(radix, count, bits)
  logarithm_of_product(radix, logarithm, slack, scale, up, fewer)
  logarithm_of_product(radix, logarithm, slack, scale, down, more)
  (left_low, right_low) = (logarithm * up + fewer * scale, logarithm * down + more * scale)
  logarithms_order(left, left_low, slack * up, right, right_low, slack * down, scale)
  logarithms_order(right, right_low, slack * down, left, left_low, slack * up, scale)
}
