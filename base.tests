import ./tests/exact { exact_power }

test "logarithms agree with exact powers" {
  radix = each(2, 3, 10, 36, 37, 60, 1 << 32, (1 << 32) + 1, Int.max_value())
  base = Base(radix)
  for count in 0..40 {
    width = exact_power(u64(radix), count).bit_length()
    expect width - 2 <= base.bits_in(count) <= width - 1
    expect count - 1 <= base.digits_in(width) <= count
    expect base.digits_in(width - 1) < count
    expect -count - 2 <= base.digits_in(-width) < -count
  }
}

// These were worked out separately, with logarithms to 60 decimal places.
test "logarithms are still close at the ends of the widest format" {
  expect Base(10).bits_in(1 << 50) == 3_740_158_532_571_576
  expect Base(3).bits_in(-(1 << 50)) == -1_784_509_131_911_003
  expect Base(10).digits_in(1 << 51) == 677_859_288_149_823
  expect Base(3).digits_in(-(1 << 51)) == -1_420_727_501_540_688
}

test "a chunk is as long as a word allows" {
  expect Base(10).chunk_size == 19 and Base(10).chunk_scale == 10_000_000_000_000_000_000
  expect Base(2).chunk_size == 63 and Base(1 << 32).chunk_size == 1
}

// 2443 is the first radix whose logarithm is short by more than one unit. By logarithms to 120
// decimal places, 2443^100_040_516_738_184 is just above this power of two.
test "a count of digits allows for all of the logarithm's error" {
  expect Base(2443).digits_in(1_125_899_807_950_587) == 100_040_516_738_183
}
