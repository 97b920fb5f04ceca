// Why the words of a WordPower stay within their error, and when they settle a product.
part of word_power

// Whether this is exactly one word, moved up to the top.
spec fn WordPower.is_word(self, word: Int) -> Bool {
  @high >= 1 << 63
    and @cuts == 0
    and @low == 0
    and @exponent <= -64
    and @high == word * pow2(-64 - @exponent)
}

proof fn word_stands_for(power: WordPower, odd: Int, count: Int) {
  require odd >= 1, count >= 0 or odd == 1, power.is_word(odd.power(count))

  claim power.stands_for(odd, count)

  pow2_of_sum(-64 - power.exponent, 64)
  approximation.exact_is_sound(odd, count, -power.exponent, 1 << 127)
}

proof fn quotient_is_reciprocal(odd: Int, zeros: Int, leading: Int, remainder: Int) {
  require odd > 1, odd % 2 == 1, 0 <= zeros < 64, leading >= 1 << 127
  require 0 <= remainder < odd * pow2(zeros), leading * (odd * pow2(zeros)) + remainder == 1 << 191

  claim Estimate { base: odd, count: -1, leading, exponent: zeros - 191, cuts: 1 }.is_sound(
    1 << 127
  )

  places = 191 - zeros
  pow2_of_sum(places, zeros)
  bits.odd_does_not_divide(odd, places, leading)
  approximation.reciprocal_is_sound(odd, leading, places, 1 << 127)
}

// Whether this is the leading 128 bits of a product, with one more cut if they aren't all of it.
spec fn WordPower.is_product(self, a: WordPower, b: WordPower) -> Bool {
  (product, places) = (a.leading() * b.leading(), @exponent - a.exponent - b.exponent)
  @high >= 1 << 63
    and places >= 0
    and @leading() == product / pow2(places)
    and @cuts == a.cuts + b.cuts + Int(product % pow2(places) != 0)
}

proof fn product_stands_for(
  a: WordPower,
  b: WordPower,
  product: WordPower,
  odd: Int,
  m: Int,
  n: Int,
) {
  require a.stands_for(odd, m), b.stands_for(odd, n), product.is_product(a, b)
  require (m > 0 and n > 0) or (m < 0 and n < 0)

  claim product.stands_for(odd, m + n)

  approximation.product_is_sound(a.estimate(odd, m), b.estimate(odd, n), 1 << 127)
  whole = a.estimate(odd, m).times(b.estimate(odd, n))
  approximation.cut_is_sound(whole, product.exponent - whole.exponent, 1 << 127)
}

spec fn three_words(top: u64, middle: u64, bottom: u64) -> Int {
  top * (1 << 128) + middle * (1 << 64) + bottom
}

// An error can't change the bits above the point, unless it carries through all of those below it.
proof fn point_in_top_word(top: u64, middle: u64, bottom: u64, places: Int, error: Int) {
  spec (all_ones, low) = ((u64(1) << places) - 1, three_words(top, middle, bottom))

  require 0 <= places < 64, 0 <= error <= 1 << 128
  require (top & all_ones) != all_ones or middle * (1 << 64) + bottom + error < 1 << 128

  claim (low + error) / pow2(128 + places) == top >> places
  claim (low % pow2(128 + places) == 0) == (((top & all_ones) | middle | bottom) == 0)

  pow2_is_shift(128)
  pow2_is_shift(places)
  pow2_of_sum(128, places)
  below = three_words(top & all_ones, middle, bottom)
  division_is_unique(low, pow2(128 + places), top >> places, below)
}

// Whether a product has the same whole part at both ends of the power's error.
spec fn WordPower.settles(self, number: u64, shift: Int, whole: Int, is_exact: Bool) -> Bool {
  zeros = number.leading_zeros()
  (factor, places) = (number * pow2(zeros), zeros - @exponent - shift)
  places > 0
    and factor * @leading() / pow2(places) == whole
    and (factor * @leading() + factor * (4 * @cuts)) / pow2(places) == whole
    and is_exact == (@cuts == 0 and factor * @leading() % pow2(places) == 0)
}

proof fn product_has_floor(
  power: WordPower,
  odd: Int,
  count: Int,
  number: u64,
  shift: Int,
  whole: Int,
  is_exact: Bool,
) {
  require odd > 0,
    number > 0,
    power.stands_for(odd, count),
    power.settles(number, shift, whole, is_exact)

  claim fractions.scaled(number, odd, count).has_floor(-shift, whole, is_exact)

  (zeros, error) = (number.leading_zeros(), 4 * power.cuts)
  size = fractions.scaled(number, odd, count)
  approximation.error_is_bounded(power.estimate(odd, count), 1 << 127, error, number)
  (low, high) = (number * power.leading(), number * power.leading() + number * error)
  fractions.finer_bits(size, low, power.exponent, zeros)
  fractions.finer_bits(size, high, power.exponent, zeros)
  factor = number * pow2(zeros)
  approximation.floor_of_bracket(
    size,
    factor * power.leading(),
    factor * error,
    power.exponent - zeros,
    shift,
  )
}
