// The leading 128 bits of a power. They're enough to scale one word to another, which is all that
// the everyday formats usually need, and they take no memory from the heap.
part proofs/word_power

import ./arithmetic/approximation
import ./arithmetic/approximation { Estimate }
import ./arithmetic/bits
import ./arithmetic/fraction as fractions
import ./arithmetic/limbs { multiply_words }

// The power is at least (high, low) * 2^exponent, and the top bit of `high` is set. It's exactly
// that if `cuts` is 0. Otherwise it's more, by less than one part in 2^127 for each cut, which even
// compounded is less than 4 * cuts units of the last place.
pub type WordPower { high: u64, low: u64, exponent: Int, cuts: u64 }

spec fn WordPower.leading(self) -> Int { @high * (1 << 64) + @low }

spec fn WordPower.estimate(self, odd: Int, count: Int) -> Estimate {
  Estimate { base: odd, count, leading: @leading(), exponent: @exponent, cuts: @cuts }
}

// Whether this is odd^count, to within its error.
pub spec fn WordPower.stands_for(self, odd: Int, count: Int) -> Bool {
  @high >= 1 << 63
    and @cuts <= max(2 * count.abs() - 1, 0)
    and @estimate(odd, count).is_sound(1 << 127)
}

// These cover decimal for all of binary64.
const reach = 400
const powers_of_five: PowersOfFive = PowersOfFive()

type PowersOfFive { all: List<WordPower> }
  claim every i in 0..@all.size { @all[i].stands_for(5, i - reach) }

fn PowersOfFive.new() -> PowersOfFive {
  PowersOfFive { all: List.filled_by(2 * reach + 1, i => work_out(5, i - reach)) }
}

// Returns odd^count, where the count may be negative.
pub inline fn WordPower.new(odd: u64, count: Int) -> WordPower {
  require odd % 2 == 1, -(1 << 58) < count < 1 << 58

  claim result.stands_for(odd, count)

  if odd == 5 and powers_of_five.all.get(count + reach) is some(power) { return power }
  work_out(odd, count)
}

// Returns number * power * 2^shift, rounded down, and whether that's exact. It returns none if the
// power's error leaves that in doubt, and may if the answer is 0 or has more than 63 bits.
pub inline fn WordPower.multiply(self, number: u64, shift: Int) -> (u64, Bool)? {
  require number > 0

  claim if @cuts < 1 << 62 and result is some((whole, is_exact)) {
    @settles(number, shift, whole, is_exact)
  }

  claim every odd: u64, count: Int {
    if odd > 0
        and count.abs() < 1 << 58
        and @stands_for(odd, count)
        and result is some((whole, is_exact)) {
      fractions.scaled(number, odd, count).has_floor(-shift, whole, is_exact)
    }
  } by {
    if result is some((whole, is_exact)) {
      product_has_floor(self, odd, count, number, shift, whole, is_exact)
    }
  }

  zeros = number.leading_zeros()
  (bottom, carry) = multiply_words(number << zeros, @low, 0)
  (middle, top) = multiply_words(number << zeros, @high, carry)

  // The point has to fall within the product's top word.
  places = zeros - @exponent - shift - 128
  if not (0 <= places < 64) { return none }
  all_ones = (u64(1) << places) - 1
  fraction = top & all_ones
  proof bits.word_shifts(number, zeros)
  prove number * pow2(zeros) * @leading() == three_words(top, middle, bottom)
  proof point_in_top_word(top, middle, bottom, places, 0)
  if @cuts == 0 { return (top >> places, (fraction | middle | bottom) == 0) }

  could_carry = fraction == all_ones and middle.checked_add(4 * @cuts) is none
  if could_carry { return none }

  proof mul_monotonic(number * pow2(zeros), 1 << 64, 4 * @cuts)
  proof if @cuts < 1 << 62 {
    point_in_top_word(top, middle, bottom, places, number * pow2(zeros) * (4 * @cuts))
  }

  (top >> places, false)
}

fn work_out(odd: u64, count: Int) -> WordPower {
  claim if odd % 2 == 1 { result.stands_for(odd, count) }

  if odd == 1 or count == 0 {
    proof approximation.power_of_one(count)
    return from_word(1)
  }

  factor = if count > 0 { from_word(odd) } else { reciprocal(odd) }
  proof if count > 0 and odd > 0 { word_stands_for(factor, odd, 1) }
  steps = count.abs()
  var power = factor
  spec var reached = count.sign()
  proof bits.width_of_word(u64(steps))
  for position in reverse 0..steps.bit_width() - 1 {
    invariant reached == if count > 0 { steps / pow2(position) } else { -(steps / pow2(position)) }

    // The power so far is for the bits of the count that have been taken.
    invariant reached != 0 and if odd % 2 == 1 { power.stands_for(odd, reached) }

    proof bits.next_bit(steps, position)
    spec root = power
    power = power.times(power)
    proof if odd % 2 == 1 { product_stands_for(root, root, power, odd, reached, reached) }
    spec reached = 2 * reached
    if ((steps >> position) & 1) == 1 {
      spec square = power
      power = power.times(factor)
      proof if odd % 2 == 1 {
        product_stands_for(square, factor, power, odd, reached, count.sign())
      }

      spec reached += count.sign()
    }
  }

  power
}

fn from_word(word: u64) -> WordPower {
  claim if word > 0 { result.is_word(word) }

  zeros = word.leading_zeros()
  proof if word > 0 { bits.word_shifts(word, zeros) }
  WordPower { high: word << zeros, low: 0, exponent: -64 - zeros, cuts: 0 }
}

fn reciprocal(odd: u64) -> WordPower {
  require odd % 2 == 1, odd > 1

  claim result.stands_for(odd, -1)

  zeros = odd.leading_zeros()
  proof bits.word_shifts(odd, zeros)
  (high, rest) = (u64(1) << 63).div_wide(0, odd << zeros)
  (low, _remainder) = rest.div_wide(0, odd << zeros)
  proof quotient_is_reciprocal(odd, zeros, high * (1 << 64) + low, _remainder)
  WordPower { high, low, exponent: zeros - 191, cuts: 1 }
}

inline fn WordPower.times(self, other: WordPower) -> WordPower {
  claim if @high >= 1 << 63 and other.high >= 1 << 63 { result.is_product(self, other) }

  // The whole product has four words, from w0 up to w3.
  (w0, carry) = multiply_words(@low, other.low, 0)
  (cross_low, cross_high) = multiply_words(@high, other.low, carry)
  (w1, next_carry) = multiply_words(@low, other.high, cross_low)
  (top_low, top_high) = multiply_words(@high, other.high, cross_high)
  w2 = top_low +% next_carry
  w3 = top_high + u64(Int(w2 < top_low))
  spec product = @leading() * other.leading()
  prove product == (w3 * (1 << 64) + w2) * (1 << 128) + w1 * (1 << 64) + w0
  proof product_grows(1 << 127, 1 << 127, @leading(), other.leading())
  proof pow2_is_shift(127)

  prove ((w1 | w0) != 0) == (product % (1 << 128) != 0)
  prove (((w1 <<% 1) | w0) != 0) == (w1 % (1 << 63) != 0 or w0 != 0)
  prove ((w2 <<% 1) | (w1 >> 63)) == w2 % (1 << 63) * 2 + w1 / (1 << 63)
  prove if w3 < 1 << 63 { ((w3 << 1) | (w2 >> 63)) == w3 * 2 + w2 / (1 << 63) }

  exponent = @exponent + other.exponent + 128
  cuts = @cuts + other.cuts
  if w3 >= 1 << 63 {
    return WordPower { high: w3, low: w2, exponent, cuts: cuts + u64(Int((w1 | w0) != 0)) }
  }

  WordPower {
    high: (w3 << 1) | (w2 >> 63),
    low: (w2 <<% 1) | (w1 >> 63),
    exponent: exponent - 1,
    cuts: cuts + u64(Int(((w1 <<% 1) | w0) != 0)),
  }
}
