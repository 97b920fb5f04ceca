// The leading 128 bits of a power. They're enough to scale one word to another, which is all that
// the everyday formats usually need, and they take no memory from the heap.
import ./arithmetic/limbs { multiply_words }

// The power is at least (high, low) * 2^exponent, and the top bit of `high` is set. It's exactly
// that if `cuts` is 0. Otherwise it's more, by less than one part in 2^127 for each cut, which even
// compounded is less than 4 * cuts units of the last place.
pub type WordPower { high: u64, low: u64, exponent: Int, cuts: u64 }

// These cover decimal for all of binary64.
const reach = 400
const powers_of_five: List<WordPower> = List.filled_by(2 * reach + 1, i => work_out(5, i - reach))

// Returns odd^count, where the count may be negative.
pub inline fn WordPower.new(odd: u64, count: Int) -> WordPower {
  require odd % 2 == 1, -(1 << 58) < count < 1 << 58

  if odd == 5 and powers_of_five.get(count + reach) is some(power) { return power }
  work_out(odd, count)
}

// Returns number * power * 2^shift, rounded down, and whether that's exact. It returns none if the
// power's error leaves that in doubt, and may if the answer is 0 or has more than 63 bits.
pub inline fn WordPower.multiply(self, number: u64, shift: Int) -> (u64, Bool)? {
  require number > 0

  zeros = number.leading_zeros()
  (bottom, carry) = multiply_words(number << zeros, @low, 0)
  (middle, top) = multiply_words(number << zeros, @high, carry)

  // The point has to fall within the product's top word.
  places = zeros - @exponent - shift - 128
  if not (0 <= places < 64) { return none }
  all_ones = (u64(1) << places) - 1
  fraction = top & all_ones
  if @cuts == 0 { return (top >> places, (fraction | middle | bottom) == 0) }

  could_carry = fraction == all_ones and middle.checked_add(4 * @cuts) is none
  if could_carry { none } else { (top >> places, false) }
}

fn work_out(odd: u64, count: Int) -> WordPower {
  if odd == 1 or count == 0 { return from_word(1) }

  factor = if count > 0 { from_word(odd) } else { reciprocal(odd) }
  steps = count.abs()
  var power = factor
  for position in reverse 0..steps.bit_width() - 1 {
    power = power.times(power)
    if ((steps >> position) & 1) == 1 { power = power.times(factor) }
  }

  power
}

fn from_word(word: u64) -> WordPower {
  zeros = word.leading_zeros()
  WordPower { high: word << zeros, low: 0, exponent: -64 - zeros, cuts: 0 }
}

fn reciprocal(odd: u64) -> WordPower {
  require odd % 2 == 1, odd > 1

  zeros = odd.leading_zeros()
  (high, rest) = (u64(1) << 63).div_wide(0, odd << zeros)
  WordPower { high, low: rest.div_wide(0, odd << zeros).0, exponent: zeros - 191, cuts: 1 }
}

inline fn WordPower.times(self, other: WordPower) -> WordPower {
  // The whole product has four words, from w0 up to w3.
  (w0, carry) = multiply_words(@low, other.low, 0)
  (cross_low, cross_high) = multiply_words(@high, other.low, carry)
  (w1, next_carry) = multiply_words(@low, other.high, cross_low)
  (top_low, top_high) = multiply_words(@high, other.high, cross_high)
  w2 = top_low +% next_carry
  w3 = top_high + u64(Int(w2 < top_low))

  exponent = @exponent + other.exponent + 128
  cuts = @cuts + other.cuts
  if w3 >= 1 << 63 {
    return WordPower { high: w3, low: w2, exponent, cuts: cuts + u64(Int((w1 | w0) != 0)) }
  }

  WordPower {
    high: (w3 << 1) | (w2 >> 63),
    low: (w2 <<% 1) | (w1 >> 63),
    exponent: exponent - 1,
    cuts: cuts + u64(Int(((w1 <<% 1) | w0) != 0)),
  }
}
