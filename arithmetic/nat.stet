// Natural numbers of any size. One that fits in a word is kept off the heap, and each operation
// tries that case first, since it's all that the everyday formats need.
import ./bits
import ./division
import ./limbs
import ./multiplication
import ./positional

// A number is either in `word` or in `long`, and the other is zero or empty. Each number has one
// representation, so `==` compares values. The word is an array so that it can be lent as limbs.
pub type Nat { word: [u64; 1], long: List<u64> }
  where long.size == 0 or (long.size >= 2 and long[long.size - 1] != 0 and word[0] == 0)

pub Nat is Equal

// The number that this stands for, which the claims below compare with plain arithmetic.
pub spec fn Nat.value(self) -> Int {
  opaque

  claim result >= 0

  @word[0] + limbs.value(@long)
}

// A number is shown in decimal.
pub Nat is Shown {
  fn text(self) -> Text {
    chunks = positional.to_digits(self, 10_000_000_000_000_000_000)
    var out = "{chunks.first() else return "0"}"
    for chunk in chunks[1..] { out.add(chunk.zero_pad(19)) }
    out
  }
}

pub inline fn Nat.new(word: u64) -> Nat {
  claim result.value() == word

  Nat { word: [word], long: [] }
}

// Makes a number from its 64-bit limbs, lowest first.
pub fn Nat.from_limbs(take words: List<u64>) -> Nat {
  claim result.value() == limbs.value(old words)

  while words.last() == 0 { _ = words.pop() }

  if words.size <= 1 { Nat(words.first() else 0) } else { Nat { word: [0], long: words } }
}

// The number's 64-bit limbs, lowest first, with no zero on top.
pub inline fn Nat.limbs(self) -> [u64] {
  claim limbs.value(result) == @value() and limbs.has_no_zero_on_top(result)

  if @word[0] != 0 { @word[..] } else { @long[..] }
}

// Returns none if the number needs more than 64 bits.
pub inline fn Nat.to_u64(self) -> u64? {
  claim if result is some(word) { word == @value() } else { @value() >= 1 << 64 }

  if @long.is_empty() { @word[0] } else { none }
}

pub inline fn Nat.is_zero(self) -> Bool {
  claim result == (@value() == 0)

  @to_u64() == 0
}

pub inline fn Nat.is_odd(self) -> Bool {
  claim result == (@value() % 2 == 1)

  @has_bit(0)
}

// The number of bits up to the highest 1, which is 0 for zero.
pub inline fn Nat.bit_width(self) -> Int {
  claim bits.has_width(@value(), result)

  proof if @long.is_empty() { bits.width_of_word(@word[0]) } else { limbs.width_of_limbs(@long) }
  top = @long.last() else return @word[0].bit_width()
  64 * (@long.size - 1) + top.bit_width()
}

// Whether the bit that's worth 2^position is 1.
pub inline fn Nat.has_bit(self, position: Int) -> Bool {
  require position >= 0

  claim result == (@value() / pow2(position) % 2 == 1)

  proof {
    limbs.bit_of_limb(@limbs(), position)
    if @limbs().get(position / 64) is some(limb) { bits.word_shifts(limb, position % 64) }
  }

  if @to_u64() is some(word) { return position < 64 and ((word >> position) & 1) == 1 }
  @long.get(position / 64) is some(limb) and ((limb >> (position % 64)) & 1) == 1
}

// Whether any of the lowest `count` bits is 1.
pub inline fn Nat.has_bits_below(self, count: Int) -> Bool {
  claim result == (@value() % pow2(count) != 0)

  not @is_zero() and @trailing_zeros() < count
}

// The number of bits below the lowest 1.
pub inline fn Nat.trailing_zeros(self) -> Int {
  require not @is_zero()

  claim every count: Int { (result < count) == (@value() % pow2(count) != 0) } by {
    if @word[0] != 0 {
      bits.trailing_zeros_divide(@word[0], count)
    } else if @long.find_where(limb => limb != 0) is some(at) {
      limbs.bits_below_lowest_limb(@long, at, count)
    }
  }

  if @to_u64() is some(word) { return word.trailing_zeros() }
  lowest = @long.find_where(limb => limb != 0) else panic("the top limb isn't zero")
  64 * lowest + @long[lowest].trailing_zeros()
}

pub inline fn Nat.is_less(self, other: Nat) -> Bool {
  claim result == (@value() < other.value())

  if @to_u64() is some(a) and other.to_u64() is some(b) { return a < b }
  limbs.is_less(@limbs(), other.limbs())
}

pub inline fn Nat.plus(self, other: Nat) -> Nat {
  claim result.value() == @value() + other.value()

  if @to_u64() is some(a) and other.to_u64() is some(b) and a.checked_add(b) is some(sum) {
    return Nat(sum)
  }

  long_sum(@limbs(), other.limbs())
}

pub inline fn Nat.minus(self, other: Nat) -> Nat {
  require not @is_less(other)

  claim result.value() == @value() - other.value()

  if @to_u64() is some(word) { return Nat(word - other.word[0]) }
  long_difference(@long, other.limbs())
}

// Multiplies by 2^count, rounding down. So a negative count drops the lowest bits.
pub inline fn Nat.shifted(self, count: Int) -> Nat {
  claim result.value() == bits.shifted(@value(), count)

  width = @bit_width() + count
  proof if @value() > 0 { bits.width_of_shifted(@value(), width - count, count) }
  if @is_zero() or width <= 0 { return Nat(0) }
  if @to_u64() is some(word) and width <= 64 {
    proof bits.word_shifts(word, count.abs())
    return Nat(if count >= 0 { word << count } else { word >> -count })
  }

  long_shift(@limbs(), count, width)
}

pub fn Nat.times(self, other: Nat) -> Nat {
  claim result.value() == @value() * other.value()

  if other.to_u64() is some(word) { return @times_word(word) }
  Nat.from_limbs(multiplication.multiply(@limbs(), other.long))
}

// Returns self * factor + addend.
pub inline fn Nat.times_word(self, factor: u64, addend: u64 = 0) -> Nat {
  claim result.value() == @value() * factor + addend

  if @to_u64() is some(word) and limbs.multiply_words(word, factor, addend) is (low, 0) {
    return Nat(low)
  }

  long_word_product(@limbs(), factor, addend)
}

// Returns the quotient and the remainder.
pub inline fn Nat.divided_by_word(self, divisor: u64) -> (Nat, u64) {
  require divisor > 0

  claim result.0.value() * divisor + result.1 == @value() and result.1 < divisor

  if @to_u64() is some(word) { return (Nat(word / divisor), word % divisor) }
  long_word_quotient(@long, divisor)
}

// Returns the quotient and the remainder.
pub fn Nat.divided_by(self, divisor: Nat) -> (Nat, Nat) {
  require not divisor.is_zero()

  claim result.0.value() * divisor.value() + result.1.value() == @value()
  claim result.1.value() < divisor.value()

  if @is_less(divisor) { return (Nat(0), self) }
  if divisor.to_u64() is some(word) {
    (quotient, remainder) = @divided_by_word(word)
    return (quotient, Nat(remainder))
  }

  // Long division needs the divisor's top bit to be set, and a spare limb above the dividend.
  shift = (-divisor.bit_width()).floor_mod(64)
  var rest = take @shifted(shift).long
  spec unpadded = rest
  rest.grow_to(@long.size + 1, 0)
  proof limbs.zeros_on_top(rest, unpadded.size)

  normal = divisor.shifted(shift)
  prove limbs.value(normal.long) == divisor.value() * pow2(shift)
  proof bits.width_of_shifted(divisor.value(), divisor.bit_width(), shift)
  proof limbs.spare_limb_is_enough(@long, rest, normal.long, shift, divisor.bit_width() + shift)
  quotient = division.divide(edit rest, normal.long)
  spec remainder = @value() - limbs.value(quotient) * divisor.value()
  prove limbs.value(rest) == remainder * pow2(shift)
  (Nat.from_limbs(quotient), Nat.from_limbs(rest).shifted(-shift))
}

fn long_sum(a: [u64], b: [u64]) -> Nat {
  claim result.value() == limbs.value(a) + limbs.value(b)

  var sum = with_spare_limb(a, max(a.size, b.size))
  proof limbs.place_grows(a.size, sum.size - 1)
  proof limbs.place_grows(b.size, sum.size - 1)
  _ = limbs.add(edit sum, b)
  Nat.from_limbs(sum)
}

fn long_difference(number: [u64], amount: [u64]) -> Nat {
  proved require limbs.value(amount) <= limbs.value(number)

  claim result.value() == limbs.value(number) - limbs.value(amount)

  var rest = copy number
  _ = limbs.subtract(edit rest, amount)
  Nat.from_limbs(rest)
}

// Each limb of the result comes from two neighbors, with zeros beyond both ends of the number.
fn long_shift(number: [u64], count: Int, width: Int) -> Nat {
  proved require bits.has_width(bits.shifted(limbs.value(number), count), width)

  claim result.value() == bits.shifted(limbs.value(number), count)

  first = (-count).floor_div(64)
  offset = (-count).floor_mod(64)
  words = List.filled_by(width.ceil_div(64), i => {
    limbs.bits_from(number.get(first + i + 1) else 0, number.get(first + i) else 0, offset)
  })

  proof pow2_grows(width, 64 * words.size)
  proof limbs.limbs_of_shift(number, words, first, offset)
  Nat.from_limbs(words)
}

fn long_word_product(number: [u64], factor: u64, addend: u64) -> Nat {
  claim result.value() == limbs.value(number) * factor + addend

  var product = with_spare_limb(number, number.size)
  product[number.size] = limbs.multiply_by_word(edit product[..number.size], factor, addend)
  Nat.from_limbs(product)
}

fn long_word_quotient(number: [u64], divisor: u64) -> (Nat, u64) {
  claim result.0.value() * divisor + result.1 == limbs.value(number) and result.1 < divisor

  var quotient = copy number
  remainder = limbs.divide_by_word(edit quotient, divisor)
  (Nat.from_limbs(quotient), remainder)
}

// Copies a number into `size` limbs and one more, to take a carry.
fn with_spare_limb(number: [u64], size: Int) -> List<u64> {
  claim result.size == size + 1 and result[..number.size] == number
  claim limbs.value(result) == limbs.value(number)

  var padded = List.filled(size + 1, u64(0))
  padded[..number.size].copy_from(number)
  padded
}

// Each number has one representation, so `==` compares values.
pub proof fn equality_is_by_value(a: Nat, b: Nat) {
  claim (a == b) == (a.value() == b.value())

  limbs.longer_is_larger(a.long, b.long)
  limbs.longer_is_larger(b.long, a.long)
  if a.value() == b.value() { limbs.equal_values_have_equal_limbs(a.long, b.long) }
}
