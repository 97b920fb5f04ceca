// Natural numbers of any size.
import ./division
import ./limbs
import ./multiplication

// The top limb is never zero, so each number has one representation, and `==` compares values.
pub type Nat { limbs: List<u64> } where limbs.size == 0 or limbs[limbs.size - 1] != 0

pub Nat is Equal

pub fn Nat.new(word: u64) -> Nat { Nat.from_limbs([word]) }

// Makes a number from its 64-bit limbs, lowest first.
pub fn Nat.from_limbs(take words: List<u64>) -> Nat {
  while words.last() == 0 { _ = words.pop() }
  Nat { limbs: words }
}

// The number's 64-bit limbs, lowest first, with no zero on top.
pub fn Nat.limbs(self) -> [u64] { @limbs }

// Returns none if the number needs more than 64 bits.
pub fn Nat.to_u64(self) -> u64? {
  if @limbs.size > 1 { none } else { @limbs.first() else 0 }
}

pub fn Nat.is_zero(self) -> Bool { @limbs.is_empty() }

pub fn Nat.is_odd(self) -> Bool { @has_bit(0) }

// The number of bits up to the highest 1, which is 0 for zero.
pub fn Nat.bit_width(self) -> Int {
  top = @limbs.last() else return 0
  64 * (@limbs.size - 1) + top.bit_width()
}

// Whether the bit that's worth 2^position is 1.
pub fn Nat.has_bit(self, position: Int) -> Bool {
  require position >= 0

  @limbs.get(position / 64) is some(limb) and ((limb >> (position % 64)) & 1) == 1
}

// Whether any of the lowest `count` bits is 1.
pub fn Nat.has_bits_below(self, count: Int) -> Bool {
  lowest = @limbs.find_where(limb => limb != 0) else return false
  64 * lowest + @limbs[lowest].trailing_zeros() < count
}

pub fn Nat.is_less(self, other: Nat) -> Bool { limbs.is_less(@limbs, other.limbs) }

pub fn Nat.plus(self, other: Nat) -> Nat {
  var sum = copy @limbs
  sum.grow_to(other.limbs.size, 0)
  if limbs.add(edit sum, other.limbs) { sum.push(1) }
  Nat.from_limbs(sum)
}

pub fn Nat.minus(self, other: Nat) -> Nat {
  require not @is_less(other)

  var rest = copy @limbs
  _ = limbs.subtract(edit rest, other.limbs)
  Nat.from_limbs(rest)
}

// Multiplies by 2^count, rounding down. So a negative count drops the lowest bits.
pub fn Nat.shifted(self, count: Int) -> Nat {
  width = @bit_width() + count
  if @is_zero() or width <= 0 { return Nat(0) }

  // Each limb of the result comes from two neighbors, with zeros beyond both ends of the number.
  first = (-count).floor_div(64)
  offset = (-count).floor_mod(64)
  Nat.from_limbs(List.filled_by(width.ceil_div(64), i => {
    limbs.bits_from(@limbs.get(first + i + 1) else 0, @limbs.get(first + i) else 0, offset)
  }))
}

pub fn Nat.times(self, other: Nat) -> Nat {
  Nat.from_limbs(multiplication.multiply(@limbs, other.limbs))
}

// Returns self * factor + addend.
pub fn Nat.times_word(self, factor: u64, addend: u64 = 0) -> Nat {
  var product = copy @limbs
  carry = limbs.multiply_by_word(edit product, factor, addend)
  product.push(carry)
  Nat.from_limbs(product)
}

// Returns the quotient and the remainder.
pub fn Nat.divided_by_word(self, divisor: u64) -> (Nat, u64) {
  require divisor > 0

  var quotient = copy @limbs
  remainder = limbs.divide_by_word(edit quotient, divisor)
  (Nat.from_limbs(quotient), remainder)
}

// Returns the quotient and the remainder.
pub fn Nat.divided_by(self, divisor: Nat) -> (Nat, Nat) {
  require not divisor.is_zero()

  if @is_less(divisor) { return (Nat(0), self) }
  if divisor.to_u64() is some(word) {
    (quotient, remainder) = @divided_by_word(word)
    return (quotient, Nat(remainder))
  }

  // Long division needs the divisor's top bit to be set, and a spare limb above the dividend.
  shift = (-divisor.bit_width()).floor_mod(64)
  var rest = copy @shifted(shift).limbs
  rest.grow_to(@limbs.size + 1, 0)
  quotient = division.divide(edit rest, divisor.shifted(shift).limbs)
  (Nat.from_limbs(quotient), Nat.from_limbs(rest).shifted(-shift))
}
