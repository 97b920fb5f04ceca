// Arithmetic on limbs, the 64-bit digits of a big integer. The lowest limb comes first.

// Returns a + b + carry, as its low word and the carry out.
inline fn add_words(a: u64, b: u64, carry: Bool) -> (u64, Bool) {
  claim result.0 + (Int(result.1) << 64) == a + b + Int(carry)

  sum = i128(a) + i128(b) + Int(carry)
  (u64.wrap(sum), (sum >> 64) != 0)
}

// Returns a - b - borrow, as its low word and the borrow out.
inline fn subtract_words(a: u64, b: u64, borrow: Bool) -> (u64, Bool) {
  claim result.0 - (Int(result.1) << 64) == a - b - Int(borrow)

  difference = i128(a) - i128(b) - Int(borrow)
  (u64.wrap(difference), difference < 0)
}

// Adds `addend` to `sum`, and returns whether that carried out of its top limb.
pub fn add(edit sum: [u64], addend: [u64]) -> Bool {
  require addend.size <= sum.size

  var carry = false
  for i in 0..addend.size { (sum[i], carry) = add_words(sum[i], addend[i], carry) }
  for i in addend.size..sum.size {
    if not carry { break }
    (sum[i], carry) = add_words(sum[i], 0, carry)
  }

  carry
}

// Subtracts `amount` from `rest`, and returns whether that borrowed from above its top limb.
pub fn subtract(edit rest: [u64], amount: [u64]) -> Bool {
  require amount.size <= rest.size

  var borrow = false
  for i in 0..amount.size {
    (rest[i], borrow) = subtract_words(rest[i], amount[i], borrow)
  }

  for i in amount.size..rest.size {
    if not borrow { break }
    (rest[i], borrow) = subtract_words(rest[i], 0, borrow)
  }

  borrow
}

// Whether a < b, for two numbers with no zero limb on top.
pub fn is_less(a: [u64], b: [u64]) -> Bool {
  if a.size != b.size { return a.size < b.size }
  for i in reverse 0..a.size {
    if a[i] != b[i] { return a[i] < b[i] }
  }

  false
}

// Returns the 64 bits of the pair (high, low) that start `offset` bits above its lowest.
pub inline fn bits_from(high: u64, low: u64, offset: Int) -> u64 {
  require 0 <= offset <= 64

  if offset == 0 { return low }
  if offset == 64 { return high }
  (high <<% (64 - offset)) | (low >> offset)
}
