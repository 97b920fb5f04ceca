// Arithmetic on limbs, the 64-bit digits of a big integer. The lowest limb comes first.
part proofs/limbs

import ./bits

// What a 1 is worth in the limb at this index.
pub spec fn place(index: Int) -> Int {
  claim result >= 1

  if index <= 0 { 1 } else { (1 << 64) * place(index - 1) }
}

// The number that some limbs stand for.
pub spec fn value(limbs: [u64]) -> Int {
  claim 0 <= result < place(limbs.size)

  top = limbs.last() else return 0
  value(limbs[..limbs.size - 1]) + top * place(limbs.size - 1)
}

pub spec fn has_no_zero_on_top(limbs: [u64]) -> Bool {
  limbs.size == 0 or limbs[limbs.size - 1] != 0
}

// Returns a + b + carry, as its low word and the carry out.
inline fn add_words(a: u64, b: u64, carry: Bool) -> (u64, Bool) {
  claim result.0 + (Int(result.1) << 64) == a + b + Int(carry)

  sum = i128(a) + i128(b) + Int(carry)
  (u64.wrap(sum), (sum >> 64) != 0)
}

// Returns a - b - borrow, as its low word and the borrow out.
inline fn subtract_words(a: u64, b: u64, borrow: Bool) -> (u64, Bool) {
  claim result.0 - (Int(result.1) << 64) == a - b - Int(borrow)

  difference = i128(a) - i128(b) - Int(borrow)
  (u64.wrap(difference), difference < 0)
}

// Returns a * b + c as its low and high words. That always fits in two words.
pub inline fn multiply_words(a: u64, b: u64, c: u64) -> (u64, u64) {
  claim result.0 + (result.1 << 64) == a * b + c

  low = (a *% b) +% c
  (low, a.mul_high(b) + u64(Int(low < c)))
}

// Adds `addend` to `sum`, and returns whether that carried out of its top limb.
pub fn add(edit sum: [u64], addend: [u64]) -> Bool {
  require addend.size <= sum.size

  claim value(sum) + Int(result) * place(sum.size) == value(old sum) + value(addend)

  var carry = false
  for i in 0..addend.size {
    invariant sum[i..] == (old sum)[i..]
    invariant value(sum[..i]) + Int(carry) * place(i) == value((old sum)[..i]) + value(addend[..i])

    (sum[i], carry) = add_words(sum[i], addend[i], carry)
  }

  for i in addend.size..sum.size {
    invariant value(sum) + Int(carry) * place(i) == value(old sum) + value(addend)

    if not carry { break }
    (sum[i], carry) = add_words(sum[i], 0, carry)
  }

  carry
}

// Subtracts `amount` from `rest`, and returns whether that borrowed from above its top limb.
pub fn subtract(edit rest: [u64], amount: [u64]) -> Bool {
  require amount.size <= rest.size

  claim value(rest) - Int(result) * place(rest.size) == value(old rest) - value(amount)

  var borrow = false
  for i in 0..amount.size {
    invariant rest[i..] == (old rest)[i..]
    invariant value(rest[..i]) - Int(borrow) * place(i)
      == value((old rest)[..i]) - value(amount[..i])

    (rest[i], borrow) = subtract_words(rest[i], amount[i], borrow)
  }

  for i in amount.size..rest.size {
    invariant value(rest) - Int(borrow) * place(i) == value(old rest) - value(amount)

    if not borrow { break }
    (rest[i], borrow) = subtract_words(rest[i], 0, borrow)
  }

  borrow
}

// Sets `number` to number * factor + addend, and returns the limb that doesn't fit in it.
pub fn multiply_by_word(edit number: [u64], factor: u64, addend: u64) -> u64 {
  claim value(number) + result * place(number.size) == value(old number) * factor + addend

  var carry = addend
  for i in 0..number.size {
    invariant value(number[..i]) + carry * place(i) == value((old number)[..i]) * factor + addend

    (number[i], carry) = multiply_words(number[i], factor, carry)
  }

  carry
}

// Divides `number` by `divisor`, and returns the remainder.
pub fn divide_by_word(edit number: [u64], divisor: u64) -> u64 {
  require divisor > 0

  claim value(number) * divisor + result == value(old number) and result < divisor

  var remainder: u64 = 0
  for i in reverse 0..number.size {
    invariant (value(number) - value(number[..i])) * divisor + remainder * place(i)
      == value(old number) - value((old number)[..i])

    spec before = number
    (number[i], remainder) = remainder.div_wide(number[i], divisor)
    proof one_limb_changed(before, number, i)
    prove value(number) - value(number[..i])
      == value(before) - value(before[..i + 1]) + number[i] * place(i)
  }

  remainder
}

// Adds number * factor to `sum`, and returns the limb that's carried out.
pub fn add_multiple(edit sum: [u64], number: [u64], factor: u64) -> u64 {
  require sum.size == number.size

  claim value(sum) + result * place(sum.size) == value(old sum) + value(number) * factor

  var carry: u64 = 0
  for i in 0..number.size {
    invariant sum[i..] == (old sum)[i..]
    invariant value(sum[..i]) + carry * place(i)
      == value((old sum)[..i]) + value(number[..i]) * factor

    (low, high) = multiply_words(number[i], factor, sum[i])
    sum[i] = low +% carry
    carry = high + u64(Int(sum[i] < low))
  }

  carry
}

// Subtracts number * factor from `rest`, and returns the limb that's borrowed.
pub fn subtract_multiple(edit rest: [u64], number: [u64], factor: u64) -> u64 {
  require rest.size == number.size

  claim value(rest) - result * place(rest.size) == value(old rest) - value(number) * factor

  var borrow: u64 = 0
  for i in 0..number.size {
    invariant rest[i..] == (old rest)[i..]
    invariant value(rest[..i]) - borrow * place(i)
      == value((old rest)[..i]) - value(number[..i]) * factor

    (low, high) = multiply_words(number[i], factor, borrow)
    borrow = high + u64(Int(rest[i] < low))
    rest[i] = rest[i] -% low
  }

  borrow
}

// Whether a < b. If one has more limbs, its top limb mustn't be zero.
pub fn is_less(a: [u64], b: [u64]) -> Bool {
  proved require a.size == b.size or (has_no_zero_on_top(a) and has_no_zero_on_top(b))

  claim result == (value(a) < value(b))

  proof longer_is_larger(a, b)
  proof longer_is_larger(b, a)
  if a.size != b.size { return a.size < b.size }
  for i in reverse 0..a.size {
    invariant value(a) - value(b) == value(a[..i]) - value(b[..i])

    if a[i] != b[i] { return a[i] < b[i] }
  }

  false
}

// Returns the 64 bits of the pair (high, low) that start `offset` bits above its lowest.
pub inline fn bits_from(high: u64, low: u64, offset: Int) -> u64 {
  require 0 <= offset < 64

  claim result == high % pow2(offset) * pow2(64 - offset) + low / pow2(offset) by {
    pow2_is_shift(offset)
    pow2_is_shift(64 - offset)
  }

  if offset == 0 { return low }
  (high <<% (64 - offset)) | (low >> offset)
}

proof fn one_limb_changed(before: [u64], after: [u64], index: Int) {
  require 0 <= index < before.size, after == before.with_item_at(index, after[index])

  claim value(after) == value(before) + (after[index] - before[index]) * place(index)

  last = before.size - 1
  if index < last { one_limb_changed(before[..last], after[..last], index) }
}
