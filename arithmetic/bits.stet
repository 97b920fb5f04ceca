// Facts about powers of two and the bits of a number. Only proofs use them.
//
// `pow2(n)` is 1 for a negative n. So for any n, 2^n is the fraction pow2(n) / pow2(-n).

// Whether a number's highest 1 is the last of `width` bits. Zero has a width of 0.
pub spec fn has_width(number: Int, width: Int) -> Bool {
  width >= 0 and 0 <= number < pow2(width) and (width == 0 or pow2(width - 1) <= number)
}

// Returns number * 2^count, rounded down.
pub spec fn shifted(number: Int, count: Int) -> Int {
  if count >= 0 { number * pow2(count) } else { number / pow2(-count) }
}

pub proof fn word_is_64_bits() { claim pow2(63) == 1 << 63 and pow2(64) == 1 << 64 }

pub proof fn width_of_word(word: u64) {
  claim has_width(word, word.bit_width())

  pow2_is_shift(word.bit_width())
}

pub proof fn word_shifts(word: u64, count: Int) {
  require 0 <= count < 64

  claim word >> count == word / pow2(count)
  claim word << count == word * pow2(count)
  claim ((word >> count) & 1) == word / pow2(count) % 2

  pow2_is_shift(count)
}

pub proof fn trailing_zeros_divide(word: u64, count: Int) {
  require word != 0

  claim (word.trailing_zeros() < count) == (word % pow2(count) != 0)

  if count >= 64 {
    pow2_grows(64, count)
  } else if count >= 0 {
    pow2_is_shift(count)
    prove (word.trailing_zeros() < count) == (word % (1 << count) != 0) by { cases count }
  }
}

pub proof fn odd_part_of_word(word: u64) {
  require word != 0

  spec twos = word.trailing_zeros()

  claim twos < 64 and (word >> twos) % 2 == 1 and word == (word >> twos) * pow2(twos)

  word_shifts(word, twos)
}

// Bits that are put below a number add to its width.
pub proof fn width_of_join(high: Int, width: Int, low: Int, count: Int) {
  require high > 0, has_width(high, width), count >= 0, 0 <= low < pow2(count)

  claim has_width(high * pow2(count) + low, width + count)

  pow2_of_sum(width, count)
}

pub proof fn width_of_shifted(number: Int, width: Int, count: Int) {
  require number > 0, has_width(number, width)

  claim has_width(shifted(number, count), max(width + count, 0))

  if count >= 0 {
    width_of_join(number, width, 0, count)  // A shift to the left puts zeros below the number.
  } else if width + count <= 0 {
    pow2_grows(width, -count)
  } else {
    pow2_of_sum(width + count, -count)
  }
}

// A number's width says which powers of two it's less than.
pub proof fn width_compares(number: Int, width: Int, count: Int) {
  require has_width(number, width), count >= 0

  claim (width <= count) == (number < pow2(count))
}

pub proof fn dividing_twice(number: Int, first: Int, second: Int) {
  require number >= 0, first > 0, second > 0

  claim number / first / second == number / (first * second)
  claim number % (first * second) == number / first % second * first + number % first
}

// What's above some bits has no effect on them.
pub proof fn low_bits_of_join(high: Int, low: Int, size: Int, count: Int) {
  require high >= 0, low >= 0, 0 <= count <= size

  claim (high * pow2(size) + low) / pow2(count) == high * pow2(size - count) + low / pow2(count)
  claim (high * pow2(size) + low) % pow2(count) == low % pow2(count)
}

// The step of raising to a power by squaring, which takes in one more of the count's bits.
pub proof fn next_bit(count: Int, position: Int) {
  require 0 <= count < 1 << 63, 0 <= position < 64

  claim count / pow2(position) == 2 * (count / pow2(position + 1)) + ((count >> position) & 1)
  claim count / pow2(position) <= count

  word_shifts(u64(count), position)
}

pub proof fn odd_does_not_divide(odd: Int, count: Int, quotient: Int) {
  require odd > 1, odd % 2 == 1

  claim quotient * odd != pow2(count)

  if count > 0 { odd_does_not_divide(odd, count - 1, quotient / 2) }
}
