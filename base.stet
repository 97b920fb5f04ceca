// What the conversions need to know about a radix.

pub type Radix = Int where it >= 2

const log_places = 57

pub type Base {
  pub readonly radix: Radix,
  // The radix is odd_part * 2^twos.
  pub readonly odd_part: u64,
  pub readonly twos: Int,
  // A chunk is as many digits as always fit in a word. Its scale is radix^chunk_size.
  pub readonly chunk_size: Int,
  pub readonly chunk_scale: u64,
  // The radix's binary logarithm, in units of 2^-log_places. It's short by less than two units, and
  // exact for a power of two.
  logarithm: Int,
}

const common_bases: List<Base> = List.filled_by(35, i => work_out(i + 2))

pub fn Base.new(radix: Radix) -> Base { common_bases.get(radix - 2) else work_out(radix) }

// Returns log2(radix^count), rounded down. The logarithm may be off by count / 2^56 before that.
pub fn Base.bits_in(self, count: Int) -> i128 { (i128(count) * @logarithm) >> log_places }

// Returns a count for which radix^count < 2^bits. For any `bits` within 2^52, that's the largest
// such count or the one below it.
pub fn Base.digits_in(self, bits: Int) -> Int {
  // The logarithm's error is always made to count against the result.
  logarithm = i128(@logarithm) + if bits > 0 { 2 } else { 0 }
  Int(((i128(bits) << log_places) - 1).floor_div(logarithm))
}

fn work_out(radix: Radix) -> Base {
  word = u64(radix)
  var chunk_size = 1, chunk_scale = word
  while chunk_scale.checked_mul(word) is some(larger) {
    decreases u64.max_value() - chunk_scale

    chunk_scale = larger
    chunk_size += 1
  }

  twos = word.trailing_zeros()
  Base {
    radix,
    odd_part: word >> twos,
    twos,
    chunk_size,
    chunk_scale,
    logarithm: logarithm_of(word),
  }
}

// Squaring a number doubles its logarithm, so each squaring reveals one more binary place.
fn logarithm_of(word: u64) -> Int {
  require word > 0

  var logarithm = word.bit_width() - 1
  var mantissa = word << word.leading_zeros()
  for _ in 0..log_places {
    square = mantissa.mul_high(mantissa)
    reached_two = square >= 1 << 63
    logarithm = 2 * logarithm + Int(reached_two)
    mantissa = if reached_two { square } else { square << 1 }
  }

  logarithm
}
