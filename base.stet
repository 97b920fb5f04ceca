// What the conversions need to know about a radix.
part proofs/base

import ./arithmetic/approximation
import ./arithmetic/approximation { Estimate }
import ./arithmetic/bits as binary
import ./arithmetic/fraction

pub type Radix = Int where it >= 2

const log_places = 57

pub type Base {
  pub readonly radix: Radix,
  // The radix is odd_part * 2^twos.
  pub readonly odd_part: u64,
  pub readonly twos: Int,
  // A chunk is as many digits as always fit in a word. Its scale is radix^chunk_size.
  pub readonly chunk_size: Int,
  pub readonly chunk_scale: u64,
  // The radix's binary logarithm, in units of 2^-log_places. It's short by less than two units, and
  // exact for a power of two.
  logarithm: Int,
}
  claim @is_sound()

// It's opaque so that the prover doesn't work it out afresh for each of the common bases.
spec fn Base.is_sound(self) -> Bool {
  opaque

  @odd_part % 2 == 1
    and @twos >= 0
    and @radix == @odd_part * pow2(@twos)
    and @chunk_size >= 1
    and @chunk_scale == @radix.power(@chunk_size)
    and @logarithm >= 1 << log_places
    and is_logarithm(@radix, @logarithm, if @odd_part == 1 { 0 } else { 2 }, pow2(log_places))
}

const common_bases: CommonBases = CommonBases()

type CommonBases { all: List<Base> }
  claim every i in 0..@all.size { @all[i].radix == i + 2 }

fn CommonBases.new() -> CommonBases {
  CommonBases { all: List.filled_by(35, i => work_out(i + 2)) }
}

pub fn Base.new(radix: Radix) -> Base {
  claim result.radix == radix

  common_bases.all.get(radix - 2) else work_out(radix)
}

// Returns log2(radix^count), rounded down. The logarithm may be off by count / 2^56 before that.
pub fn Base.bits_in(self, count: Int) -> i128 {
  spec power = fraction.scaled(1, @radix, count)

  claim if count >= -(1 << 56) or @odd_part == 1 { power.versus(1, result - 1) >= 0 }
  claim if count <= 1 << 56 or @odd_part == 1 { power.versus(1, result + 2) < 0 }
  claim if count >= 0 { result >= count } else { result <= count }

  bits = (i128(count) * @logarithm) >> log_places
  proof {
    slack = if @odd_part == 1 { 0 } else { 2 }
    logarithm_decides(@radix, @logarithm, slack, pow2(log_places), count, bits - 1)
    logarithm_decides(@radix, @logarithm, slack, pow2(log_places), count, bits + 2)
  }

  bits
}

// Returns a count for which radix^count < 2^bits. For any `bits` within 2^52, that's the largest
// such count or the one below it.
pub fn Base.digits_in(self, bits: Int) -> Int {
  claim fraction.scaled(1, @radix, result).versus(1, bits) < 0

  // The logarithm's error is always made to count against the result.
  logarithm = i128(@logarithm) + if bits > 0 { 2 } else { 0 }
  count = Int(((i128(bits) << log_places) - 1).floor_div(logarithm))
  proof {
    slack = if @odd_part == 1 { 0 } else { 2 }
    logarithm_decides(@radix, @logarithm, slack, pow2(log_places), count, bits)
  }

  count
}

fn work_out(radix: Radix) -> Base {
  claim result.radix == radix

  word = u64(radix)
  var chunk_size = 1, chunk_scale = word
  while chunk_scale.checked_mul(word) is some(larger) {
    decreases u64.max_value() - chunk_scale

    chunk_scale = larger
    chunk_size += 1
  }

  twos = word.trailing_zeros()
  proof binary.odd_part_of_word(word)
  proof if word >> twos == 1 { logarithm_of_power_of_two(twos, pow2(log_places)) }
  Base {
    radix,
    odd_part: word >> twos,
    twos,
    chunk_size,
    chunk_scale,
    logarithm: logarithm_of(word),
  }
}

// Squaring a number doubles its logarithm, so each squaring reveals one more binary place.
fn logarithm_of(word: u64) -> Int {
  require word > 0

  claim result >= (word.bit_width() - 1) * pow2(log_places)
  claim if word >> word.trailing_zeros() == 1 { result == word.trailing_zeros() * pow2(log_places) }
  claim is_logarithm(word, result, 2, pow2(log_places))

  var logarithm = word.bit_width() - 1
  var mantissa = word << word.leading_zeros()
  spec var cuts = 0
  proof binary.word_shifts(word, word.leading_zeros())
  proof approximation.exact_is_sound(word, 1, word.leading_zeros(), 1 << 62)
  spec is_power_of_two = mantissa == 1 << 63
  prove if word >> word.trailing_zeros() == 1 {
    is_power_of_two and word.trailing_zeros() == logarithm
  }

  for _place in 0..log_places {
    spec estimate = Estimate {
      base: word,
      count: pow2(_place),
      leading: mantissa,
      exponent: logarithm - 63,
      cuts,
    }

    invariant estimate.is_sound(1 << 62) and mantissa >= 1 << 63 and 0 <= cuts < pow2(_place)
    invariant logarithm >= (word.bit_width() - 1) * pow2(_place)
    invariant if is_power_of_two {
      mantissa == 1 << 63 and logarithm == (word.bit_width() - 1) * pow2(_place)
    }

    square = mantissa.mul_high(mantissa)
    proof pow2_grows(_place, log_places)

    proof square_is_sound(estimate, square)
    spec cuts = estimate.times(estimate).cut(64).cuts
    reached_two = square >= 1 << 63
    logarithm = 2 * logarithm + Int(reached_two)
    mantissa = if reached_two { square } else { square << 1 }
  }

  proof estimate_gives_logarithm(Estimate {
    base: word,
    count: pow2(log_places),
    leading: mantissa,
    exponent: logarithm - 63,
    cuts,
  })

  logarithm
}
