// Finds the fewest digits that read back as a value.
//
// The numbers that round to a value form an interval around it. That's measured in a power of the
// radix that's small enough for it to hold a whole number, and the unit then grows for as long as
// it still holds one.
import ./arithmetic/nat { Nat }
import ./arithmetic/positional
import ./base { Base }
import ./float { Format }
import ./scale { Floor, Scale }

// The number digits * radix^exponent. The last digit isn't zero, unless the number is.
pub data Shortest { digits: List<Int>, exponent: Int }

// In units of radix^exponent, the whole numbers from `low` to `high` are those that read back as
// the value. `doubled` is twice the value, so its last bit says which whole number is nearest.
type Candidates { low: Nat, high: Nat, doubled: Floor, exponent: Int }

// The significand and the exponent are those of a value of the format. If several numbers have the
// fewest digits, this returns the one that's nearest to the value.
pub fn find(format: Format, significand: Nat, exponent: Int, base: Base) -> Shortest {
  if significand.is_zero() { return Shortest { digits: [0], exponent: 0 } }

  var candidates = Candidates(format, significand, exponent, base)
  while candidates.coarser(u64(base.radix)) is some(fewer) { candidates = fewer }

  var digits = digits_of(candidates.nearest(), base), last_place = candidates.exponent
  while digits.last() == 0 {
    _ = digits.pop()
    last_place += 1
  }

  Shortest { digits, exponent: last_place }
}

fn Candidates.new(format: Format, significand: Nat, exponent: Int, base: Base) -> Candidates {
  // Just below a power of two the values are twice as dense, unless they're subnormal.
  is_lopsided =
    exponent > format.lowest_exponent() and not significand.has_bits_below(format.precision - 1)

  // The unit is less than the interval's width. The ends are given in quarters of the last place.
  unit = base.digits_in(exponent - Int(is_lopsided))
  var scale = Scale(base, -unit, exponent - 2, significand.bit_width() + base.radix.bit_width() + 2)
  quarters = significand.shifted(2)
  bottom = scale.apply(quarters.minus(Nat(if is_lopsided { 1 } else { 2 })))
  top = scale.apply(quarters.plus(Nat(2)))

  // The ends are ties, which go to an even significand. A power of two always wins the tie below
  // it, even at a precision of one bit, where its significand is odd.
  has_top = not significand.is_odd()
  has_bottom = has_top or is_lopsided
  Candidates {
    low: if bottom.is_exact and has_bottom { bottom.whole } else { bottom.whole.plus(Nat(1)) },
    high: if top.is_exact and not has_top { top.whole.minus(Nat(1)) } else { top.whole },
    doubled: scale.apply(significand.shifted(3)),
    exponent: unit,
  }
}

// Returns the candidates that need one digit less, or none if there's nothing to gain.
fn Candidates.coarser(self, radix: u64) -> Candidates? {
  if @low == @high { return none }

  // Once the value has a single digit, a larger unit could only take the answer farther from it.
  (doubled, rest) = @doubled.whole.divided_by_word(radix)
  if doubled.is_less(Nat(2)) { return none }

  too_low = @low.minus(Nat(1)).divided_by_word(radix).0
  high = @high.divided_by_word(radix).0
  if too_low == high { return none }

  Candidates {
    low: too_low.plus(Nat(1)),
    high,
    doubled: Floor { whole: doubled, is_exact: @doubled.is_exact and rest == 0 },
    exponent: @exponent + 1,
  }
}

// Of two candidates that are equally near, this takes the even one.
fn Candidates.nearest(self) -> Nat {
  below = @doubled.whole.shifted(-1)
  is_nearer_above = @doubled.whole.is_odd() and (not @doubled.is_exact or below.is_odd())
  nearest = if is_nearer_above { below.plus(Nat(1)) } else { below }

  // The interval reaches at least as far above the value as below, so only its bottom can be
  // missed.
  if nearest.is_less(@low) { @low } else { nearest }
}

fn digits_of(number: Nat, base: Base) -> List<Int> {
  if number.to_u64() is some(word) and word < base.chunk_scale { return unpack([word], base) }
  unpack(positional.to_digits(number, base.chunk_scale), base)
}

// The result has no zeros in front.
fn unpack(chunks: [u64], base: Base) -> List<Int> {
  radix = u64(base.radix)
  var digits = List.filled(chunks.size * base.chunk_size, 0)
  for index, chunk in chunks {
    var rest = chunk
    for at in reverse index * base.chunk_size..(index + 1) * base.chunk_size {
      // Dividing by a constant is several times as fast.
      quotient = if radix == 10 { rest / 10 } else { rest / radix }
      digits[at] = Int(rest - quotient * radix)
      rest = quotient
    }
  }

  digits.remove_range(0, digits.find_where(digit => digit != 0) else digits.size)
  digits
}
