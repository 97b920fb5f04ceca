// Sees that a text would be over its limit before the digits are worked out. A text that gets past
// this is measured once it's written, so these bounds can be too low, but never too high. Near the
// language's own limit, where a text can't be written, its count of digits has to be nearly exact.
import ./arithmetic/nat { Nat }
import ./base { Base }
import ./choice { DigitChoice }
import ./places
import ./scale as scales
import ./scale { Scale }
import ./shortest { digits_of }
import ./syntax
import ./writer
import ./writer { Layout }

// No text can be longer than the language allows, whatever the caller's limit is. The margin is for
// what these bounds leave out: a sign, a point, an exponent, and three digits for a rough first
// place.
const most_room = Size.max_items() - 64

// With fewer digits or bits than these, it's about as cheap to work out all the digits.
const least_sample_digits = 8
const least_sample_bits = 1024

// How many digits a text has at least, and about how many of them have to be worked out.
data Counts { least: Int, worked_out: Int }

pub fn is_surely_over(
  significand: Nat,
  exponent: Int,
  base: Base,
  choice: DigitChoice,
  layout: Layout,
  limit: Int,
) -> Bool {
  var room = limit.clamp(0, most_room)
  if choice is :significant(count) | :places(count) and count > room { return true }

  // A plain text reaches from its first digit to the point, unless its places were chosen. That
  // digit is up to three places above `first`, after a carry. Zeros before it leave less room.
  first = places.rough_first_place(significand, exponent, base)
  if layout == :plain and choice is not :places(_) {
    if least_size(first + 1, base) > room { return true }
    room -= max(-first - 3, 0) * least_width(base)
  }

  counts = count_digits(significand, exponent, base, choice, first)
  if least_size(counts.least, base) > room { return true }
  if counts.most_size(counts.worked_out, base) <= room { return false }

  // No sample gets near the end of a whole number that's far longer than its significand.
  if choice is :exact
      and significand.bit_width() < counts.least < counts.worked_out
      and least_size(counts.worked_out, base) > room
      and least_size(counts.worked_out - most_end_zeros(significand, base), base) > room {
    return true
  }

  // Only the digits can tell how wide they are, or where they end. So ever longer samples of the
  // first ones are measured. These are estimates, since rounding even one digit rightly can cost as
  // much as the whole text.
  longest = longest_sample(significand, base, first, counts.worked_out) else return false
  for halvings in reverse 0..=Int(base.bits_in(longest / 2) / least_sample_bits).bit_width() {
    // As `first` is rough, a sample may have up to three digits more than this.
    size = longest >> halvings
    if counts.most_size(size + 3, base) <= room { continue }

    place = first + 1 - size
    width = Int(base.bits_in(size + 2)) + 2
    sample = digits_of(scales.estimate(significand, base, -place, exponent, width), base)

    // The text's number is about half a last place from the sample's, at most. So it has the same
    // digits up to the sample's last that isn't zero. That one may be one less, and so a character
    // narrower, but then the next is large enough to be a character wider.
    last = sample.find_last_where(digit => digit != 0) else panic("the first digit isn't zero")
    extra = sample.sum(digit => extra_size(digit, base))
    if least_size(max(counts.least, last + 1), base) + extra > room { return true }

    // The text either ends with that digit, or has at least as many as the sample. It may take an
    // exact power to tell which, so that waits for a sample that's as long as the power.
    end = place + sample.size - 1 - last
    if least_size(sample.size, base) + extra > room and power_bits(base, end) <= width {
      return not may_end_at(significand, exponent, base, choice, end, width)
    }
  }

  false
}

// Whether the plain layout has too many digits for digits * radix^place, once it has added zeros.
// For a shortest text, `is_surely_over` can't always tell.
pub fn is_over_with_zeros(digits: [Int], place: Int, base: Base, limit: Int) -> Bool {
  least_size(max(digits.size + place, 1) + max(-place, 0), base) > min(limit, most_room)
}

// Returns how many times the radix's odd part divides a significand. Each zero at the end of a
// whole number takes one of those.
fn most_end_zeros(significand: Nat, base: Base) -> Int {
  odd_base = Base(Int(base.odd_part))
  last_chunk = significand.divided_by_word(odd_base.chunk_scale).1
  digits = digits_of(if last_chunk == 0 { significand } else { Nat(last_chunk) }, odd_base)
  digits.size - 1 - (digits.find_last_where(digit => digit != 0) else panic("it isn't zero"))
}

// Returns how many of a text's digits can be sampled for less than the text costs, or none if the
// text is too cheap for that to be worthwhile.
fn longest_sample(significand: Nat, base: Base, first: Int, digits: Int) -> Int? {
  // Digits that end near the point need no long power, and a long significand can make most of them
  // zeros, which cost little. Samples of half of such a text would take longer than all of it.
  ends_near_point = (first - digits).abs() < digits * 3 / 4
  may_be_mostly_zeros = 4 * significand.bit_width() > power_bits(base, digits)
  size = digits / if ends_near_point and may_be_mostly_zeros { 5 } else { 2 }

  is_small = max(base.bits_in(size), significand.bit_width()) < least_sample_bits
  if is_small or size < least_sample_digits { none } else { size }
}

fn count_digits(
  significand: Nat,
  exponent: Int,
  base: Base,
  choice: DigitChoice,
  first: Int,
) -> Counts {
  end = places.end_place(significand, exponent, base)
  all = if end is some(place) { max(first - place + 1, 0) } else { Int.max_value() }
  match choice {
    :significant(count) => Counts { least: count, worked_out: min(count, all) }
    :places(count) => Counts {
      least: max(first, 0) + 1 + count,
      worked_out: (first + 1 + count).clamp(0, all),
    }
    // Each zero at the end of a whole number takes an odd factor out of its significand.
    :exact => Counts {
      least: if end == 0 { all - significand.bit_width() } else { all },
      worked_out: all,
    }
    :shortest => Counts { least: 1, worked_out: max(base.digits_in(significand.bit_width()), 0) }
  }
}

// Whether an exact or shortest text's digits might end at `place`. It's cheap if the power for that
// place has at most `width` bits.
fn may_end_at(
  significand: Nat,
  exponent: Int,
  base: Base,
  choice: DigitChoice,
  place: Int,
  width: Int,
) -> Bool {
  var scale = Scale(base, -place, exponent - 1, width)
  halves = significand.shifted(1)
  if choice is :exact { return scale.apply(halves).is_exact }

  // Whatever reads back as the value is at most half of its last bit away.
  below = scale.apply(halves.minus(Nat(1)))
  below.is_exact or below.whole != scale.apply(halves.plus(Nat(1))).whole
}

// About how many bits the exact power for a place has. The radix's twos only take a shift.
fn power_bits(base: Base, place: Int) -> i128 {
  base.bits_in(place.abs()) - i128(base.twos) * place.abs()
}

// The characters that a digit takes beyond one.
fn extra_size(digit: Int, base: Base) -> Int {
  if base.radix <= syntax.largest_lettered_radix { 0 } else { writer.decimal_size(digit) - 1 }
}

// Where digits have colons between them, each one after the first takes two characters or more.
fn least_width(base: Base) -> Int {
  if base.radix <= syntax.largest_lettered_radix { 1 } else { 2 }
}

fn least_size(digits: Int, base: Base) -> i128 { 1 + (i128(digits) - 1) * least_width(base) }

// The most characters that the first `known` digits could show a text to have.
fn Counts.most_size(self, known: Int, base: Base) -> i128 {
  least_size(max(@least, known), base) + i128(known) * extra_size(base.radix - 1, base)
}
