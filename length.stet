// Sees that a text would be over its limit before the digits are worked out. A text that gets past
// this is measured once it's written, so these bounds can be too low, but never too high. Near the
// language's own limit, where a text can't be written, its count of digits has to be nearly exact.
//
// Each `is_over_…` function is one bound, and its comment says why no text is shorter than that.
// `could_be_shown_over`, `longest_sample` and `most_halvings` only decide which bounds are worth
// their cost, so a slip in those can't refuse a text that fits.
import ./arithmetic/nat { Nat }
import ./base { Base }
import ./choice { DigitChoice }
import ./digits { digits_of }
import ./numeral { Numeral }
import ./places
import ./scale as scales
import ./scale { Scale }
import ./syntax
import ./writer
import ./writer { Layout }

// A text's first digit can be this far above the value's rough first place, since a carry adds one.
const first_place_slack = places.rough_shortfall + 1

// No text can be longer than the language allows, whatever the caller's limit is. The margin covers
// what the bounds leave out: a sign, a point, an exponent and the slack's digits.
const margin = 64
const most_room = Size.max_items() - margin

expect margin >= "-.@{Int.min_value()}".size + first_place_slack * ":0".size

// With fewer digits or bits than these, it's about as cheap to work out all the digits.
const least_sample_digits = 8
const least_sample_bits = 1024

// The longest sample is this many times shorter than the text, so that all the samples together
// cost no more than the text does. For a cheap text, they have to be shorter still.
const sample_divisor = 2
const cheap_text_sample_divisor = 5

// A text has at least `least` digits, after at least `leading_zeros` that only hold a place. About
// `worked_out` of them take arithmetic.
data Counts { leading_zeros: Int, least: Int, worked_out: Int }

// What's known of the text for significand * 2^exponent before its digits are. `first` is the
// value's rough first place, and `room` is the most characters that the text may have.
type Outline {
  significand: read Nat,
  exponent: Int,
  base: read Base,
  choice: DigitChoice,
  first: Int,
  counts: Counts,
  room: Int,
}

// The value's first `size` digits, which make a number of at most `width` bits. The last that isn't
// zero is in place `end`, and `to_end` digits reach it. In all they take `extra` characters beyond
// one each.
data Sample { size: Int, width: Int, end: Int, to_end: Int, extra: Int }

// `layout` is the one that the text will be written in.
pub fn is_surely_over(
  significand: Nat,
  exponent: Int,
  base: Base,
  choice: DigitChoice,
  layout: Layout,
  limit: Int,
) -> Bool {
  // This comes first, since sums with a huge count would overflow.
  room = room_under(limit)
  if is_over_by_chosen_count(choice, room) { return true }

  first = places.rough_first_place(significand, exponent, base)
  if is_over_before_point(first, base, layout, room) { return true }

  counts = count_digits(significand, exponent, base, choice, layout, first)
  text = Outline { significand, exponent, base, choice, first, counts, room }
  if text.is_over_by_least_digits() { return true }
  if not text.could_be_shown_over(counts.worked_out) { return false }
  text.is_over_without_end_zeros() or text.is_over_by_samples()
}

// A plain text has all of its numeral's digits, and zeros between those and the point. This is for
// once the digits are known, since `is_surely_over` can't always tell for a shortest text.
pub fn is_over_with_zeros(numeral: Numeral, base: Base, layout: Layout, limit: Int) -> Bool {
  if layout != :plain { return false }

  whole_digits = max(numeral.digits.size + numeral.exponent, 1)
  least_size(whole_digits + max(-numeral.exponent, 0), base) > room_under(limit)
}

fn room_under(limit: Int) -> Int { limit.clamp(0, most_room) }

// Each digit or place that was asked for takes a character.
fn is_over_by_chosen_count(choice: DigitChoice, room: Int) -> Bool {
  choice is :significant(count) | :places(count) and count > room
}

// A plain text has a digit in each place from its first to the point, and `first` isn't too high.
fn is_over_before_point(first: Int, base: Base, layout: Layout, room: Int) -> Bool {
  layout == :plain and least_size(first + 1, base) > room
}

// `count_digits` says why the text has this many.
fn Outline.is_over_by_least_digits(self) -> Bool { @lacks_room_for(@counts.least) }

fn count_digits(
  significand: Nat,
  exponent: Int,
  base: Base,
  choice: DigitChoice,
  layout: Layout,
  first: Int,
) -> Counts {
  // A plain text below 1 has zeros from the one before its point down to its first digit.
  leading_zeros = if layout == :plain { max(-(first + first_place_slack), 0) } else { 0 }
  end = places.end_place(significand, exponent, base)
  all = if end is some(place) { max(first - place + 1, 0) } else { Int.max_value() }
  match choice {
    :significant(count) => Counts { leading_zeros, least: count, worked_out: min(count, all) }
    // The count of places already includes any zeros that lead.
    :places(count) => Counts {
      leading_zeros: 0,
      least: max(first, 0) + 1 + count,
      worked_out: (first + 1 + count).clamp(0, all),
    }
    // A whole number has fewer zeros at its end than its significand has bits.
    :exact => Counts {
      leading_zeros,
      least: if end == 0 { all - significand.bit_width() } else { all },
      worked_out: all,
    }
    :shortest => Counts {
      leading_zeros,
      least: 1,
      worked_out: max(base.digits_in(significand.bit_width()), 0),
    }
  }
}

// The exact text of a whole number has all of its digits, apart from the zeros at their end.
fn Outline.is_over_without_end_zeros(self) -> Bool {
  // Any other exact text has had all its digits counted already.
  Counts { least, worked_out: all, .. } = @counts
  is_whole_number = @choice is :exact and least < all

  // A power of two has no odd part to count the zeros by. In another radix, counting them only pays
  // if the number is far longer than its significand, so that no sample gets near its end.
  is_whole_number
    and @base.odd_part > 1
    and @significand.bit_width() < least
    and @lacks_room_for(all)
    and @lacks_room_for(all - most_end_zeros(@significand, @base))
}

// Returns how many times the radix's odd part divides a significand, which mustn't be zero. Each
// zero at the end of a whole number takes one of those, since its power of two has none to give.
fn most_end_zeros(significand: Nat, base: Base) -> Int {
  proved require base.odd_part > 1

  // That's how many zeros end the significand when the odd part is its radix.
  odd_base = Base(Int(base.odd_part))
  last_chunk = significand.divided_by_word(odd_base.chunk_scale).1
  digits = digits_of(if last_chunk == 0 { significand } else { Nat(last_chunk) }, odd_base)
  digits.size - 1 - (digits.find_last_where(digit => digit != 0) else panic("it isn't zero"))
}

// Only the digits can tell how wide they are, or where they end. So ever longer samples of the
// first ones are tried against the two bounds that follow.
fn Outline.is_over_by_samples(self) -> Bool {
  longest = @longest_sample() else return false
  for halvings in reverse 0..=most_halvings(longest, @base) {
    size = longest >> halvings
    if not @could_be_shown_over(size + first_place_slack) { continue }

    sample = @sample(size)
    if @is_over_by_shared_digits(sample) { return true }

    // It may take an exact power to tell where the text ends, so that waits for a sample that's as
    // long as the power.
    if @is_over_unless_it_ends(sample) and power_bits(@base, sample.end) <= sample.width {
      return not @may_end_with(sample)
    }
  }

  false
}

// The text's number is about half a last place from the sample's, at most. So it has the same
// digits up to the sample's last that isn't zero. That one may be one less, and so a character
// narrower, but then the next is large enough to be a character wider.
fn Outline.is_over_by_shared_digits(self, sample: Sample) -> Bool {
  @lacks_room_for(max(@counts.least, sample.to_end), sample.extra)
}

// The text either ends with the sample's last digit that isn't zero, or has at least as many digits
// as the sample. A chosen count is longer than any sample, so this adds nothing for one.
fn Outline.is_over_unless_it_ends(self, sample: Sample) -> Bool {
  @lacks_room_for(sample.size, sample.extra)
}

// Whether an exact or shortest text's digits might end in the place `sample.end`.
fn Outline.may_end_with(self, sample: Sample) -> Bool {
  var scale = Scale(@base, -sample.end, @exponent - 1, sample.width)
  halves = @significand.shifted(1)
  if @choice is :exact { return scale.apply(halves).is_exact }

  // Whatever reads back as the value is at most half of its last bit away.
  below = scale.apply(halves.minus(Nat(1)))
  below.is_exact or below.whole != scale.apply(halves.plus(Nat(1))).whole
}

// Samples `size` digits from the rough first place on, and any that are above it. They're only
// roughly rounded, since rounding even one digit rightly can cost as much as the whole text.
fn Outline.sample(self, size: Int) -> Sample {
  place = @first + 1 - size

  // The power that `bits_in` measures can have two bits more than it says.
  width = Int(@base.bits_in(size + places.rough_shortfall)) + 2
  digits = digits_of(scales.rough_product(@significand, @base, -place, @exponent, width), @base)
  last = digits.find_last_where(digit => digit != 0) else panic("the first digit isn't zero")
  Sample {
    size: digits.size,
    width,
    end: place + digits.size - 1 - last,
    to_end: last + 1,
    extra: digits.sum(digit => extra_size(digit, @base)),
  }
}

// Returns how many of a text's digits can be sampled for less than the text costs, or none if the
// text is too cheap for that to be worthwhile.
fn Outline.longest_sample(self) -> Int? {
  is_cheap = @ends_near_point() and @may_be_mostly_zeros()
  size = @counts.worked_out / if is_cheap { cheap_text_sample_divisor } else { sample_divisor }
  is_small = max(@base.bits_in(size), @significand.bit_width()) < least_sample_bits
  if is_small or size < least_sample_digits { none } else { size }
}

// Digits need no long power if they end within three quarters of their own length from the point.
fn Outline.ends_near_point(self) -> Bool {
  (@first - @counts.worked_out).abs() < @counts.worked_out * 3 / 4
}

// A significand that's over a quarter as long as the digits' power can make most of them zeros,
// which cost little.
fn Outline.may_be_mostly_zeros(self) -> Bool {
  4 * @significand.bit_width() > power_bits(@base, @counts.worked_out)
}

// How often the longest sample can be halved, and still have about `least_sample_bits`.
fn most_halvings(longest: Int, base: Base) -> Int {
  Int(base.bits_in(longest / 2) / least_sample_bits).bit_width()
}

// Whether the first `known` digits would show the text to be over, if they were all the widest.
fn Outline.could_be_shown_over(self, known: Int) -> Bool {
  @lacks_room_for(max(@counts.least, known), i128(known) * extra_size(@base.radix - 1, @base))
}

// Whether there's no room for the leading zeros, this many digits, and `extra` characters more.
fn Outline.lacks_room_for(self, digits: Int, extra: i128 = 0) -> Bool {
  least_size(@counts.leading_zeros + digits, @base) + extra > @room
}

// Where digits have colons between them, each one after the first takes two characters or more.
fn least_size(digits: Int, base: Base) -> i128 {
  if base.radix <= syntax.largest_lettered_radix { digits } else { 2 * i128(digits) - 1 }
}

// The characters that a digit takes beyond one.
fn extra_size(digit: Int, base: Base) -> Int {
  if base.radix <= syntax.largest_lettered_radix { 0 } else { writer.decimal_size(digit) - 1 }
}

// About how many bits the exact power for a place has. The radix's twos only take a shift.
fn power_bits(base: Base, place: Int) -> i128 {
  base.bits_in(place.abs()) - i128(base.twos) * place.abs()
}
