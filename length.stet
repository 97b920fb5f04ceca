// Sees that a text would be over its limit before the digits are worked out. A text that gets past
// this is measured once it's written, so these bounds can be too low, but never too high.
import ./arithmetic/nat { Nat }
import ./base { Base }
import ./choice { DigitChoice }
import ./places
import ./shortest { digits_of }
import ./syntax
import ./writer
import ./writer { Layout }

// With fewer digits than this, it's as cheap to work them all out.
const least_sample = 8

// How many digits a text has at least, and about how many of them have to be worked out.
data Counts { least: Int, worked_out: Int }

pub fn is_surely_over(
  significand: Nat,
  exponent: Int,
  base: Base,
  choice: DigitChoice,
  layout: Layout,
  limit: Int,
) -> Bool {
  // No text can be longer than the language allows, whatever the caller's limit is.
  room = limit.clamp(0, Size.max_items())
  if choice is :significant(count) | :places(count) and count > room { return true }

  // A plain text reaches from its first digit to the point, unless its places were chosen. That
  // digit is up to three places above `first`, after a carry.
  first = places.rough_first_place(significand, exponent, base)
  if layout == :plain and choice is not :places(_) and least_size(first.abs() - 2, base) > room {
    return true
  }

  counts = count_digits(significand, exponent, base, choice, first)
  if least_size(counts.least, base) > room { return true }
  if i128(counts.worked_out) * widest_digit(base) <= room { return false }

  // Only the digits can tell how wide they are, or where they end. So ever longer samples of the
  // first ones are measured, which stops at about the cost of a text that fits.
  for halvings in reverse 1..(counts.worked_out / least_sample).bit_width() {
    place = first + 1 - (counts.worked_out >> halvings)
    digits = digits_before_more(significand, exponent, base, choice, place) else return false
    if least_size(max(counts.least, digits.size), base) + extra_size(digits, base) > room {
      return true
    }
  }

  false
}

fn count_digits(
  significand: Nat,
  exponent: Int,
  base: Base,
  choice: DigitChoice,
  first: Int,
) -> Counts {
  end = places.end_place(significand, exponent, base)
  all = if end is some(place) { max(first - place + 1, 0) } else { Int.max_value() }
  match choice {
    :significant(count) => Counts { least: count, worked_out: min(count, all) }
    :places(count) => Counts {
      least: max(first, 0) + 1 + count,
      worked_out: (first + 1 + count).clamp(0, all),
    }
    // Each zero at the end of a whole number takes an odd factor out of its significand.
    :exact => Counts {
      least: if end == 0 { all - significand.bit_width() } else { all },
      worked_out: all,
    }
    :shortest => Counts { least: 1, worked_out: max(base.digits_in(significand.bit_width()), 0) }
  }
}

// Returns the value's digits down to `place`, or none if the text's own digits might end there.
fn digits_before_more(
  significand: Nat,
  exponent: Int,
  base: Base,
  choice: DigitChoice,
  place: Int,
) -> List<Int>? {
  kept = places.cut(significand, exponent, base, place)
  if kept.is_exact { return none }

  // Whatever reads back as the value is at most half of its last bit away.
  if choice is :shortest {
    halves = significand.shifted(1)
    below = places.cut(halves.minus(Nat(1)), exponent - 1, base, place)
    above = places.cut(halves.plus(Nat(1)), exponent - 1, base, place)
    if below.is_exact or below.whole != above.whole { return none }
  }

  digits_of(kept.whole, base)
}

// The characters that some digits take beyond one each. The last digits are left out if a carry
// could turn them into zeros.
fn extra_size(digits: [Int], base: Base) -> Int {
  if base.radix <= syntax.largest_lettered_radix { return 0 }

  settled = digits.find_last_where(digit => digit < base.radix - 1) else 0
  digits[..settled].sum(digit => writer.decimal_size(digit) - 1)
}

// Where digits have colons between them, each one after the first takes two characters or more.
fn least_size(digits: Int, base: Base) -> i128 {
  if base.radix <= syntax.largest_lettered_radix { digits } else { 2 * i128(digits) - 1 }
}

fn widest_digit(base: Base) -> Int {
  if base.radix <= syntax.largest_lettered_radix {
    1
  } else {
    writer.decimal_size(base.radix - 1) + 1
  }
}
