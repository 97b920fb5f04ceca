// Sees that a text would be over its limit before the digits are worked out. A text that gets past
// this is measured once it's written, so these bounds can be too low, but never too high.
import ./arithmetic/nat { Nat }
import ./base { Base }
import ./choice { DigitChoice }
import ./places
import ./syntax
import ./writer { Layout }

pub fn is_surely_over(
  significand: Nat,
  exponent: Int,
  base: Base,
  choice: DigitChoice,
  layout: Layout,
  limit: Int,
) -> Bool {
  // No text can be longer than the language allows, whatever the caller's limit is.
  room = digits_that_fit(limit.clamp(0, Size.max_items()), base.radix)
  first = places.rough_first_place(significand, exponent, base)

  // A plain text reaches from its first digit to the point. That digit can be three places above
  // `first` after a carry, and it can't be there at all if it's past the places that were chosen.
  if layout == :plain and choice is not :places(_) and first.abs() - 2 > room { return true }

  match choice {
    :significant(count) => count > room
    :places(count) => count >= room - max(first, 0)
    :exact => {
      end = places.end_place(significand, exponent, base) else return true

      // Each zero at the end of a whole number takes an odd factor out of its significand.
      zeros = if end == 0 { significand.bit_width() } else { 0 }
      first - end + 1 - zeros > room
    }
    :shortest => false
  }
}

// Where digits have colons between them, each one after the first takes two characters or more.
fn digits_that_fit(characters: Size, radix: Int) -> Int {
  if radix <= syntax.largest_lettered_radix { characters } else { (characters + 1) / 2 }
}
