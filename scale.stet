// Multiplies a number by a power of a radix and a power of two. Reading and printing both come down
// to this, and both need only the product's whole part and whether there's any more.
//
// The exact power can be far longer than the product, so only its leading bits are worked out, with
// a bound on the error. If that leaves the answer in doubt, twice as many are tried. That ends, at
// the latest, when the power is exact.
import ./arithmetic/nat { Nat }
import ./base { Base }
import ./word_power { WordPower }

// A number that has been rounded down to a whole one.
pub data Floor { whole: Nat, is_exact: Bool }

// The factor radix^count * 2^shift, with the radix's own twos moved into the shift. `word_power` is
// tried first, and `power` isn't worked out unless that falls short.
pub type Scale {
  odd_part: u64,
  count: Int,
  shift: Int,
  width: Int,
  word_power: WordPower?,
  power: Power? = none,
}

// The leading bits of a power. If `error` is 0, the power is exactly `leading`. Otherwise it's
// strictly between `leading` and `leading + error`, times 2^dropped.
type Power { leading: Nat, dropped: Int, error: u64 }

// `width` is about how many bits the products will have. It only affects the speed.
pub inline fn Scale.new(base: Base, count: Int, shift: Int, width: Int) -> Scale {
  Scale {
    odd_part: base.odd_part,
    count,
    shift: shift + base.twos * count,
    width,
    word_power: if width <= 64 { WordPower(base.odd_part, count) } else { none },
  }
}

pub inline fn Scale.apply(edit self, number: Nat) -> Floor {
  require not number.is_zero()

  if @word_power is some(power) and number.to_u64() is some(word) {
    if power.multiply(word, @shift) is some((whole, is_exact)) {
      return Floor { whole: Nat(whole), is_exact }
    }
  }

  @apply_long(number)
}

fn Scale.apply_long(edit self, number: Nat) -> Floor {
  // The error takes up to 60 bits, and with the other 68, doubt is rare unless it's contrived.
  var power = @power.take() else Power(@odd_part, @count.abs(), @width + 128)
  loop {
    attempt = if @count >= 0 {
      power.multiply(number, @shift)
    } else {
      power.divide(number, @shift)
    }

    if take attempt is some(floor) {
      @power = power
      return floor
    }

    power = Power(@odd_part, @count.abs(), 2 * power.leading.bit_width())
  }
}

// Works out odd^count by repeated squaring, keeping `width` bits after each step.
//
// Each step loses less than one part in 2^(width - 1), and doubles the share lost so far. So fewer
// than `count` such parts are lost in all, and even compounded they're less than 4 * count units of
// the last place. The first bit to go is the last of an odd number, so a cut always loses
// something.
fn Power.new(odd: u64, count: Int, width: Int) -> Power {
  require odd % 2 == 1, 0 <= count < 1 << 58, width >= 64

  var leading = Nat(1), dropped = 0
  for position in reverse 0..count.bit_width() {
    leading = leading.times(leading)
    dropped *= 2
    if ((count >> position) & 1) == 1 { leading = leading.times_word(odd) }

    excess = leading.bit_width() - width
    if excess > 0 {
      leading = leading.shifted(-excess)
      dropped += excess
    }
  }

  Power { leading, dropped, error: if dropped == 0 { 0 } else { 4 * u64(count) } }
}

// Returns number * power * 2^shift, or none if the power's error leaves that in doubt.
fn Power.multiply(self, number: Nat, shift: Int) -> Floor? {
  total_shift = shift + @dropped
  low = number.times(@leading)
  whole = low.shifted(total_shift)
  if @error == 0 {
    return Floor { whole, is_exact: not low.has_bits_below(-total_shift) }
  }

  high = low.plus(number.times_word(@error))
  if high.shifted(total_shift) == whole { Floor { whole, is_exact: false } } else { none }
}

// Returns number / power * 2^shift, or none if the power's error leaves that in doubt.
fn Power.divide(self, number: Nat, shift: Int) -> Floor? {
  total_shift = shift - @dropped
  (whole, rest) = number.shifted(total_shift).divided_by(@leading)
  if @error == 0 {
    return Floor { whole, is_exact: rest.is_zero() and not number.has_bits_below(-total_shift) }
  }

  // Dividing by `leading + error` gives the same quotient if the remainder can pay for it.
  if rest.is_less(whole.times_word(@error)) { none } else { Floor { whole, is_exact: false } }
}
