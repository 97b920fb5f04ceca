// A text of more than 2^48 characters can't be held, so it has to be refused under any limit.
import radix_float { DigitChoice, Float, Layout, Nat, Sign, print_as, shortest_numeral }
import random
import random { Rng }
import ./samples
import ./shorthand { double, power_of_two }

const longest = 1 << 48

test "a huge count is refused under any limit" {
  value = double(each("1.5", "0", "5e-324"))
  count = each(Int.max_value(), Int.max_value() - 1, 1 << 60)
  limit = each(Int.min_value(), 0, 1_000_000, Int.max_value())
  choice: DigitChoice = each(:significant(count), :places(count))
  expect print_as(value, choice, each(2, 10, 60), limit: limit) fails :too_long
}

test "a text just past 2^48 characters is refused under the largest limit" {
  (literal, choice, layout) = each(
    ("1.5", DigitChoice.places((1 << 48) - 1), Layout.automatic),
    ("0", DigitChoice.places((1 << 48) - 1), Layout.automatic),
    ("-1.5", DigitChoice.places((1 << 48) - 2), Layout.automatic),
    ("1.5", DigitChoice.significant(1 << 48), Layout.automatic),
    ("1.5", DigitChoice.significant((1 << 48) - 2), Layout.scientific),
  )

  expect print_as(double(literal), choice, layout: layout, limit: Int.max_value()) fails :too_long
}

test "the zeros before a text's digits count toward 2^48 characters" {
  (count, limit) = (200_000_000_000_000, Int.max_value())
  tiny = power_of_two(-count)
  expect print_as(tiny, :significant(count), 2, layout: :plain, limit: limit) fails :too_long

  tinier = power_of_two(-300_000_000_000_000)
  expect print_as(tinier, :exact, layout: :plain, limit: limit) fails :too_long
}

// The last test counts a text's characters without writing it, and asks for the first that's too
// long. A request's value is significand * 2^exponent. That significand is odd, and the radix's odd
// part divides it just `odd_factors` times.
data Request {
  sign: Sign,
  significand: Nat,
  odd_factors: Int,
  exponent: Int,
  choice: DigitChoice,
  radix: Int,
  layout: Layout,
}

// The ways to make a text longer.
type Growth = more_digits | more_places | larger | smaller

fn Request.value(self) -> Float {
  format = samples.widest(@significand.bit_width())
  format.exact(@sign, @significand, @exponent) else panic("the value fits")
}

// The places of the text's first and last significant digits, if it's rounded toward zero.
fn Request.places(self) -> (Int, Int) {
  rounded = print_as(@value(), :significant(1), @radix, :down, :scientific).text
  first = rounded.cut_last(if @radix <= 10 { 'e' } else { '@' }).1?.to_int()
    else panic("a scientific text has an exponent")

  twos = u64(@radix).trailing_zeros()
  match @choice {
    :significant(count) => (first, first + 1 - count)
    :places(count) => (first, -count)
    :exact if twos == 0 => (first, @odd_factors)
    :exact if @radix == 1 << twos => (first, @exponent.floor_div(twos))
    :exact => (first, min(@exponent.floor_div(twos), @odd_factors))
    :shortest => {
      numeral = shortest_numeral(@value(), @radix) else panic("the value is finite")
      (numeral.exponent + numeral.digits.size - 1, numeral.exponent)
    }
  }
}

// The text's length, if each digit is one character wide.
fn Request.size(self) -> Int {
  (first, last) = @places()
  plain = spelled_size(max(first, 0) + 1, max(-last, 0), @radix)
  scientific = spelled_size(1, first - last, @radix) + "e{first}".size
  Int(@sign == :minus) + match (@choice, @layout) {
    (:places(_), _) | (_, :plain) => plain
    (_, :scientific) => scientific
    (_, :automatic) => min(plain, scientific)
  }
}

fn spelled_size(whole_digits: Int, places: Int, radix: Int) -> Int {
  digits = whole_digits + places
  digits + if radix > 36 { digits - 1 } else { Int(places > 0) }
}

fn Request.grown(self, growth: Growth, amount: Int) -> Request {
  match growth {
    :more_digits => Request { ..self, choice: :significant(amount) }
    :more_places => Request { ..self, choice: :places(amount) }
    :larger => Request { ..self, exponent: amount }
    :smaller => Request { ..self, exponent: -amount }
  }
}

fn draw(edit rng: Rng) -> Request {
  radix = samples.pick(edit rng, [2, 3, 6, 10, 10, 12, 36, 37, 60, 64, 1000, Int.max_value()])
  odd_part = u64(radix) >> u64(radix).trailing_zeros()
  odd_factors = samples.pick(edit rng, [0, 1, rng.below(1200 / odd_part.bit_width())])
  noise = Nat.from_limbs(List.filled_by(samples.pick(edit rng, [0, 1, 12]), _ => rng.next()))
  var significand = noise.shifted(1).times_word(odd_part, 1)
  for _ in 0..odd_factors { significand = significand.times_word(odd_part) }

  reach = samples.pick(edit rng, [10, 1000, 1 << 47])
  count = 1 + rng.below(samples.pick(edit rng, [10, 1000, 1 << 46]))
  Request {
    sign: samples.pick(edit rng, Sign.all),
    significand,
    odd_factors,
    exponent: rng.between(-reach, reach),
    choice: samples.pick(edit rng, [
      DigitChoice.significant(count),
      :places(count),
      :exact,
      :shortest,
    ]),
    radix,
    layout: samples.pick(edit rng, Layout.all),
  }
}

test "any text that's only just past 2^48 characters is refused" (seed: u64) {
  var rng = random.new(seed)
  request = draw(edit rng)
  for growth in Growth.all {
    var fits = 1, too_long = (1 << 50) - 10_000
    if request.choice is :exact and request.radix % 2 == 1 and growth == :smaller { continue }
    if request.grown(growth, too_long).size() <= longest { continue }

    while too_long - fits > 1 {
      middle = (fits + too_long) / 2
      if request.grown(growth, middle).size() > longest { too_long = middle } else { fits = middle }
    }

    edge = request.grown(growth, too_long)
    expect print_as(
      edge.value(),
      edge.choice,
      edge.radix,
      :down,
      edge.layout,
      Int.max_value(),
    ) fails :too_long
  }
}
