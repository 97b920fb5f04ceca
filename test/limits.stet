// Checks that a lower limit never makes a request much slower, whether its text is given or
// refused. Each time is compared with that of the same request under a limit that's out of reach.
import radix_float { DigitChoice, Float, Layout, Numeral, Printed }
import radix_float { print_as, read, read_numeral }
import random
import random { Rng }
import ../tests/samples { pick, widest }
import ./checks { Failed, ensure }

const out_of_reach = 1_000_000_000
const most_tries = 12

data Request {
  name: Text,
  value: Float,
  choice: DigitChoice,
  radix: Int = 10,
  layout: Layout = :automatic,
}

fn Request.whole_size(self) -> Int {
  print_as(@value, @choice, @radix, layout: @layout, limit: out_of_reach).text.size
}

// Returns none for a refusal.
fn Request.answer(self, limit: Int) -> Printed? {
  print_as(@value, @choice, @radix, layout: @layout, limit: limit) catch :too_long { none }
}

// Returns the answer, and the nanoseconds that it took. A quick call is repeated to time it, for
// twice as long on each try.
fn Request.run(self, limit: Int, tries: Int = 1) -> (Printed?, Int) {
  start = Clock.monotonic_micros()
  var calls = 0
  loop {
    answer = @answer(limit)
    calls += 1
    micros = Clock.monotonic_micros() - start
    if micros >= 100 << tries { return (answer, 1000 * micros / calls) }
  }
}

// Under each limit, the answer has to be right, and take at most `percent` of the whole text's
// time. A busy machine can slow any one call, so a request that seems slow is timed again.
// Returns the whole text.
fn Request.check(self, limits: [Int], percent: Int = 200) -> Text {
  (some(whole), first_time) = @run(out_of_reach) else fail Failed { name: @name, why: "no text" }
  for limit in limits {
    var whole_time = first_time
    for tries in 1..=most_tries {
      (answer, time) = @run(limit, tries)
      is_right = if whole.text.size <= limit { answer == whole } else { answer is none }
      ensure(@name, is_right, "the wrong answer under {limit}")
      if 100 * time <= percent * whole_time { break }

      ensure(@name, tries < most_tries, "{time} ns under {limit}, against {whole_time} ns")
      whole_time = @run(out_of_reach, tries + 1).1
    }
  }

  whole.text
}

fn beside(literal: Str, precision: Int, rounding: Round) -> Request {
  Request {
    name: "{literal}, read with {rounding} at {precision} bits",
    value: read(literal, widest(precision), 10, rounding).value,
    choice: :shortest,
  }
}

fn check_far_short_numbers() {
  above = beside("1e-9000000000", 100_000, :up).check([1000, 30_116, 30_117])
  ensure("just above", above.size == 30_117 and above.ends_with("00000002e-9000000000"))

  below = beside("1e-9000000000", 1_000_000, :down).check([1000])
  ensure("just below", below.size == 301_043 and below.starts_with("9.9999999999"))
  ensure("just below", below.ends_with("99999999e-9000000001"))

  nearest = beside("1e-9000000000", 1_000_000, :half_even).check([12, 13])
  ensure("nearest", nearest == "1e-9000000000")

  wide_digits = Request {
    ..beside("1e-9000000000", 300_000, :up),
    choice: :significant(30_000),
    radix: 1000,
  }

  zeros = wide_digits.check([60_010, 60_011, 90_000])
  ensure("wide digits", zeros == "1.0{":0".repeat(29_998)}@-3000000000")
}

// Each of these can be refused without arithmetic at the value's whole precision.
fn check_quick_refusals() {
  nines = beside("1e-300", 1_000_000, :down).check([1000], percent: 10)
  ensure("a near exponent", nines.size == 301_036)

  format = widest(300_000)
  odd_radix = read("1@-300", format, 3, :down).value
  long_run = read("1.{"0".repeat(2000)}1e-9000000000", format, 10, :up).value
  few_digits = read("{"123:".repeat(15)}123@-3000000000", format, 1000, :up).value
  for request in [
    Request { name: "an odd radix", value: odd_radix, choice: :shortest, radix: 3 },
    Request { name: "a run of zeros that ends", value: long_run, choice: :shortest },
    Request { name: "a few wide digits", value: few_digits, choice: :significant(20), radix: 1000 },
  ] {
    _ = request.check([45], percent: 10)
  }
}

// The value is a numeral of the request's radix, rounded. Its first digits are hardest to find when
// the numeral is short, or has a long run of zeros or of the largest digit.
fn draw(edit rng: Rng) -> Request {
  radix = pick(edit rng, [2, 3, 10, 10, 16, 35, 60, 1000, 1 << 32, 3 << 60, Int.max_value()])
  precision = pick(edit rng, [53, 113, 1000, 3000, 10_000, 30_000, 50_000])
  size = precision / (radix.bit_width() - 1) + 1
  head = List.filled_by(pick(edit rng, [1, 1, 1 + rng.below(size)]), _ => rng.between(1, radix - 1))
  run = List.filled(rng.below(size), pick(edit rng, [0, radix - 1]))
  tail = List.filled_by(pick(edit rng, [0, 0, size]), _ => rng.below(radix))
  digits = head + run + tail

  choice = pick(edit rng, [
    DigitChoice.significant(1 + rng.below(2 * size)),
    :places(rng.below(2 * size)),
    :exact,
    :shortest,
    :shortest,
  ])

  // Only a scientific text can have a far exponent, and only a whole number ends in every radix.
  layout = pick(edit rng, Layout.all)
  is_far = choice is :significant(_) | :shortest and layout != :plain and rng.below(2) == 0
  reach = if is_far { 9_000_000_000 } else { pick(edit rng, [30, size]) }
  first = if choice is :exact and radix % 2 == 1 {
    size + rng.below(reach)
  } else {
    rng.between(-reach, reach)
  }

  // allow(slow-guard): reading the digits costs far more than checking them.
  numeral = Numeral { sign: :plus, radix, digits, exponent: first + 1 - digits.size }
  rounding = pick(edit rng, [Round.up, :down, :half_even])
  Request {
    name: "{choice}, {layout}, of {precision} bits in radix {radix} from place {first}",
    value: read_numeral(numeral, widest(precision), rounding).value,
    choice,
    radix,
    layout,
  }
}

fn check_drawn_requests() {
  var rng = random.new(1)
  for _ in 0..400 {
    request = draw(edit rng)
    size = request.whole_size()
    _ = request.check([size / 100, size / 5, size / 2, size - 1, size, 2 * size])
  }
}

fn main() {
  check_drawn_requests()
  check_quick_refusals()
  check_far_short_numbers()
}
