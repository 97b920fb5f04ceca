// Checks that a lower limit never makes a request much slower, whether its text is given or
// refused. Each time is compared with that of the same request under a limit that's out of reach.
import radix_float { DigitChoice, Float, Format, Printed, print_as, read }

const out_of_reach = 1_000_000_000
const most_tries = 10

data Failed { why: Text }
data Request { name: Text, value: Float, choice: DigitChoice, radix: Int = 10 }

fn wide(precision: Int) -> Format {
  Format { precision, min_exponent: -(1 << 40), max_exponent: 1 << 40 }
}

// Returns the answer, which is none for a refusal, and the microseconds that it took.
fn Request.run(self, limit: Int) -> (Printed?, Int) {
  start = Clock.monotonic_micros()
  printed = print_as(@value, @choice, @radix, limit: limit) catch :too_long {
    return (none, Clock.monotonic_micros() - start)
  }

  (printed, Clock.monotonic_micros() - start)
}

// Under each limit, the answer has to be right, and take at most `percent` of the whole text's
// time. A busy machine can slow any one call, so a request that seems slow is timed again.
fn Request.check(self, limits: [Int], percent: Int = 200) -> Text {
  (some(whole), first_time) = @run(out_of_reach) else fail Failed { why: "{@name}: no text" }
  for limit in limits {
    var whole_time = first_time
    for tries in 1..=most_tries {
      (answer, time) = @run(limit)
      is_right = if whole.text.size <= limit { answer == whole } else { answer is none }
      if not is_right {
        fail Failed { why: "{@name}: the wrong answer under {limit}" }
      }

      if 100 * time <= percent * whole_time { break }
      if tries == most_tries {
        fail Failed { why: "{@name}: {time} µs under {limit}, against {whole_time} µs" }
      }

      whole_time = @run(out_of_reach).1
    }
  }

  whole.text
}

fn ensure(name: Str, is_right: Bool) {
  if not is_right { fail Failed { why: "{name}: the wrong text" } }
}

fn beside(literal: Str, precision: Int, rounding: Round) -> Request {
  Request {
    name: "{literal}, read with {rounding} at {precision} bits",
    value: read(literal, wide(precision), 10, rounding).value,
    choice: :shortest,
  }
}

fn check_far_short_numbers() {
  above = beside("1e-9000000000", 100_000, :up).check([1000, 30_116, 30_117])
  ensure("just above", above.size == 30_117 and above.ends_with("00000002e-9000000000"))

  below = beside("1e-9000000000", 1_000_000, :down).check([1000])
  ensure("just below", below.size == 301_043 and below.starts_with("9.9999999999"))
  ensure("just below", below.ends_with("99999999e-9000000001"))

  nearest = beside("1e-9000000000", 1_000_000, :half_even).check([12, 13])
  ensure("nearest", nearest == "1e-9000000000")

  wide_digits = Request {
    ..beside("1e-9000000000", 300_000, :up),
    choice: :significant(30_000),
    radix: 1000,
  }

  zeros = wide_digits.check([60_010, 60_011, 90_000])
  ensure("wide digits", zeros == "1.0{":0".repeat(29_998)}@-3000000000")
}

fn check_quick_refusal() {
  nines = beside("1e-300", 1_000_000, :down).check([1000], percent: 10)
  ensure("a near exponent", nines.size == 301_036)
}

fn main() {
  check_quick_refusal()
  check_far_short_numbers()
}
