// A plain reader of literals, written from README.md's table. It splits the text at its marks,
// where the package moves along it, and it shares nothing with syntax.stet.
import radix_float { Format, Numeral, Radix, Sign, print, read }
import random
import ./model
import ./model { Outcome }
import ./samples

// The number is the numeral times 2^twos.
type Meaning = number(Numeral, Int) | infinity(Sign)

fn split_sign(text: Str) -> (Sign, Str) {
  if text.strip_prefix("-") is some(rest) { (:minus, rest) } else { (:plus, text.trim_prefix("+")) }
}

fn decimal(text: Str) -> Int? {
  if text.bytes.all(character => character.is_digit()) { text.to_int() } else { none }
}

fn digits_in(text: Str, radix: Radix) -> List<Int>? {
  var digits = List<Int>()
  if radix <= 36 {
    for character in text.bytes {
      digits.push(try "0123456789abcdefghijklmnopqrstuvwxyz".bytes.find(character))
    }
  } else if not text.is_empty() {
    for piece in text.split(':') { digits.push(try decimal(piece)) }
  }

  if digits.all(digit => digit < radix) { digits } else { none }
}

fn meaning(literal: Str, radix: Radix) -> Meaning? {
  lower = literal.lower_ascii()
  (sign, text) = split_sign(lower)
  if text == "@inf@" or (radix <= 16 and text is "inf" | "infinity") { return :infinity(sign) }

  mark: u8 = if radix <= 10 and text.has('e') {
    'e'
  } else if [2, 4, 8, 16].has(radix) and text.has('p') {
    'p'
  } else {
    '@'
  }

  (mantissa, power_text) = text.cut(mark)
  (power_sign, power_digits) = split_sign(power_text else "0")
  power = (try decimal(power_digits)) * if power_sign == :minus { -1 } else { 1 }

  (whole_text, fraction_text) = mantissa.cut('.')
  fraction = try digits_in(fraction_text else "", radix)
  digits = (try digits_in(whole_text, radix)) + fraction
  if digits.is_empty() { return none }

  (exponent, twos) = if mark == 'p' { (0, power) } else { (power, 0) }
  :number(Numeral { sign, radix, digits, exponent: exponent - fraction.size }, twos)
}

fn expected(text: Str, format: Format, radix: Radix, rounding: Round) -> Outcome? {
  match try meaning(text, radix) {
    :infinity(sign) => Outcome { sign, finite: none, is_inexact: false, did_overflow: false }
    :number(numeral, twos) => {
      model.round(format, numeral.sign, model.magnitude_of(numeral).times_power(2, twos), rounding)
    }
  }
}

fn actual(text: Str, format: Format, radix: Radix, rounding: Round) -> Outcome? {
  model.outcome(read(text, format, radix, rounding) catch _ { return none })
}

fn expect_as_grammar(text: Str, format: Format, radix: Radix, rounding: Round = :half_even) {
  expect (text, radix, actual(text, format, radix, rounding))
    == (text, radix, expected(text, format, radix, rounding))
}

const roomy: Format = Format { precision: 40, min_exponent: -2000, max_exponent: 2000 }

test "every character means what the table says, in each place and in every small radix" {
  radix = each(2..=40)
  for code in 0..128 {
    c = Char(u8(code))
    for text in [
      "{c}",
      "{c}1",
      "1{c}",
      "1{c}1",
      "1.{c}",
      "1.1{c}-2",
      "1@{c}1",
      "1@1{c}",
      "{c}inf",
    ] {
      expect_as_grammar(text, roomy, radix)
    }
  }
}

const pieces: List<Text> = ["0", "1", "9", "-", "+", ".", ":", "@", "E", "p", "inf"]

test "every text of up to four pieces is read or refused as the table says" {
  radix = each(2, 10, 16, 36, 37)
  var texts: List<Text> = [""]
  for _ in 0..4 {
    texts = texts.flat_map(text => pieces.map(piece => text + piece))
    for text in texts { expect_as_grammar(text, roomy, radix) }
  }
}

test "each spelling of infinity is allowed in just its radixes" {
  text = each("inf", "-INF", "infinity", "+Infinity", "@inf@", "-@iNf@", "@infinity@", "infinite")
  for radix in 2..=40 { expect_as_grammar(text, roomy, radix) }
}

fn spelled(digits: [Int], radix: Radix) -> Text {
  if radix <= 36 {
    digits.map(digit => digit.to_radix(radix)).join("")
  } else {
    digits.map(digit => "{digit}").join(":")
  }
}

// Some of these have a mark that their radix doesn't allow, or reads as a digit.
test "any literal is read as the model rounds its meaning" (seed: u64) {
  var rng = random.new(seed)
  for _ in 0..10 {
    radix = samples.pick(edit rng, [rng.between(2, 40), samples.pick(edit rng, samples.radixes)])
    var text: Text = samples.pick(edit rng, ["", "+", "-"])
    for point in ["", "."] {
      digits = List.filled_by(rng.below(25), _ => samples.pick(edit rng, [0, rng.below(radix)]))
      if rng.chance(0.8) { text.add(point + spelled(digits, radix)) }
    }

    if rng.chance(0.8) {
      text.add(samples.pick(edit rng, ["@", "@", "e", "p"]))
      text.add(samples.pick(edit rng, ["", "+", "-", "-0"]))
      text.add_int(rng.below(60))
    }

    if rng.chance(0.5) { text = text.upper_ascii() }
    expect_as_grammar(text, samples.format(edit rng), radix, samples.pick(edit rng, Round.all))
  }
}

test "what's printed is a literal by the table, and the model rounds it to the value" (seed: u64) {
  var rng = random.new(seed)
  for radix in 2..=40 {
    value = samples.value(edit rng, samples.format(edit rng))
    found = expected(print(value, radix), value.format, radix, :half_even)
    expect found is some(back)
      and (back.sign, back.finite) == (value.sign, model.finite_part(value))
    expect meaning(print(roomy.infinity(value.sign), radix), radix) == :infinity(value.sign)
  }
}

test "no literal that the table allows is shorter than what's printed, and reads back" (seed: u64) {
  var rng = random.new(seed)
  for radix in [2, 4, 8, 16, rng.between(2, 40), samples.pick(edit rng, samples.radixes)] {
    value = samples.value(edit rng, samples.format(edit rng))
    :number(printed, _) = (try meaning(print(value, radix), radix)) else panic("it's finite")
    first = try printed.digits.find_where(digit => digit != 0)
    last = try printed.digits.find_last_where(digit => digit != 0)
    if first == last { continue }

    // A higher power of two only moves the digits by whole places.
    for twos in 0..radix.bit_width() - 1 {
      if twos == 0 or meaning("1p{twos}", radix) is some(:number(_, power)) and power == twos {
        expect model.neighbors_that_read_back(value, radix, last - first, twos).is_empty()
      }
    }
  }
}
