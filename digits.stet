// Turns digits into numbers, and numbers into digits, a word's worth at a time.
//
// Digits that are read are collected in words. They become a big integer only as far as that's
// needed, which for a long string is seldom far.
import ./arithmetic/nat { Nat }
import ./arithmetic/positional
import ./arithmetic/positional { are_digits, number_of }
import ./base { Base }

// Leading zeros are left out. Each chunk is full, and the tail has the digits after the last one.
pub type Digits { pub readonly base: Base, chunks: List<u64>, tail: u64, tail_size: Int }
  claim 0 <= @tail_size <= @base.chunk_size and @tail < @base.radix.power(@tail_size)
  claim are_digits(@chunks, @base.chunk_scale)
  claim if @chunks.is_empty() { @tail > 0 or @tail_size == 0 } else { @chunks[0] > 0 }

// The whole number that the digits make.
pub spec fn Digits.value(self) -> Int {
  opaque

  claim result >= 0

  positional.digits_are_bounded(@chunks, @base.chunk_scale)
  number_of(@chunks, @base.chunk_scale) * @base.radix.power(@tail_size) + @tail
}

// The first digits as a number, how many digits follow them, and whether those are all zeros.
pub data Prefix { number: Nat, digits_left: Int, is_complete: Bool }

pub spec fn Prefix.is_start_of(self, digits: Digits) -> Bool {
  unit = digits.base.radix.power(@digits_left)
  @digits_left >= 0
    and @number.value() * unit <= digits.value() < (@number.value() + 1) * unit
    and @is_complete == (@number.value() * unit == digits.value())
}

pub fn Digits.new(base: Base) -> Digits {
  claim result.base == base and result.value() == 0

  Digits { base, chunks: [], tail: 0, tail_size: 0 }
}

pub inline fn Digits.push(edit self, digit: Int) {
  require 0 <= digit < @base.radix

  claim @base == old @base and @value() == (old self).value() * @base.radix + digit

  if @tail_size == @base.chunk_size {
    @chunks.push(@tail)
    @tail = 0
    @tail_size = 0
  }

  prove number_of(@chunks, @base.chunk_scale) * @base.radix.power(@tail_size) + @tail
    == (old self).value()
  @tail = @tail * u64(@base.radix) + u64(digit)
  if @tail > 0 or not @chunks.is_empty() { @tail_size += 1 }
}

pub fn Digits.is_zero(self) -> Bool {
  claim result == (@value() == 0)

  proof positional.digits_are_bounded(@chunks, @base.chunk_scale)
  @tail == 0 and @chunks.is_empty()
}

// Returns the first `count` chunks, or all the digits if there aren't that many.
pub fn Digits.prefix(self, count: Int) -> Prefix {
  require count >= 1

  claim result.is_start_of(self) and (result.number.value() > 0 or @value() == 0)
  claim if count == 1 { result.number.value() < @base.chunk_scale }

  if count > @chunks.size {
    chunked = positional.from_digits(@chunks, @base.chunk_scale)
    number = chunked.times_word(u64(@base.radix).pow(@tail_size), @tail)
    proof power_grows_with_exponent(@base.radix, @tail_size, @base.chunk_size)
    return Prefix { number, digits_left: 0, is_complete: true }
  }

  proof rest_is_less_than_a_unit(self, count)
  Prefix {
    number: positional.from_digits(@chunks[..count], @base.chunk_scale),
    digits_left: (@chunks.size - count) * @base.chunk_size + @tail_size,
    is_complete: @tail == 0 and @chunks[count..].all(chunk => chunk == 0),
  }
}

// Returns a number's digits, with the most significant first. Zero has none.
pub fn digits_of(number: Nat, base: Base) -> List<Int> {
  claim number_of(result, base.radix) == number.value()
  claim are_digits(result, base.radix) and result.first() != 0

  if number.to_u64() is some(word) and word < base.chunk_scale { return unpack([word], base) }
  unpack(positional.to_digits(number, base.chunk_scale), base)
}

fn unpack(chunks: [u64], base: Base) -> List<Int> {
  proved require are_digits(chunks, base.chunk_scale)

  claim number_of(result, base.radix) == number_of(chunks, base.chunk_scale)
  claim are_digits(result, base.radix) and result.first() != 0

  radix = u64(base.radix)
  var digits = List.filled(chunks.size * base.chunk_size, 0)
  for index, chunk in chunks {
    invariant number_of(digits[..index * base.chunk_size], radix)
      == number_of(chunks[..index], base.chunk_scale)

    spec (start, end, before) = (index * base.chunk_size, (index + 1) * base.chunk_size, digits)
    var rest = chunk
    for at in reverse index * base.chunk_size..(index + 1) * base.chunk_size {
      invariant digits.size == before.size
        and digits[..start] == before[..start]
        and are_digits(digits, radix)
      invariant rest * base.radix.power(end - at) + number_of(digits[at..end], radix) == chunk
      invariant rest < base.radix.power(at - start)

      // Dividing by a constant is several times as fast.
      quotient = if radix == 10 { rest / 10 } else { rest / radix }
      digits[at] = Int(rest - quotient * radix)
      proof positional.digit_in_front(digits[at..end], radix, quotient, at - start)
      rest = quotient
    }

    proof positional.split_digits(digits[..end], radix, start)
  }

  zeros = digits.find_where(digit => digit != 0) else digits.size
  proof positional.zeros_in_front(digits, radix, zeros)
  digits.remove_range(0, zeros)
  digits
}

// The digits after the first `count` chunks are worth less than the last place of those.
proof fn rest_is_less_than_a_unit(digits: Digits, count: Int) {
  spec (chunks, scale, radix) = (digits.chunks, digits.base.chunk_scale, digits.base.radix)

  require 1 <= count <= chunks.size

  spec first = number_of(chunks[..count], scale)
  spec unit = radix.power((chunks.size - count) * digits.base.chunk_size + digits.tail_size)
  spec rest = digits.value() - first * unit

  claim first > 0 and 0 <= rest < unit and if count == 1 { first < scale }
  claim (rest == 0) == (digits.tail == 0 and every i in count..chunks.size { chunks[i] == 0 })

  positional.split_digits(chunks, scale, count)
  positional.digits_are_bounded(chunks[..count], scale)
  positional.digits_are_bounded(chunks[count..], scale)
  power_of_power(radix, digits.base.chunk_size, chunks.size - count)
  power_of_sum(radix, (chunks.size - count) * digits.base.chunk_size, digits.tail_size)
}
