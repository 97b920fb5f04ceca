// Collects a number's digits, packed into words. They become a big integer only as far as that's
// needed, which for a long string is seldom far.
import ./arithmetic/nat { Nat }
import ./arithmetic/positional
import ./base { Base }

// Leading zeros are left out. Each chunk is full, and the tail has the digits after the last one.
pub type Digits { pub readonly base: Base, chunks: List<u64>, tail: u64, tail_size: Int }

// The first digits as a number, how many digits follow them, and whether those are all zeros.
pub data Prefix { number: Nat, digits_left: Int, is_complete: Bool }

pub fn Digits.new(base: Base) -> Digits { Digits { base, chunks: [], tail: 0, tail_size: 0 } }

pub inline fn Digits.push(edit self, digit: Int) {
  require 0 <= digit < @base.radix

  if @tail_size == @base.chunk_size {
    @chunks.push(@tail)
    @tail = 0
    @tail_size = 0
  }

  @tail = @tail * u64(@base.radix) + u64(digit)
  if not @is_zero() { @tail_size += 1 }
}

pub fn Digits.is_zero(self) -> Bool { @tail == 0 and @chunks.is_empty() }

// Returns the first `count` chunks, or all the digits if there aren't that many.
pub fn Digits.prefix(self, count: Int) -> Prefix {
  require count >= 1

  if count > @chunks.size {
    chunked = positional.from_digits(@chunks, @base.chunk_scale)
    number = chunked.times_word(u64(@base.radix).pow(@tail_size), @tail)
    return Prefix { number, digits_left: 0, is_complete: true }
  }

  Prefix {
    number: positional.from_digits(@chunks[..count], @base.chunk_scale),
    digits_left: (@chunks.size - count) * @base.chunk_size + @tail_size,
    is_complete: @tail == 0 and @chunks[count..].all(chunk => chunk == 0),
  }
}
