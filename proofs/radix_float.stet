// Why a literal is no shorter than the numerals that `print` chooses between.
part of radix_float

// Without the zeros at its end, a literal with no `p` exponent is a numeral.
spec fn as_numeral(written: Written, radix: Int) -> shortest.Rival {
  opaque

  require radix >= 2, written.twos == 0

  claim result.number < radix.power(written.significant_digits(radix))
  claim written.size(radix).compare(fraction.scaled(result.number, radix, result.exponent)) == 0

  (number, zeros) = grammar.cut_zeros(written.number, radix)
  exponent = written.exponent - written.places + zeros
  fraction.smaller_unit(fraction.scaled(number, radix, exponent), number, radix, exponent, zeros)
  prove written.size(radix) == fraction.scaled(written.number, radix, exponent - zeros)
  shortest.Rival { number, exponent }
}

// Where the radix is a power of two, all of a literal's exponents make one power of two.
spec fn as_twos(written: Written, radix: Int) -> shortest.Rival {
  opaque

  require radix is 2 | 4 | 8 | 16

  claim result.number < radix.power(written.significant_digits(radix))
  claim written.size(radix).compare(fraction.scaled(result.number, 2, result.exponent)) == 0

  plain = Written { ..written, twos: 0 }
  numeral = as_numeral(plain, radix)
  bits = if radix == 2 { 1 } else if radix == 4 { 2 } else if radix == 8 { 3 } else { 4 }
  prove Int(2).power(bits) == radix
  power_of_power(2, bits, numeral.exponent.abs())
  binary = fraction.scaled(numeral.number, 2, bits * numeral.exponent)
  prove binary == fraction.scaled(numeral.number, radix, numeral.exponent)
  prove written.size(radix) == plain.size(radix).times_power(2, written.twos)
  fraction.powers_keep_order(plain.size(radix), binary, 2, written.twos)
  fraction.powers_add(fraction.whole(numeral.number), 2, bits * numeral.exponent, written.twos)
  exponent = bits * numeral.exponent + written.twos
  fraction.compare_chains(
    written.size(radix),
    binary.times_power(2, written.twos),
    fraction.scaled(numeral.number, 2, exponent),
  )
  shortest.Rival { number: numeral.number, exponent }
}
