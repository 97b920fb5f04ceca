// Why a literal is no shorter than the numerals that `print` chooses between.
part of radix_float

// Without the zeros at its end, a literal with no `p` exponent is a numeral.
spec fn as_numeral(written: Written, radix: Int) -> shortest.Rival {
  opaque

  require radix >= 2, written.twos == 0

  claim result.number < radix.power(written.significant_digits(radix))
  claim written.size(radix).compare(fraction.scaled(result.number, radix, result.exponent)) == 0

  (number, zeros) = grammar.cut_zeros(written.number, radix)
  exponent = written.exponent - written.places + zeros
  fraction.smaller_unit(fraction.scaled(number, radix, exponent), number, radix, exponent, zeros)
  prove written.size(radix) == fraction.scaled(written.number, radix, exponent - zeros)
  shortest.Rival { number, exponent }
}

// Where the radix is a power of two, all of a literal's exponents make one power of two.
spec fn as_twos(written: Written, radix: Int) -> shortest.Rival {
  opaque

  require radix is 2 | 4 | 8 | 16

  claim result.number < radix.power(written.significant_digits(radix))
  claim written.size(radix).compare(fraction.scaled(result.number, 2, result.exponent)) == 0

  plain = Written { ..written, twos: 0 }
  numeral = as_numeral(plain, radix)
  bits = if radix == 2 { 1 } else if radix == 4 { 2 } else if radix == 8 { 3 } else { 4 }
  prove Int(2).power(bits) == radix
  power_of_power(2, bits, numeral.exponent.abs())
  binary = fraction.scaled(numeral.number, 2, bits * numeral.exponent)
  prove binary == fraction.scaled(numeral.number, radix, numeral.exponent)
  prove written.size(radix) == plain.size(radix).times_power(2, written.twos)
  fraction.powers_keep_order(plain.size(radix), binary, 2, written.twos)
  fraction.powers_add(fraction.whole(numeral.number), 2, bits * numeral.exponent, written.twos)
  exponent = bits * numeral.exponent + written.twos
  fraction.compare_chains(
    written.size(radix),
    binary.times_power(2, written.twos),
    fraction.scaled(numeral.number, 2, exponent),
  )
  shortest.Rival { number: numeral.number, exponent }
}

proof fn numerals_cover_plain_literals(value: Float, radix: Int, count: Int) {
  require radix >= 2
  require every rival: shortest.Rival {
    if count > 1 and rival.number < radix.power(count - 1) {
      not value.is_nearest_to(fraction.scaled(rival.number, radix, rival.exponent))
    }
  }

  claim every rival: Written {
    if rival.twos == 0 and rival.significant_digits(radix) < count {
      not value.is_nearest_to(rival.size(radix))
    }
  } by {
    same = as_numeral(rival, radix)
    power_grows_with_exponent(radix, rival.significant_digits(radix), count - 1)
    float.equals_have_same_nearest(
      value,
      rival.size(radix),
      fraction.scaled(same.number, radix, same.exponent),
    )
  }
}

proof fn twos_cover_every_literal(value: Float, radix: Int, odd: shortest.WithTwos) {
  require radix is 2 | 4 | 8 | 16
  require value.magnitude is :finite(significand, exponent)
    and odd.is_fewest_for(significand.value(), exponent, radix)

  spec size = fraction.scaled(positional.number_of(odd.digits, radix), 2, odd.twos)

  claim value.is_nearest_to(size) by { float.nearest_is_close(value, size) }
  claim every rival: Written {
    if rival.significant_digits(radix) < odd.digits.size {
      not value.is_nearest_to(rival.size(radix))
    }
  } by {
    same = as_twos(rival, radix)
    power_grows_with_exponent(radix, rival.significant_digits(radix), odd.digits.size - 1)
    float.nearest_is_close(value, fraction.scaled(same.number, 2, same.exponent))
  }
}
