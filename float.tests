test "a format holds just its own values, each in one way" {
  format = Format { precision: each(1..=4), min_exponent: -2, max_exponent: each(-2, 1) }

  // Count up from zero by the last place, which doubles each time that the significand is full.
  var values = List<(Int, Int)>(), next = (0, format.min_exponent - format.precision + 1)
  while next.1 + format.precision - 1 <= format.max_exponent {
    values.push(next)
    is_full = next.0 + 1 == 1 << format.precision
    next = if is_full { ((next.0 + 1) / 2, next.1 + 1) } else { (next.0 + 1, next.1) }
  }

  for significand in 0..40 {
    for exponent in -8..4 {
      expect format.holds(:finite(Nat(u64(significand)), exponent))
        == values.has((significand, exponent))
    }
  }
}
