// Times everyday conversions, beside the language's own where it has one.
import radix_float { Float, Format, binary64, binary128, print, print_as, read }
import random
import extra/timing

fn values_of(texts: [Text], format: Format) -> List<Float> {
  var values = List<Float>()
  for text in texts { values.push(read(text, format).value) }
  values
}

fn main() {
  var rng = random.new(1)
  short = List.filled_by(1000, _ => "{rng.below(1000)}.{rng.below(1000)}")
  long =
    List.filled_by(1000, _ => "{rng.between(1, 9)}.{rng.next() >> 11}e{rng.between(-300, 300)}")
  numbers = long.filter_map(text => text.to_float())
  short_values = values_of(short, binary64)
  long_values = values_of(long, binary64)
  wide_values = values_of(long, binary128)

  report = timing.run((edit bench) => {
    bench.time("read binary64, 6 digits", timing.inputs(short), text => read(text, binary64))
    bench.time("read binary64, 17 digits", timing.inputs(long), text => read(text, binary64))
    bench.time("to_float, 17 digits", timing.inputs(long), text => text.to_float()?.bits())
    bench.time("read binary128, 17 digits", timing.inputs(long), text => read(text, binary128))
    bench.time("print binary64, 6 digits", timing.inputs(short_values), value => print(value))
    bench.time("print binary64, 17 digits", timing.inputs(long_values), value => print(value))
    bench.time(
      "print_as, 2 places",
      timing.inputs(short_values),
      value => print_as(value, :places(2)),
    )
    bench.time(
      "print_as, 17 digits",
      timing.inputs(long_values),
      value => print_as(value, :significant(17)),
    )
    bench.time("print an F64, 17 digits", timing.inputs(numbers), number => "{number}")
    bench.time("print binary64, radix 7", timing.inputs(long_values), value => print(value, 7))
    bench.time("print binary128, 17 digits", timing.inputs(wide_values), value => print(value))
  })

  Console.print(report.text())
}
