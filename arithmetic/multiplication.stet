// Multiplies two numbers of many limbs.
import ./limbs
import ./limbs { place, value }

// With fewer limbs than this, long multiplication is faster than Karatsuba's method.
const karatsuba_size = 32

// Returns a product of a.size + b.size limbs.
// allow(may-not-terminate): each level about halves the longer number, down to `karatsuba_size`.
pub fn multiply(a: [u64], b: [u64]) -> List<u64> {
  claim result.size == a.size + b.size and value(result) == value(a) * value(b)

  var product = List.filled(a.size + b.size, u64(0))
  if a.size >= b.size { fill(edit product, a, b) } else { fill(edit product, b, a) }
  product
}

fn fill(edit product: [u64], long: [u64], short: [u64]) {
  require long.size >= short.size, product.size == long.size + short.size
  proved require every i in 0..product.size { product[i] == 0 }

  claim value(product) == value(long) * value(short)

  half = long.size.ceil_div(2)
  proof limbs.split(long, half)
  proof limbs.zeros_on_top(product, 0)
  if short.size < karatsuba_size {
    for i, factor in short {
      invariant every j in i + long.size..product.size { product[j] == 0 }

      spec before = product
      product[i + long.size] = limbs.add_multiple(edit product[i..i + long.size], long, factor)
      prove value(product[i..i + long.size + 1])
        == value(before[i..i + long.size + 1]) + value(long) * factor
      proof limbs.part_changed(before, product, i, i + long.size + 1)
    }
  } else if short.size <= half {
    fill(edit product[..half + short.size], long[..half], short)
    proof limbs.zeros_on_top(product, half + short.size)
    spec before = product
    add_part(edit product[half..], multiply(long[half..], short))
    proof limbs.part_changed(before, product, half, product.size)
  } else {
    // Karatsuba: the two cross products come from one multiplication, of the sums of the halves.
    spec (a, b, c, d) =
      (value(long[..half]), value(long[half..]), value(short[..half]), value(short[half..]))
    fill(edit product[..2 * half], long[..half], short[..half])
    fill(edit product[2 * half..], long[half..], short[half..])
    var cross = multiply(sum_of_halves(long, half), sum_of_halves(short, half))
    prove value(cross) == a * c + b * d + a * d + b * c and a * d >= 0 and b * c >= 0
    _ = limbs.subtract(edit cross, product[..2 * half])
    _ = limbs.subtract(edit cross, product[2 * half..])
    while cross.last() == 0 {
      invariant value(cross) == a * d + b * c

      _ = cross.pop()
    }

    spec before = product
    add_part(edit product[half..], cross)
    proof {
      limbs.part_changed(before, product, half, product.size)
      limbs.split(before, 2 * half)
      limbs.split(short, half)
      limbs.place_of_sum(half, half)
      prove value(product)
        == a * c + b * d * place(half) * place(half) + (a * d + b * c) * place(half)
    }
  }
}

fn sum_of_halves(number: [u64], half: Int) -> List<u64> {
  claim 0 <= half <= number.size and value(result) == value(number[..half]) + value(number[half..])

  var sum = copy number[..half]
  if limbs.add(edit sum, number[half..]) { sum.push(1) }
  sum
}

fn add_part(edit product: [u64], part: [u64]) {
  claim value(product) == value(old product) + value(part)

  if limbs.add(edit product, part) { panic("a part of a product is no larger than the whole") }
}
