// Multiplies two numbers of many limbs.
import ./limbs

// With fewer limbs than this, long multiplication is faster than Karatsuba's method.
const karatsuba_size = 32

// Returns a product of a.size + b.size limbs.
// allow(may-not-terminate): each level about halves the longer number, down to `karatsuba_size`.
pub fn multiply(a: [u64], b: [u64]) -> List<u64> {
  var product = List.filled(a.size + b.size, u64(0))
  if a.size >= b.size { fill(edit product, a, b) } else { fill(edit product, b, a) }
  product
}

// `product` has to be all zeros to begin with.
fn fill(edit product: [u64], long: [u64], short: [u64]) {
  require long.size >= short.size, product.size == long.size + short.size

  half = long.size.ceil_div(2)
  if short.size < karatsuba_size {
    for i, factor in short {
      product[i + long.size] = limbs.add_multiple(edit product[i..i + long.size], long, factor)
    }
  } else if short.size <= half {
    fill(edit product[..half + short.size], long[..half], short)
    add_part(edit product[half..], multiply(long[half..], short))
  } else {
    // Karatsuba: the two cross products come from one multiplication, of the sums of the halves.
    fill(edit product[..2 * half], long[..half], short[..half])
    fill(edit product[2 * half..], long[half..], short[half..])
    var cross = multiply(sum_of_halves(long, half), sum_of_halves(short, half))
    _ = limbs.subtract(edit cross, product[..2 * half])
    _ = limbs.subtract(edit cross, product[2 * half..])
    while cross.last() == 0 { _ = cross.pop() }
    add_part(edit product[half..], cross)
  }
}

fn sum_of_halves(number: [u64], half: Int) -> List<u64> {
  var sum = copy number[..half]
  if limbs.add(edit sum, number[half..]) { sum.push(1) }
  sum
}

fn add_part(edit product: [u64], part: [u64]) {
  if limbs.add(edit product, part) { panic("a part of a product is no larger than the whole") }
}
