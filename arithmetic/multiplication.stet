// Multiplies two numbers of many limbs.
import ./limbs

// Returns a product of a.size + b.size limbs.
pub fn multiply(a: [u64], b: [u64]) -> List<u64> {
  var product = List.filled(a.size + b.size, u64(0))
  for i, factor in b {
    product[i + a.size] = limbs.add_multiple(edit product[i..i + a.size], a, factor)
  }

  product
}
