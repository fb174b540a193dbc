// The dot products of a strip's weights with each bit of its routes.
import cpu/simd512
import ./layer { BitSums }

pub const max_rows = 32

// Sixteen bits of each record's hash, which route it through two layers.
pub type Routes = [[u16; 32]; max_rows]

// Sixteen bits of each record's weight.
pub type Digits = [i16; 32 * max_rows]

// One layer has a product for each of its route's 8 bits, and then for each check's pair of bits.
const products_per_layer = 12

// A route's bit, left in its place.
type Factor = i16 where 0 <= it <= 128

// What a lane gains from one row, and then what two and four lanes can hold at the end.
type Term = i32 where -(1 << 23) <= it <= 1 << 23
type TwoLanes = i32 where -(1 << 29) <= it <= 1 << 29
type FourLanes = i32 where -(1 << 30) <= it <= 1 << 30

// For the layer whose route starts at `first_bit`, adds up the digits of the records that have each
// bit set, and then those that have each pair set.
pub simd fn of_layer(routes: Routes, first_bit: Size, digits: Digits, rows: Size) -> BitSums {
  require rows <= max_rows, first_bit <= 8

  simd512.enable()
  var sums = [i32(0); 16 * products_per_layer]
  for row in 0..rows {
    invariant every at in 0..sums.size { -row * (1 << 23) <= sums[at] <= row * (1 << 23) }

    var bits = [u16(0); 32], pairs = [u16(0); 32], row_digits = [i16(0); 32]
    for k in 0..32 { row_digits[k] = digits[32 * row + k] }
    for k in 0..32 { bits[k] = routes[row][k] >> first_bit }
    for k in 0..32 { pairs[k] = bits[k] & (bits[k] >> 1) }

    // Adding in place would keep a guard on each addition.
    var next = [i32(0); 16 * products_per_layer]
    for product in 0..products_per_layer {
      terms = terms_of(if product < 8 { bits } else { pairs }, bit_of(product), row_digits)
      for k in 0..16 { next[16 * product + k] = sums[16 * product + k] + terms[k] }
    }

    sums = next
  }

  // Adding neighboring lanes serves several products with each instruction.
  var twos: [TwoLanes; 8 * products_per_layer] = [0; 8 * products_per_layer]
  var fours: [FourLanes; 4 * products_per_layer] = [0; 4 * products_per_layer]
  var products: BitSums = [0; products_per_layer]
  for row in 0..6 {
    for k in 0..16 {
      twos[16 * row + k] = sums[32 * row + 2 * k] + sums[32 * row + 2 * k + 1]
    }
  }

  for row in 0..3 {
    for k in 0..16 {
      fours[16 * row + k] = twos[32 * row + 2 * k] + twos[32 * row + 2 * k + 1]
    }
  }

  for at in 0..products_per_layer {
    products[at] =
      (Int(fours[4 * at]) + fours[4 * at + 1] + fours[4 * at + 2] + fours[4 * at + 3]) >> bit_of(at)
  }

  products
}

inline fn bit_of(product: Size) -> Size {
  if product < 8 { product } else { 2 * (product - 8) }
}

// The terms come out multiplied by 2^bit. Written in pairs, they take one instruction to add up.
inline fn terms_of(words: [u16; 32], bit: Size, digits: [i16; 32]) -> [Term; 16] {
  require bit < 8

  var factors: [Factor; 32] = [0; 32], terms: [Term; 16] = [0; 16]
  for k in 0..32 { factors[k] = i16(words[k] & (1 << bit)) }
  for k in 0..16 {
    terms[k] = i32(factors[2 * k]) * digits[2 * k] + i32(factors[2 * k + 1]) * digits[2 * k + 1]
  }

  terms
}
