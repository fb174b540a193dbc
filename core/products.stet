// The dot products of a strip's weights with each bit of its routes.
part proofs/products

import cpu/simd512
import ./layer { BitSums }

pub const max_rows = 32

// Sixteen bits of each record's hash, which route it through two layers.
pub type Routes = [[u16; 32]; max_rows]

// Sixteen bits of each record's weight.
pub type Digits = [i16; 32 * max_rows]

// One layer has a product for each of its route's 8 bits, and then for each check's pair of bits.
const products_per_layer = 12

// A route's bit, left in its place.
type Factor = i16 where 0 <= it <= 128

// What a lane gains from one row, and then what two and four lanes can hold at the end.
type Term = i32 where -(1 << 23) <= it <= 1 << 23
type TwoLanes = i32 where -(1 << 29) <= it <= 1 << 29
type FourLanes = i32 where -(1 << 30) <= it <= 1 << 30

// Whether a record's digit belongs in a product.
pub spec fn selects(route: u16, first_bit: Int, product: Int) -> Bool {
  opaque

  require 0 <= first_bit <= 8, 0 <= product < products_per_layer

  mask: u16 = if product < 8 { 1 } else { 3 }
  ((route >> (first_bit + bit_of(product))) & mask) == mask
}

// One product, of the first `size` records.
pub spec fn product_of(
  routes: Routes,
  first_bit: Int,
  digits: Digits,
  size: Int,
  product: Int,
) -> Int {
  require 0 <= first_bit <= 8, 0 <= size <= 32 * max_rows, 0 <= product < products_per_layer
  decreases size

  if size == 0 { return 0 }
  product_of(routes, first_bit, digits, size - 1, product)
    + term_of(routes, first_bit, digits, size - 1, product)
}

pub spec fn term_of(routes: Routes, first_bit: Int, digits: Digits, at: Int, product: Int) -> Int {
  opaque

  require 0 <= first_bit <= 8, 0 <= at < 32 * max_rows, 0 <= product < products_per_layer

  if selects(routes[at / 32][at % 32], first_bit, product) { Int(digits[at]) } else { 0 }
}

// For the layer whose route starts at `first_bit`, adds up the digits of the records that have each
// bit set, and then those that have each pair set.
pub simd fn of_layer(routes: Routes, first_bit: Size, digits: Digits, rows: Size) -> BitSums {
  require rows <= max_rows, first_bit <= 8

  claim every product in 0..products_per_layer {
    result[product] == product_of(routes, first_bit, digits, 32 * rows, product)
  }

  simd512.enable()
  var sums = [i32(0); 16 * products_per_layer]
  for row in 0..rows {
    invariant every at in 0..sums.size {
      sums[at] == lane_sum(routes, first_bit, digits, row, at / 16, at % 16)
    }

    var bits = [u16(0); 32], pairs = [u16(0); 32], row_digits = [i16(0); 32]
    for k in 0..32 { row_digits[k] = digits[32 * row + k] }
    for k in 0..32 { bits[k] = routes[row][k] >> first_bit }
    for k in 0..32 { pairs[k] = bits[k] & (bits[k] >> 1) }

    // Adding in place would keep a guard on each addition.
    var next = [i32(0); 16 * products_per_layer]
    for product in 0..products_per_layer {
      invariant every at in 0..16 * product {
        next[at] == lane_sum(routes, first_bit, digits, row + 1, at / 16, at % 16)
      }

      terms = terms_of(if product < 8 { bits } else { pairs }, bit_of(product), row_digits)
      prove every k in 0..16 {
        sums[16 * product + k] + terms[k]
          == lane_sum(routes, first_bit, digits, row + 1, product, k)
      } by {
        masks_term(routes, first_bit, digits, row, 2 * k, product)
        masks_term(routes, first_bit, digits, row, 2 * k + 1, product)
      }

      for k in 0..16 { next[16 * product + k] = sums[16 * product + k] + terms[k] }
    }

    sums = next
  }

  products = add_up_lanes(sums)
  prove every product in 0..products_per_layer {
    products[product] == product_of(routes, first_bit, digits, 32 * rows, product)
  } by {
    lanes_give_product(routes, first_bit, digits, rows, product, sums)
  }

  products
}

// Adding neighboring lanes serves several products with each instruction.
inline fn add_up_lanes(sums: [i32; 16 * products_per_layer]) -> BitSums {
  require every at in 0..sums.size { -(1 << 28) <= sums[at] <= 1 << 28 }

  claim every product in 0..products_per_layer {
    result[product] == lanes_of(sums, product) >> bit_of(product)
  }

  var twos: [TwoLanes; 8 * products_per_layer] = [0; 8 * products_per_layer]
  var fours: [FourLanes; 4 * products_per_layer] = [0; 4 * products_per_layer]
  var products: BitSums = [0; products_per_layer]
  for row in 0..6 {
    invariant every at in 0..16 * row { twos[at] == sums[2 * at] + sums[2 * at + 1] }

    for k in 0..16 {
      twos[16 * row + k] = sums[32 * row + 2 * k] + sums[32 * row + 2 * k + 1]
    }
  }

  for row in 0..3 {
    invariant every at in 0..16 * row { fours[at] == twos[2 * at] + twos[2 * at + 1] }

    for k in 0..16 {
      fours[16 * row + k] = twos[32 * row + 2 * k] + twos[32 * row + 2 * k + 1]
    }
  }

  for at in 0..products_per_layer {
    prove lanes_of(sums, at)
      == fours[4 * at] + fours[4 * at + 1] + fours[4 * at + 2] + fours[4 * at + 3]

    products[at] =
      (Int(fours[4 * at]) + fours[4 * at + 1] + fours[4 * at + 2] + fours[4 * at + 3]) >> bit_of(at)
  }

  products
}

inline fn bit_of(product: Size) -> Size {
  if product < 8 { product } else { 2 * (product - 8) }
}

// The terms come out multiplied by 2^bit. Written in pairs, they take one instruction to add up.
inline fn terms_of(words: [u16; 32], bit: Size, digits: [i16; 32]) -> [Term; 16] {
  require bit < 8

  claim every k in 0..16 {
    result[k]
      == masked(words[2 * k], bit, digits[2 * k]) + masked(words[2 * k + 1], bit, digits[2 * k + 1])
  }

  var factors: [Factor; 32] = [0; 32], terms: [Term; 16] = [0; 16]
  for k in 0..32 { factors[k] = i16(words[k] & (1 << bit)) }
  for k in 0..16 {
    terms[k] = i32(factors[2 * k]) * digits[2 * k] + i32(factors[2 * k + 1]) * digits[2 * k + 1]
  }

  terms
}
