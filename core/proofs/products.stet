// What the lanes hold on the way to a dot product.
part of products

spec fn masked(word: u16, bit: Int, digit: i16) -> Int {
  opaque

  require 0 <= bit < 8

  Int(word & (u16(1) << bit)) * digit
}

// What one of a product's 16 lanes holds after some rows.
spec fn lane_sum(
  routes: Routes,
  first_bit: Int,
  digits: Digits,
  rows: Int,
  product: Int,
  lane: Int,
) -> Int {
  require 0 <= first_bit <= 8,
    0 <= rows <= max_rows,
    0 <= product < products_per_layer,
    0 <= lane < 16
  decreases rows

  if rows == 0 { return 0 }
  at = 32 * (rows - 1) + 2 * lane
  lane_sum(routes, first_bit, digits, rows - 1, product, lane)
    + shifted(term_of(routes, first_bit, digits, at, product), product)
    + shifted(term_of(routes, first_bit, digits, at + 1, product), product)
}

spec fn shifted(number: Int, product: Int) -> Int {
  opaque

  require 0 <= product < products_per_layer

  number << bit_of(product)
}

spec fn lanes_of(sums: [i32; 16 * products_per_layer], product: Int) -> Int {
  opaque

  require 0 <= product < products_per_layer

  range_list(0, 16).sum(lane => sums[16 * product + lane])
}

proof fn masks_word(route: u16, first_bit: Int, product: Int) {
  require 0 <= first_bit <= 8, 0 <= product < products_per_layer

  bits = route >> first_bit
  word = if product < 8 { bits } else { bits & (bits >> 1) }
  claim word & (u16(1) << bit_of(product))
    == if selects(route, first_bit, product) { u16(1) << bit_of(product) } else { 0 }
}

proof fn masks_term(
  routes: Routes,
  first_bit: Int,
  digits: Digits,
  row: Int,
  k: Int,
  product: Int,
) {
  require 0 <= first_bit <= 8, 0 <= row < max_rows, 0 <= k < 32, 0 <= product < products_per_layer

  bits = routes[row][k] >> first_bit
  word = if product < 8 { bits } else { bits & (bits >> 1) }
  claim masked(word, bit_of(product), digits[32 * row + k])
    == shifted(term_of(routes, first_bit, digits, 32 * row + k, product), product)

  masks_word(routes[row][k], first_bit, product)
}

proof fn shifts_add(a: Int, b: Int, product: Int) {
  require 0 <= product < products_per_layer

  claim shifted(a + b, product) == shifted(a, product) + shifted(b, product)
  claim shifted(a, product) >> bit_of(product) == a
}

// The first `lanes` lanes have had one more row than the others.
proof fn lanes_add_up(
  routes: Routes,
  first_bit: Int,
  digits: Digits,
  rows: Int,
  product: Int,
  lanes: Int,
) {
  require 0 <= first_bit <= 8,
    0 <= rows < max_rows,
    0 <= product < products_per_layer,
    0 <= lanes <= 16
  decreases lanes

  claim range_list(0, lanes)
        .sum(lane => lane_sum(routes, first_bit, digits, rows + 1, product, lane))
      + shifted(product_of(routes, first_bit, digits, 32 * rows, product), product)
    == range_list(0, lanes).sum(lane => lane_sum(routes, first_bit, digits, rows, product, lane))
      + shifted(product_of(routes, first_bit, digits, 32 * rows + 2 * lanes, product), product)

  if lanes > 0 {
    lanes_add_up(routes, first_bit, digits, rows, product, lanes - 1)
    at = 32 * rows + 2 * (lanes - 1)
    shifts_add(
      product_of(routes, first_bit, digits, at, product),
      term_of(routes, first_bit, digits, at, product),
      product,
    )
    shifts_add(
      product_of(routes, first_bit, digits, at + 1, product),
      term_of(routes, first_bit, digits, at + 1, product),
      product,
    )
  }
}

proof fn rows_add_up(routes: Routes, first_bit: Int, digits: Digits, rows: Int, product: Int) {
  require 0 <= first_bit <= 8, 0 <= rows <= max_rows, 0 <= product < products_per_layer
  decreases rows

  claim range_list(0, 16).sum(lane => lane_sum(routes, first_bit, digits, rows, product, lane))
    == shifted(product_of(routes, first_bit, digits, 32 * rows, product), product)

  if rows == 0 {} else {
    rows_add_up(routes, first_bit, digits, rows - 1, product)
    lanes_add_up(routes, first_bit, digits, rows - 1, product, 16)
  }
}

proof fn lanes_give_product(
  routes: Routes,
  first_bit: Int,
  digits: Digits,
  rows: Int,
  product: Int,
  sums: [i32; 16 * products_per_layer],
) {
  require 0 <= first_bit <= 8, 0 <= rows <= max_rows, 0 <= product < products_per_layer
  require every lane in 0..16 {
    sums[16 * product + lane] == lane_sum(routes, first_bit, digits, rows, product, lane)
  }

  claim lanes_of(sums, product) >> bit_of(product)
    == product_of(routes, first_bit, digits, 32 * rows, product)

  rows_add_up(routes, first_bit, digits, rows, product)
  shifts_add(product_of(routes, first_bit, digits, 32 * rows, product), 0, product)
}
