// Why a strip's dot products, a digit at a time, add up to its weights.
part of adder

spec fn low_or_high(word: u32, is_high: Bool) -> u16 {
  u16.wrap(if is_high { word >> 16 } else { word })
}

spec fn quarter_of(hash: u64, quarter: Int) -> u16 {
  low_or_high(half_of(hash, quarter >= 2), quarter % 2 == 1)
}

spec fn is_row(words: [u16; 32], quarter: Int, keys: [Int], row: Int, hasher: Hasher) -> Bool {
  opaque

  require keys.size == strip_size, 0 <= row < products.max_rows

  every k in 0..32 {
    words[k] == quarter_of(hasher.key_hash(keys[32 * row + k]), quarter)
  }
}

// Whether the first rows have one quarter of each key's hash.
spec fn are_routes(routes: Routes, quarter: Int, keys: [Int], rows: Int, hasher: Hasher) -> Bool {
  require keys.size == strip_size, 0 <= rows <= products.max_rows

  every row in 0..rows { is_row(routes[row], quarter, keys, row, hasher) }
}

// Whether an Int can have this much left, once its digits below `place` have been taken.
spec fn is_left_at(weight: Int, place: Int) -> Bool {
  match place {
    0 => true
    1 => -(1 << 47) <= weight <= 1 << 47
    2 => -(1 << 31) <= weight <= 1 << 31
    3 => -(1 << 15) <= weight <= 1 << 15
    4 => -1 <= weight <= 1
    else => weight == 0
  }
}

// What the dot products of the first `size` digits add to a cell.
spec fn digit_contribution(routes: Routes, digits: Digits, size: Int, cell: Cell) -> Int {
  require 0 <= size <= strip_size

  (start, check) = (8 * (cell / 16 % 2), cell / 4 % 4)
  low = product_of(routes, start, digits, size, 2 * check)
  high = product_of(routes, start, digits, size, 2 * check + 1)
  bucket_sum(
    cell % 4,
    digits[..size].sum(),
    low,
    high,
    product_of(routes, start, digits, size, 8 + check),
  )
}

proof fn zeros_weigh_nothing(
  keys: [Int],
  weights: [Int],
  from: Int,
  to: Int,
  hasher: Hasher,
  cell: Cell,
) {
  require keys.size == strip_size, weights.size == strip_size, 0 <= from <= to <= strip_size
  require every at in from..to { weights[at] == 0 }
  decreases to

  claim weigh(keys, weights, to, hasher, cell) == weigh(keys, weights, from, hasher, cell)

  if from < to {
    zeros_weigh_nothing(keys, weights, from, to - 1, hasher, cell)
  }
}

proof fn shifting_scales(sum: Int, hash: u64, weight: Int, place: Place, cell: Cell) {
  claim scaled(sum + contribution(cell, hash, weight), place)
    == scaled(sum, place) + contribution(cell, hash, weight << (16 * place))
}

proof fn route_picks_bucket(hash: u64, cell: Cell) {
  route = quarter_of(hash, cell / 32)
  (start, check) = (8 * (cell / 16 % 2), cell / 4 % 4)
  (low, high) = (selects(route, start, 2 * check), selects(route, start, 2 * check + 1))
  claim ((hash >> first_bit(cell)) & 3) == Int(low) + 2 * Int(high)
  claim selects(route, start, 8 + check) == (low and high)
}

proof fn digit_adds_contribution(routes: Routes, digits: Digits, at: Int, hash: u64, cell: Cell) {
  require 0 <= at < strip_size, routes[at / 32][at % 32] == quarter_of(hash, cell / 32)

  claim digit_contribution(routes, digits, at + 1, cell)
    == digit_contribution(routes, digits, at, cell) + contribution(cell, hash, digits[at])

  route_picks_bucket(hash, cell)
}

proof fn digits_give_contribution(
  keys: [Int],
  weights: [Int],
  rest: [Int],
  digits: Digits,
  routes: Routes,
  size: Int,
  hasher: Hasher,
  cell: Cell,
) {
  require keys.size == strip_size,
    weights.size == strip_size,
    rest.size == strip_size,
    0 <= size <= strip_size
  require are_routes(routes, cell / 32, keys, (size + 31) / 32, hasher)
  require every at in 0..size { weights[at] == rest[at] * (1 << 16) + digits[at] }
  decreases size

  claim weigh(keys, weights, size, hasher, cell)
    == weigh(keys, rest, size, hasher, cell) * (1 << 16)
      + digit_contribution(routes, digits, size, cell)

  if size > 0 {
    at = size - 1
    hash = hasher.key_hash(keys[at])
    digits_give_contribution(keys, weights, rest, digits, routes, at, hasher, cell)
    digit_adds_contribution(routes, digits, at, hash, cell)
  }
}
