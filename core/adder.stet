// Adds values to a tally's buckets by their keys, for a grouping.
//
// It never looks a bucket up. Records gather in a strip, where neighbors with one key are joined.
// Then it adds up the weights that have each bit of the hash set, and the tally works the buckets
// out from those sums.
part proofs/emptying, proofs/pushing

import masks
import cpu/simd512
import ./feeder { Feeder, block_size }
import ./hashing { Hasher, RouteRow, half_of, route_row }
import ./layer { Place, places, contribution_of_sums }
import ./products { Digits, Routes, product_of, selects, term_of }
import ./records { Record, keys_at, keys_before, values_at }
import ./specs/cell { Cell, bucket_sum, contribution, first_bit, scaled }
import ./tally { Tally }

const strip_size = 32 * products.max_rows

// Up to this many weights are faster to add one by one.
const few_weights = 6

// Joining a block's neighbors pays if it leaves no more records than this.
const max_joined_size = 32

// What a block of 32-bit values can add up to.
type BlockSum = Int where -(1 << 37) <= it <= 1 << 37

// What one side of a stage has seen, and hasn't yet added to its tally.
pub type Adder { feeder: Feeder, strip: Box<Strip>? = none }

// Its first `size` entries are in use.
type Strip { keys: [Int; strip_size], weights: [Int; strip_size], size: Size }
  where size <= strip_size

// What a strip's first entries add to a cell.
spec fn weigh(keys: [Int], weights: [Int], size: Int, hasher: Hasher, cell: Cell) -> Int {
  require keys.size == strip_size, weights.size == strip_size, 0 <= size <= strip_size
  decreases size

  if size == 0 { return 0 }
  weigh(keys, weights, size - 1, hasher, cell)
    + contribution(cell, hasher.key_hash(keys[size - 1]), weights[size - 1])
}

spec fn Strip.held(self, hasher: Hasher, cell: Cell) -> Int {
  weigh(@keys, @weights, @size, hasher, cell)
}

spec fn held_in(strip: Box<Strip>?, hasher: Hasher, cell: Cell) -> Int {
  if strip is some(started) { started.held(hasher, cell) } else { 0 }
}

// What it's holding back from a cell.
pub spec fn Adder.held(self, hasher: Hasher, cell: Cell) -> Int {
  held_in(@strip, hasher, cell) + hasher.added(@feeder.waiting, cell)
}

pub fn Adder.new() -> Adder { Adder { feeder: Feeder.new() } }

// Adds a batch, though some of it may not reach `tally` until `settle`.
pub fn Adder.add_all(edit self, edit tally: Tally, hasher: Hasher, records: [Record]) {
  claim tally.is_like(old tally)
  claim every cell in 0..tally.cells() {
    tally.exact(cell) + @held(hasher, cell)
      == (old tally).exact(cell) + (old self).held(hasher, cell) + hasher.added(records, cell)
  }

  @feeder.feed(
    records,
    block => {
      invariant tally.is_like(old tally)
      invariant every cell in 0..tally.cells() {
        tally.exact(cell) + held_in(@strip, hasher, cell) - hasher.added(@feeder.passed, cell)
          == (old tally).exact(cell)
            + held_in(old @strip, hasher, cell)
            - hasher.added(old @feeder.passed, cell)
      }

      add_block(edit @strip, edit tally, hasher, block)
    },
    _ => {},
  )
  prove every cell in 0..tally.cells() {
    hasher.added(@feeder.fed(), cell) == hasher.added((old @feeder).fed() + records, cell)
  } by {
    hashing.order_is_ignored(hasher, @feeder.fed(), (old @feeder).fed() + records, cell)
  }
}

// Adds all that's been held back to a tally of the same plan.
pub fn Adder.settle(self, edit tally: Tally, hasher: Hasher) {
  claim tally.is_like(old tally)
  claim every cell in 0..tally.cells() {
    tally.exact(cell) == (old tally).exact(cell) + @held(hasher, cell)
  }

  var strip = copy @strip
  for chunk in @feeder.waiting.chunks(block_size) {
    invariant every cell in 0..tally.cells() {
      tally.exact(cell)
          + held_in(strip, hasher, cell)
          + hasher.added(_rest.remaining().flat_map(part => part), cell)
        == (old tally).exact(cell) + @held(hasher, cell)
    }

    if chunk.size <= few_weights {
      add_records(edit tally, hasher, chunk)
    } else {
      block = feeder.padded(chunk)
      prove every cell in 0..tally.cells() {
        hasher.added(block, cell) == hasher.added(chunk, cell)
      }

      add_block(edit strip, edit tally, hasher, block)
    }
  }

  if edit strip is some(rest) { rest.empty_into(edit tally, hasher) }
}

fn add_records(edit tally: Tally, hasher: Hasher, records: [Record]) {
  claim tally.is_like(old tally)
  claim every cell in 0..tally.cells() {
    tally.exact(cell) == (old tally).exact(cell) + hasher.added(records, cell)
  }

  for at, record in records {
    invariant every cell in 0..tally.cells() {
      tally.exact(cell) == (old tally).exact(cell) + hasher.added(records[..at], cell)
    }

    prove hasher.key_hash(record.key) == hasher.of_key(record.key)
    tally.add(hasher.of_key(record.key), record.value)
  }
}

inline fn add_block(edit strip: Box<Strip>?, edit tally: Tally, hasher: Hasher, block: [Record]) {
  require block.size == block_size

  claim tally.is_like(old tally)
  claim every cell in 0..tally.cells() {
    tally.exact(cell) + held_in(strip, hasher, cell)
      == (old tally).exact(cell) + held_in(old strip, hasher, cell) + hasher.added(block, cell)
  }

  if strip is none { start(edit strip) }
  if edit strip is some(started) {
    if started.size > strip_size - block_size { started.empty_into(edit tally, hasher) }
    started.push_block(block)
  }
}

fn start(edit strip: Box<Strip>?) {
  strip = Box.of(Strip { keys: [0; strip_size], weights: [0; strip_size], size: 0 })
}

simd fn Strip.push_block(edit self, block: [Record]) {
  require block.size == block_size, @size <= strip_size - block_size

  claim @has_gained(old self, block)

  simd512.enable()

  // Bit k of `starts` is set if record k has another key than the one before it.
  var earlier = [block[0].key; 8], starts: u64 = 0, high_bits = [0; 8]
  for row in 0..block_size / 8 {
    invariant row == 0 or earlier[7] == block[8 * row - 1].key
    invariant marks_new_keys(starts, block, 8 * row)
    invariant every at in 0..8 * row { high_bits[at % 8] != 0 or is_narrow(block[at].value) }

    keys = keys_at(block, 8 * row)
    before = keys_before(keys, earlier)
    changes = differences(keys, before)
    starts |= u64(changes) << (8 * row)
    earlier = keys
    values = values_at(block, 8 * row)
    for k in 0..8 { high_bits[k] |= values[k] ^ i32.wrap(values[k]) }
  }

  var any_high_bits = 0
  for bits in high_bits { any_high_bits |= bits }
  prove every k in 0..8 { any_high_bits != 0 or high_bits[k] == 0 }
  if starts.count_ones() < max_joined_size and any_high_bits == 0 {
    @push_joined(block, starts)
  } else {
    @push_each(block)
  }
}

// Bit k is set if the rows differ at k.
inline fn differences(a: [Int; 8], b: [Int; 8]) -> u8 {
  claim every k in 0..8 { has_bit(result, k) or a[k] == b[k] }

  var bits: u8 = 0
  for k in 0..8 {
    bits |= if a[k] != b[k] { u8(1) << k } else { 0 }
  }

  bits
}

// Pushes one entry for each record.
inline fn Strip.push_each(edit self, block: [Record]) {
  require block.size == block_size, @size <= strip_size - block_size

  claim @has_gained(old self, block)

  start = @size
  for row in 0..block_size / 8 {
    keys = keys_at(block, 8 * row)
    values = values_at(block, 8 * row)
    for k in 0..8 { @keys[start + 8 * row + k] = keys[k] }
    for k in 0..8 { @weights[start + 8 * row + k] = values[k] }
  }

  @size += block_size
  proof copies_are_gained(old self, self, block)
}

// Pushes one entry for each run of a key.
inline fn Strip.push_joined(edit self, block: [Record], starts: u64) {
  require block.size == block_size, @size <= strip_size - block_size

  spec may_join = marks_new_keys(starts, block, block_size)
    and every record in block { is_narrow(record.value) }
  claim if may_join { @has_gained(old self, block) }

  var sums: [BlockSum; block_size] = [0; block_size], sum = 0
  for at in 0..block_size {
    invariant if may_join { sum == values_before(block, at) }
    invariant if may_join {
      every done in 0..at { sums[done] == values_before(block, done + 1) }
    }

    sum += i32.wrap(block[at].value)
    sums[at] = sum
  }

  var ends = (starts >> 1) | (1 << 63), before: BlockSum = 0
  start = @size
  count = ends.count_ones()
  spec var done = 0
  proof if may_join { finds_ends(starts, block) }
  for entry in start..start + count {
    invariant 0 <= done <= block_size
    invariant if may_join {
      before == values_before(block, done)
        and marks_ends(ends, block, done)
        and ends.count_ones() == start + count - entry
        and has_gained(old self, @keys, @weights, entry, block[..done])
    }

    at = masks.first_set_bit(ends | (1 << 63))
    proof if may_join { takes_a_run(ends, block, done) }
    spec keys = @keys
    spec weights = @weights
    @keys[entry] = block[at].key
    @weights[entry] = sums[at] - before
    proof if may_join {
      run_is_gained(old self, keys, weights, @keys, @weights, entry, block, done, at + 1)
    }

    before = sums[at]
    ends = masks.clear_first_set_bit(ends)
    spec done = at + 1
  }

  proof if may_join { runs_out(ends, block, done) }
  @size = start + count
}

simd fn Strip.empty_into(edit self, edit tally: Tally, hasher: Hasher) {
  claim @size == 0 and tally.is_like(old tally)
  claim every cell in 0..tally.cells() {
    tally.exact(cell) == (old tally).exact(cell) + (old self).held(hasher, cell)
  }

  simd512.enable()
  blocks = @size.ceil_div(block_size)
  spec padded_size = blocks * block_size
  @weights[@size..blocks * block_size].fill(0)
  routes = routes_of(@keys, blocks, tally.halves(), hasher)

  // Most weights have only one or two digits.
  var digits: Digits = [0; strip_size], unfinished: Int = @size
  for place in 0..places {
    invariant unfinished >= 0 and every at in 0..padded_size {
      is_left_at(@weights[at], place) and (unfinished > 0 or @weights[at] == 0)
    }

    invariant every cell in 0..tally.cells() {
      tally.exact(cell) + scaled(weigh(@keys, @weights, padded_size, hasher, cell), place)
        == (old tally).exact(cell) + (old self).held(hasher, cell)
    }

    if unfinished <= few_weights {
      if unfinished > 0 { @add_one_by_one(edit tally, hasher, place) }
      prove every cell in 0..tally.cells() {
        tally.exact(cell) == (old tally).exact(cell) + (old self).held(hasher, cell)
      }

      @size = 0
      return
    }

    spec weights = @weights
    spec before = tally
    taken = @take_digits(edit digits, 2 * blocks)
    unfinished = taken.unfinished
    tally.add_bit_sums(taken.sum, place, layer => {
      products.of_layer(routes[layer / 2], 8 * (layer % 2), digits, 2 * blocks)
    })

    prove every cell in 0..tally.cells() {
      tally.exact(cell) + scaled(weigh(@keys, @weights, padded_size, hasher, cell), place + 1)
        == before.exact(cell) + scaled(weigh(@keys, weights, padded_size, hasher, cell), place)
    } by {
      digits_give_contribution(
        @keys,
        weights,
        @weights,
        digits,
        routes[cell / 32],
        padded_size,
        hasher,
        cell,
      )
    }
  }

  prove every cell in 0..tally.cells() { weigh(@keys, @weights, padded_size, hasher, cell) == 0 }

  @size = 0
}

// Cuts the keys' hashes into quarters, as far as this many halves go.
inline fn routes_of(
  keys: [Int; strip_size],
  blocks: Size,
  halves: Size,
  hasher: Hasher,
) -> [Routes; 4] {
  require blocks * block_size <= strip_size

  claim every quarter in 0..min(2 * halves, 4) {
    are_routes(result[quarter], quarter, keys, 2 * blocks, hasher)
  }

  var routes: [Routes; 4] = [[[0; 32]; products.max_rows]; 4]
  for block in 0..blocks {
    hashes = hasher.of_keys(at => keys[block * block_size + at])
    for half in 0..2 {
      if half >= halves { continue }
      for row in 0..2 {
        invariant every quarter in 0..min(2 * halves, 4) {
          are_routes(
            routes[quarter],
            quarter,
            keys,
            2 * block
              + if quarter < 2 * half { 2 } else if quarter < 2 * half + 2 { row } else { 0 },
            hasher,
          )
        }

        first = route_row(hashes, 2 * row, half > 0)
        second = route_row(hashes, 2 * row + 1, half > 0)
        routes[2 * half][2 * block + row] = quarters_of(first, second, false)
        routes[2 * half + 1][2 * block + row] = quarters_of(first, second, true)
        prove is_row(routes[2 * half][2 * block + row], 2 * half, keys, 2 * block + row, hasher)
        prove is_row(
          routes[2 * half + 1][2 * block + row],
          2 * half + 1,
          keys,
          2 * block + row,
          hasher,
        )
      }
    }
  }

  routes
}

// The low or the high halves of two rows.
inline fn quarters_of(first: RouteRow, second: RouteRow, is_high: Bool) -> [u16; 32] {
  claim every k in 0..32 {
    result[k] == low_or_high(if k < 16 { first[k] } else { second[k - 16] }, is_high)
  }

  shift = if is_high { 16 } else { 0 }
  var words = [u16(0); 32]
  for k in 0..16 { words[k] = u16.wrap(first[k] >> shift) }
  for k in 0..16 { words[16 + k] = u16.wrap(second[k] >> shift) }
  words
}

// The sum of the digits that were taken, and how many weights have more.
data Taken { sum: i32, unfinished: Int }

// Moves each weight's lowest digit to `digits`.
inline fn Strip.take_digits(edit self, edit digits: Digits, rows: Size) -> Taken {
  require rows <= products.max_rows

  claim @keys == old @keys and @size == old @size
  claim every at in 0..32 * rows {
    digits[at] == i16.wrap((old @weights)[at]) and @weights[at] == high_digits((old @weights)[at])
  }

  claim result.sum == digits[..32 * rows].sum()
  claim result.unfinished >= 0
    and every at in 0..32 * rows { result.unfinished > 0 or @weights[at] == 0 }

  for row in 0..rows {
    invariant every at in 32 * row..strip_size { @weights[at] == (old @weights)[at] }

    for k in 0..32 { digits[32 * row + k] = i16.wrap(@weights[32 * row + k]) }
    for k in 0..32 { @weights[32 * row + k] = high_digits(@weights[32 * row + k]) }
  }

  var sum: i32 = 0, unfinished = 0
  for digit in digits[..32 * rows] { sum += digit }
  for weight in @weights[..32 * rows] { unfinished += Int(weight != 0) }
  Taken { sum, unfinished }
}

// Adds what's left of the weights, whose digits below `place` have been taken.
simd fn Strip.add_one_by_one(self, edit tally: Tally, hasher: Hasher, place: Place) {
  claim tally.is_like(old tally)
  claim every cell in 0..tally.cells() {
    tally.exact(cell)
      == (old tally).exact(cell) + scaled(
        weigh(@keys, @weights, @size.ceil_div(block_size) * block_size, hasher, cell),
        place,
      )
  }

  simd512.enable()
  for block in 0..@size.ceil_div(block_size) {
    invariant every cell in 0..tally.cells() {
      tally.exact(cell)
        == (old tally).exact(cell)
          + scaled(weigh(@keys, @weights, block * block_size, hasher, cell), place)
    }

    var found = masks.bitmask_x64(k => @weights[block * block_size + k] != 0)
    spec start = block * block_size
    spec var done = start
    while found != 0 {
      invariant tally.is_like(old tally) and start <= done <= start + block_size
      invariant every k in 0..block_size {
        has_bit(found, k) == (start + k >= done and @weights[start + k] != 0)
      }

      invariant every cell in 0..tally.cells() {
        tally.exact(cell)
          == (old tally).exact(cell) + scaled(weigh(@keys, @weights, done, hasher, cell), place)
      }

      at = block * block_size + masks.first_set_bit(found)
      tally.add(hasher.of_key(@keys[at]), i128(@weights[at]) << (16 * place))
      prove every cell in 0..tally.cells() {
        tally.exact(cell)
          == (old tally).exact(cell) + scaled(weigh(@keys, @weights, at + 1, hasher, cell), place)
      } by {
        zeros_weigh_nothing(@keys, @weights, done, at, hasher, cell)
        shifting_scales(
          weigh(@keys, @weights, at, hasher, cell),
          hasher.key_hash(@keys[at]),
          @weights[at],
          place,
          cell,
        )
      }

      found = masks.clear_first_set_bit(found)
      spec done = at + 1
    }
  }
}

// What's left of a weight without its lowest digit. That's signed, so that nothing is left of a
// small negative weight.
inline fn high_digits(weight: Int) -> Int {
  claim weight == result * (1 << 16) + i16.wrap(weight)

  (weight >> 16) + ((weight >> 15) & 1)
}
