// Adds values to a tally's buckets by their keys, for a grouping.
//
// It never looks a bucket up. Records gather in a strip, where neighbors with one key are joined.
// Then it adds up the weights that have each bit of the hash set, and the tally works the buckets
// out from those sums.
import masks
import cpu/simd512
import ./feeder { Feeder, block_size }
import ./hashing { Hasher, route_row }
import ./layer { Place, places }
import ./products { Digits, Routes }
import ./records { Record, keys_at, keys_before, values_at }
import ./tally { Tally }

const strip_size = 32 * products.max_rows

// Up to this many weights are faster to add one by one.
const few_weights = 6

// Joining a block's neighbors pays if it leaves no more records than this.
const max_joined_size = 32

// What a block of 32-bit values can add up to.
type BlockSum = Int where -(1 << 37) <= it <= 1 << 37

// What one side of a stage has seen, and hasn't yet added to its tally.
pub type Adder { feeder: Feeder, strip: Box<Strip>? = none }

// Its first `size` entries are in use.
type Strip { keys: [Int; strip_size], weights: [Int; strip_size], size: Size }
  where size <= strip_size

pub fn Adder.new() -> Adder { Adder { feeder: Feeder.new() } }

// Adds a batch, though some of it may not reach `tally` until `settle`.
pub fn Adder.add_all(edit self, edit tally: Tally, hasher: Hasher, records: [Record]) {
  @feeder.feed(records, block => add_block(edit @strip, edit tally, hasher, block), _ => {})
}

// Adds all that's been held back to a tally of the same plan.
pub fn Adder.settle(self, edit tally: Tally, hasher: Hasher) {
  var strip = copy @strip
  for chunk in @feeder.waiting.chunks(block_size) {
    if chunk.size <= few_weights {
      for record in chunk { tally.add(hasher.of_key(record.key), record.value) }
    } else {
      add_block(edit strip, edit tally, hasher, feeder.padded(chunk))
    }
  }

  if edit strip is some(rest) { rest.empty_into(edit tally, hasher) }
}

inline fn add_block(edit strip: Box<Strip>?, edit tally: Tally, hasher: Hasher, block: [Record]) {
  require block.size == block_size

  if strip is none { start(edit strip) }
  if edit strip is some(started) {
    if started.size > strip_size - block_size { started.empty_into(edit tally, hasher) }
    started.push_block(block)
  }
}

fn start(edit strip: Box<Strip>?) {
  strip = Box.of(Strip { keys: [0; strip_size], weights: [0; strip_size], size: 0 })
}

simd fn Strip.push_block(edit self, block: [Record]) {
  require block.size == block_size, @size <= strip_size - block_size

  simd512.enable()

  // Bit k of `starts` is set if record k has another key than the one before it.
  var earlier = [block[0].key; 8], starts: u64 = 0, high_bits = [0; 8]
  for row in 0..block_size / 8 {
    keys = keys_at(block, 8 * row)
    before = keys_before(keys, earlier)
    var changes: u8 = 0
    for k in 0..8 {
      changes |= if keys[k] != before[k] { u8(1) << k } else { 0 }
    }

    starts |= u64(changes) << (8 * row)
    earlier = keys
    values = values_at(block, 8 * row)
    for k in 0..8 { high_bits[k] |= values[k] ^ i32.wrap(values[k]) }
  }

  var any_high_bits = 0
  for bits in high_bits { any_high_bits |= bits }
  if starts.count_ones() < max_joined_size and any_high_bits == 0 {
    @push_joined(block, starts)
  } else {
    start = @size
    for row in 0..block_size / 8 {
      keys = keys_at(block, 8 * row)
      values = values_at(block, 8 * row)
      for k in 0..8 { @keys[start + 8 * row + k] = keys[k] }
      for k in 0..8 { @weights[start + 8 * row + k] = values[k] }
    }

    @size += block_size
  }
}

// Pushes one entry for each run of a key. The block's values must fit in 32 bits.
inline fn Strip.push_joined(edit self, block: [Record], starts: u64) {
  require block.size == block_size, @size <= strip_size - block_size

  var sums: [BlockSum; block_size] = [0; block_size], sum = 0
  for at in 0..block_size {
    sum += i32.wrap(block[at].value)
    sums[at] = sum
  }

  var ends = (starts >> 1) | (1 << 63), before: BlockSum = 0
  start = @size
  count = ends.count_ones()
  for entry in start..start + count {
    at = masks.first_set_bit(ends | (1 << 63))
    @keys[entry] = block[at].key
    @weights[entry] = sums[at] - before
    before = sums[at]
    ends = masks.clear_first_set_bit(ends)
  }

  @size = start + count
}

simd fn Strip.empty_into(edit self, edit tally: Tally, hasher: Hasher) {
  claim @size == 0

  simd512.enable()
  blocks = @size.ceil_div(block_size)
  @weights[@size..blocks * block_size].fill(0)
  var routes: [Routes; 4] = [[[0; 32]; products.max_rows]; 4]
  for block in 0..blocks {
    hashes = hasher.of_keys(at => @keys[block * block_size + at])
    for half in 0..2 {
      if half >= tally.halves() { continue }
      for row in 0..2 {
        first = route_row(hashes, 2 * row, half > 0)
        second = route_row(hashes, 2 * row + 1, half > 0)
        for quarter in 0..2 {
          var words = [u16(0); 32]
          for k in 0..16 { words[k] = u16.wrap(first[k] >> (16 * quarter)) }
          for k in 0..16 { words[16 + k] = u16.wrap(second[k] >> (16 * quarter)) }
          routes[2 * half + quarter][2 * block + row] = words
        }
      }
    }
  }

  // Most weights have only one or two digits.
  var digits: Digits = [0; strip_size], unfinished: Int = @size
  for place in 0..places {
    if unfinished <= few_weights {
      if unfinished > 0 { @add_one_by_one(edit tally, hasher, place) }
      break
    }

    taken = @take_digits(edit digits, 2 * blocks)
    unfinished = taken.unfinished
    tally.add_bit_sums(taken.sum, place, layer => {
      products.of_layer(routes[layer / 2], 8 * (layer % 2), digits, 2 * blocks)
    })
  }

  @size = 0
}

// The sum of the digits that were taken, and how many weights have more.
data Taken { sum: i32, unfinished: Int }

// Moves each weight's lowest digit to `digits`.
inline fn Strip.take_digits(edit self, edit digits: Digits, rows: Size) -> Taken {
  require rows <= products.max_rows

  for row in 0..rows {
    for k in 0..32 { digits[32 * row + k] = i16.wrap(@weights[32 * row + k]) }
    for k in 0..32 { @weights[32 * row + k] = high_digits(@weights[32 * row + k]) }
  }

  var sum: i32 = 0, unfinished = 0
  for digit in digits[..32 * rows] { sum += digit }
  for weight in @weights[..32 * rows] { unfinished += Int(weight != 0) }
  Taken { sum, unfinished }
}

// Adds what's left of the weights, whose digits below `place` have been taken.
simd fn Strip.add_one_by_one(self, edit tally: Tally, hasher: Hasher, place: Place) {
  simd512.enable()
  for block in 0..@size.ceil_div(block_size) {
    var found = masks.bitmask_x64(k => @weights[block * block_size + k] != 0)
    while found != 0 {
      at = block * block_size + masks.first_set_bit(found)
      tally.add(hasher.of_key(@keys[at]), i128(@weights[at]) << (16 * place))
      found = masks.clear_first_set_bit(found)
    }
  }
}

// What's left of a weight without its lowest digit. That's signed, so that nothing is left of a
// small negative weight.
inline fn high_digits(weight: Int) -> Int {
  claim weight == result * (1 << 16) + i16.wrap(weight)

  (weight >> 16) + ((weight >> 15) & 1)
}
