// Counts whole records into a tally's buckets, for a sort or a merge.
//
// It never looks a bucket up. It counts how often each bit of the hash is set, which takes a few
// vector instructions for 16 records, and the tally works the buckets out from those counts.
import masks
import cpu/simd512
import ./feeder { Feeder, block_size }
import ./hashing { Hasher, RouteRow, route_row }
import ./layer { BitSums }
import ./records { Record }
import ./tally { Tally }

// Below this many records, adding them one by one is faster than padding them to a block.
const min_padded_size = 8

const rows_per_block = block_size / 16
const blocks_per_strip = 4
const rows_per_strip = blocks_per_strip * rows_per_block
const digits = 12

// The columns are emptied after this many blocks, before they could need another digit.
const max_blocks = (1 << digits) / rows_per_block - blocks_per_strip

// What one side of a stage has seen, and hasn't yet added to its tally.
pub type Counter { feeder: Feeder, counts: Counts }

// `blocks` have been added to `halves`, which is empty if none has.
type Counts { halves: List<Half> = [], blocks: Size = 0 } where blocks < max_blocks

// The counts for 32 bits of the hash. `strip` has the rows that aren't in the columns yet, and
// `pairs` counts the bits that are set along with the next higher one.
data Half { strip: [RouteRow; rows_per_strip], bits: Columns, pairs: Columns }

// A binary counter for each of a row's 512 bits. Each row here has one digit of all of them.
type Columns = [RouteRow; digits]

pub fn Counter.new() -> Counter { Counter { feeder: Feeder.new(), counts: Counts {} } }

// Counts a batch, though some of it may not reach `tally` until `settle`. `on_piece` is as in
// `Feeder.feed`.
pub simd fn Counter.add_all(
  edit self,
  edit tally: Tally,
  hasher: Hasher,
  records: [Record],
  on_piece: fn([Record]),
) {
  simd512.enable()
  @feeder.feed(records, block => @counts.add_block(edit tally, hasher, block), on_piece)
}

// Adds all that's been held back to a tally of the same plan.
pub fn Counter.settle(self, edit tally: Tally, hasher: Hasher) {
  var counts = copy @counts
  for chunk in @feeder.waiting.chunks(block_size) {
    if chunk.size < min_padded_size {
      for record in chunk { tally.add(hasher.of_pair(record.key, record.value), 1) }
    } else {
      counts.add_padded(edit tally, hasher, chunk)
    }
  }

  counts.empty_into(edit tally)
}

simd fn Counts.add_padded(edit self, edit tally: Tally, hasher: Hasher, records: [Record]) {
  require records.size <= block_size

  simd512.enable()
  @add_block(edit tally, hasher, feeder.padded(records))

  // The padding was counted too, so take it out again.
  if records.size < block_size { tally.add(hasher.of_pair(0, 0), records.size - block_size) }
}

inline fn Counts.add_block(edit self, edit tally: Tally, hasher: Hasher, block: [Record]) {
  require block.size == block_size

  if @blocks == 0 { @start(tally) }
  route_block(edit @halves, @blocks % blocks_per_strip * rows_per_block, hasher, block)
  if (@blocks + 1) % blocks_per_strip == 0 {
    for edit half in @halves { half.count_strip() }
  }

  if @blocks + 1 < max_blocks { @blocks += 1 } else { @add_columns(edit tally, max_blocks) }
}

// Writes a block's routes to each half's strip.
simd fn route_block(edit halves: [Half], first_row: Size, hasher: Hasher, block: [Record]) {
  require block.size == block_size, first_row <= rows_per_strip - rows_per_block

  simd512.enable()
  hashes = hasher.of_pairs(block)
  for number in 0..2 {
    if edit halves.get(number) is some(half) {
      for row in 0..rows_per_block {
        half.strip[first_row + row] = route_row(hashes, row, number > 0)
      }
    }
  }
}

fn Counts.start(edit self, tally: Tally) {
  zeros: Columns = [[0; 16]; digits]
  empty = Half { strip: [[0; 16]; rows_per_strip], bits: zeros, pairs: zeros }
  @halves = List.filled(tally.halves(), empty)
}

fn Counts.empty_into(edit self, edit tally: Tally) {
  if @blocks == 0 { return }

  // A row of zeros has no bits to count.
  for edit half in @halves {
    half.strip[@blocks % blocks_per_strip * rows_per_block..].fill([0; 16])
    half.count_strip()
  }

  @add_columns(edit tally, @blocks)
}

// Moves the counts of this many blocks from the columns to the tally.
simd fn Counts.add_columns(edit self, edit tally: Tally, blocks: Size) {
  require blocks <= max_blocks

  simd512.enable()
  used_digits = min((blocks * rows_per_block).bit_width(), digits)
  tally.add_bit_sums(blocks * block_size, 0, layer => {
    half = @halves.get(layer / 4) else panic("a counter was started for another tally")
    first_bit = 8 * (layer % 4)
    var sums: BitSums = [0; 12]
    for bit in 0..8 {
      sums[bit] = times_set(half.bits[..used_digits], first_bit + bit)
    }

    for check in 0..4 {
      sums[8 + check] = times_set(half.pairs[..used_digits], first_bit + 2 * check)
    }

    sums
  })

  @halves.clear()
  @blocks = 0
}

// Adds up one bit's counters in all 16 lanes.
inline fn times_set(columns: [RouteRow], bit: Size) -> Int {
  require columns.size <= digits, bit < 32

  var count = 0
  for digit, row in columns {
    count += masks.bitmask_x16(k => (row[k] & (u32(1) << bit)) != 0).count_ones() << digit
  }

  count
}

simd fn Half.count_strip(edit self) {
  simd512.enable()
  add_rows(edit @bits, row => @strip[row])
  add_rows(edit @pairs, row => {
    var pairs = [u32(0); 16]
    for k in 0..16 { pairs[k] = @strip[row][k] & (@strip[row][k] >> 1) }
    pairs
  })
}

// Adds 16 rows with a tree of carry-save adders, as in Harley and Seal's population count.
inline fn add_rows(edit columns: Columns, row_at: fn(Int) -> RouteRow) {
  var carries = [[u32(0); 16]; 8], low = [columns[0], columns[1], columns[2], columns[3]]
  for at in 0..8 {
    carries[at] = add_two(edit low[0], row_at(2 * at), row_at(2 * at + 1))
  }

  for at in 0..4 {
    carries[at] = add_two(edit low[1], carries[2 * at], carries[2 * at + 1])
  }

  for at in 0..2 {
    carries[at] = add_two(edit low[2], carries[2 * at], carries[2 * at + 1])
  }

  var carry = add_two(edit low[3], carries[0], carries[1])
  for digit in 0..4 { columns[digit] = low[digit] }
  for digit in 4..digits { carry = add_two(edit columns[digit], carry, [0; 16]) }
}

// Adds two rows to one digit, and returns the carries.
inline fn add_two(edit digit: RouteRow, a: RouteRow, b: RouteRow) -> RouteRow {
  var carries = [u32(0); 16]
  for k in 0..16 {
    carries[k] = (digit[k] & a[k]) | (digit[k] & b[k]) | (a[k] & b[k])
    digit[k] ^= a[k] ^ b[k]
  }

  carries
}
