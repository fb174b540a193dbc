// Counts whole records into a tally's buckets, for a sort or a merge.
//
// It never looks a bucket up. It counts how often each bit of the hash is set, which takes a few
// vector instructions for 16 records, and the tally works the buckets out from those counts.
import cpu/simd512
import ./columns { Bit, Columns, Lane, add_rows, bit_of, digits, reading, times_set }
import ./feeder { Feeder, block_size }
import ./hashing { Hasher, RouteRow, route_row }
import ./layer { BitSums }
import ./records { Record }
import ./tally { Tally }

// Below this many records, adding them one by one is faster than padding them to a block.
const min_padded_size = 8

const rows_per_block = block_size / 16
const blocks_per_strip = 4
const rows_per_strip = blocks_per_strip * rows_per_block

// The columns are emptied after this many blocks, before they could need another digit.
const max_blocks = (1 << digits) / rows_per_block - blocks_per_strip

// What one side of a stage has seen, and hasn't yet added to its tally.
pub type Counter { feeder: Feeder, counts: Counts }

// `blocks` have been added to `halves`, which is empty if none has.
type Counts { halves: List<Half> = [], blocks: Size = 0 } where blocks < max_blocks
  // No counter has passed the number of rows that it has been given, so none is near overflowing.
  claim every half in @halves {
    half.counts_at_most(@blocks / blocks_per_strip * rows_per_strip)
  }

// The counts for 32 bits of the hash. `strip` has the rows that aren't in the columns yet, and
// `pairs` counts the bits that are set along with the next higher one.
data Half { strip: [RouteRow; rows_per_strip], bits: Columns, pairs: Columns }

// One thing that's counted: a bit of a route, or that bit along with the next higher one.
data Probe { bit: Bit, is_pair: Bool }

spec fn Probe.of(self, route: u32) -> Int {
  bit_of(if @is_pair { route & (route >> 1) } else { route }, @bit)
}

// How often the columns have found it in one lane.
spec fn Half.counted(self, lane: Lane, probe: Probe) -> Int {
  reading(if probe.is_pair { @pairs } else { @bits }, lane, probe.bit)
}

// The same, along with the first rows of the strip.
spec fn Half.seen(self, rows: Int, lane: Lane, probe: Probe) -> Int {
  require 0 <= rows <= rows_per_strip

  claim result <= @counted(lane, probe) + rows

  @counted(lane, probe) + range_list(0, rows).sum(row => probe.of(@strip[row][lane]))
}

spec fn Half.has_counted(self, before: Half, rows: Int) -> Bool {
  require 0 <= rows <= rows_per_strip

  every lane in 0..16 {
    every probe: Probe { @counted(lane, probe) == before.seen(rows, lane, probe) }
  }
}

spec fn Half.counts_at_most(self, limit: Int) -> Bool {
  every lane in 0..16 {
    every probe: Probe { @counted(lane, probe) <= limit }
  }
}

pub fn Counter.new() -> Counter { Counter { feeder: Feeder.new(), counts: Counts {} } }

// Counts a batch, though some of it may not reach `tally` until `settle`. `on_piece` is as in
// `Feeder.feed`.
pub simd fn Counter.add_all(
  edit self,
  edit tally: Tally,
  hasher: Hasher,
  records: [Record],
  on_piece: fn([Record]),
) {
  simd512.enable()
  @feeder.feed(records, block => @counts.add_block(edit tally, hasher, block), on_piece)
}

// Adds all that's been held back to a tally of the same plan.
pub fn Counter.settle(self, edit tally: Tally, hasher: Hasher) {
  var counts = copy @counts
  for chunk in @feeder.waiting.chunks(block_size) {
    if chunk.size < min_padded_size {
      for record in chunk { tally.add(hasher.of_pair(record.key, record.value), 1) }
    } else {
      counts.add_padded(edit tally, hasher, chunk)
    }
  }

  counts.empty_into(edit tally)
}

simd fn Counts.add_padded(edit self, edit tally: Tally, hasher: Hasher, records: [Record]) {
  require records.size <= block_size

  simd512.enable()
  @add_block(edit tally, hasher, feeder.padded(records))

  // The padding was counted too, so take it out again.
  if records.size < block_size { tally.add(hasher.of_pair(0, 0), records.size - block_size) }
}

inline fn Counts.add_block(edit self, edit tally: Tally, hasher: Hasher, block: [Record]) {
  require block.size == block_size

  if @blocks == 0 { @start(tally) }
  route_block(edit @halves, @blocks % blocks_per_strip * rows_per_block, hasher, block)
  if (@blocks + 1) % blocks_per_strip == 0 {
    count_strips(edit @halves, @blocks + 1 - blocks_per_strip, rows_per_strip)
  }

  if @blocks + 1 < max_blocks {
    @blocks += 1
  } else {
    add_columns(@halves, edit tally, max_blocks)
    self = Counts {}
  }
}

// Writes a block's routes to each half's strip.
simd fn route_block(edit halves: [Half], first_row: Size, hasher: Hasher, block: [Record]) {
  require block.size == block_size, first_row <= rows_per_strip - rows_per_block

  claim halves.size == old halves.size
  claim every at, half in halves {
    half.bits == (old halves)[at].bits and half.pairs == (old halves)[at].pairs
  }

  simd512.enable()
  hashes = hasher.of_pairs(block)
  for number in 0..2 {
    if edit halves.get(number) is some(half) {
      for row in 0..rows_per_block {
        half.strip[first_row + row] = route_row(hashes, row, number > 0)
      }
    }
  }
}

fn Counts.start(edit self, tally: Tally) {
  zeros = columns.zeros()
  empty = Half { strip: [[0; 16]; rows_per_strip], bits: zeros, pairs: zeros }
  @halves = List.filled(tally.halves(), empty)
}

fn Counts.empty_into(edit self, edit tally: Tally) {
  if @blocks == 0 { return }

  in_strip = @blocks % blocks_per_strip
  count_strips(edit @halves, @blocks - in_strip, in_strip * rows_per_block)
  add_columns(@halves, edit tally, @blocks)
  self = Counts {}
}

// Adds the counts of this many blocks to the tally.
simd fn add_columns(halves: [Half], edit tally: Tally, blocks: Size) {
  require blocks <= max_blocks
  proved require every half in halves { half.counts_at_most(blocks * rows_per_block) }

  simd512.enable()
  used_digits = min((blocks * rows_per_block).bit_width(), digits)
  tally.add_bit_sums(blocks * block_size, 0, layer => {
    half = halves.get(layer / 4) else panic("a counter was started for another tally")
    first_bit = 8 * (layer % 4)
    var sums: BitSums = [0; 12]
    for bit in 0..8 {
      sums[bit] = times_set(half.bits, used_digits, first_bit + bit)
    }

    for check in 0..4 {
      sums[8 + check] = times_set(half.pairs, used_digits, first_bit + 2 * check)
    }

    sums
  })
}

// Does `count_strip` for each half, whose columns have had `blocks` so far.
inline fn count_strips(edit halves: [Half], blocks: Size, rows: Size) {
  require rows <= rows_per_strip
  proved require blocks < max_blocks
  proved require every half in halves { half.counts_at_most(blocks * rows_per_block) }

  claim halves.size == old halves.size
  claim every half in halves { half.counts_at_most(blocks * rows_per_block + rows) }
  claim every at, half in halves { half.has_counted((old halves)[at], rows) }

  for at, edit half in halves {
    invariant every i in 0..at {
      halves[i].has_counted((old halves)[i], rows)
        and halves[i].counts_at_most(blocks * rows_per_block + rows)
    }

    invariant every i in at..halves.size { halves[i] == (old halves)[i] }

    half.count_strip(rows)
  }
}

// Moves the first rows of the strip to the columns.
simd fn Half.count_strip(edit self, rows: Size) {
  require rows <= rows_per_strip
  proved require @counts_at_most((1 << digits) - 1 - rows_per_strip)

  claim @has_counted(old self, rows)

  simd512.enable()

  // A row of zeros has no bits to count.
  @strip[rows..].fill([0; 16])
  prove every row in 0..16 {
    every k in 0..16 {
      @strip[row][k] == if row < rows { (old self).strip[row][k] } else { 0 }
    }
  }

  pairs = pairs_of(@strip)
  prove every lane in 0..16 {
    every bit in 0..32 {
      @counted(lane, Probe { bit, is_pair: false }) == reading(@bits, lane, bit)
        and @counted(lane, Probe { bit, is_pair: true }) == reading(@pairs, lane, bit)
    }
  }

  add_rows(edit @bits, @strip)
  add_rows(edit @pairs, pairs)
  prove every lane in 0..16 {
    every probe: Probe { @counted(lane, probe) == (old self).seen(rows, lane, probe) }
  } by {
    if probe.is_pair {
      zeros_add_nothing((old self).strip, pairs, rows, lane, probe)
    } else {
      zeros_add_nothing((old self).strip, @strip, rows, lane, probe)
    }
  }
}

inline fn pairs_of(strip: [RouteRow; rows_per_strip]) -> [RouteRow; rows_per_strip] {
  claim every row in 0..rows_per_strip {
    every k in 0..16 { result[row][k] == strip[row][k] & (strip[row][k] >> 1) }
  }

  var pairs = [[u32(0); 16]; rows_per_strip]
  for row in 0..rows_per_strip {
    for k in 0..16 { pairs[row][k] = strip[row][k] & (strip[row][k] >> 1) }
  }

  pairs
}

proof fn zeros_add_nothing(
  strip: [RouteRow; 16],
  added: [RouteRow; 16],
  rows: Int,
  lane: Lane,
  probe: Probe,
) {
  require 0 <= rows <= 16
  require every row in 0..16 {
    bit_of(added[row][lane], probe.bit) == if row < rows { probe.of(strip[row][lane]) } else { 0 }
  }

  claim range_list(0, 16).sum(row => bit_of(added[row][lane], probe.bit))
    == range_list(0, rows).sum(row => probe.of(strip[row][lane]))

  prove every n in 0..17 {
    range_list(0, n).sum(row => bit_of(added[row][lane], probe.bit))
      == range_list(0, min(n, rows)).sum(row => probe.of(strip[row][lane]))
  }
}
