// Counts whole records into a tally's buckets, for a sort or a merge.
//
// It never looks a bucket up. It counts how often each bit of the hash is set, which takes a few
// vector instructions for 16 records, and the tally works the buckets out from those counts.
part proofs/counter

import cpu/simd512
import ./columns { Bit, Columns, Lane, add_rows, bit_of, digits, low_reading, reading, times_set }
import ./feeder { Feeder, block_size }
import ./hashing { Hasher, RouteRow, half_of, route_row }
import ./layer { BitSums, contribution_of_sums }
import ./records { Record, is_rising }
import ./specs/cell { Cell, bucket_sum, contribution, first_bit }
import ./tally { Tally }

// Below this many records, adding them one by one is faster than padding them to a block.
const min_padded_size = 8

const rows_per_block = block_size / 16
const blocks_per_strip = 4
const rows_per_strip = blocks_per_strip * rows_per_block

// The columns are emptied after this many blocks, before they could need another digit.
const max_blocks = (1 << digits) / rows_per_block - blocks_per_strip

const other_tally = "a counter was started for another tally"

// What one side of a stage has seen, and hasn't yet added to its tally.
pub type Counter { pub readonly feeder: Feeder, counts: Counts }

// `blocks` have been added to `halves`, which is empty if none has.
type Counts { halves: List<Half> = [], blocks: Size = 0 } where blocks < max_blocks
  // No counter has passed the number of rows that it has been given, so none is near overflowing.
  claim every half in @halves {
    half.counts_at_most(@blocks / blocks_per_strip * rows_per_strip)
  }

// The counts for 32 bits of the hash. `strip` has the rows that aren't in the columns yet, and
// `pairs` counts the bits that are set along with the next higher one.
data Half { strip: [RouteRow; rows_per_strip], bits: Columns, pairs: Columns }

// What it's holding back from a cell.
pub spec fn Counter.held(self, hasher: Hasher, cell: Cell) -> Int {
  @counts.held(cell) + hasher.counted(@feeder.waiting, cell)
}

pub fn Counter.new() -> Counter { Counter { feeder: Feeder.new(), counts: Counts {} } }

// Counts a batch, though some of it may not reach `tally` until `settle`. `on_piece` is as in
// `Feeder.feed`.
pub simd fn Counter.add_all(
  edit self,
  edit tally: Tally,
  hasher: Hasher,
  records: [Record],
  on_piece: fn([Record]),
) {
  claim @feeder.did_pieces_rise == is_rising(records)
  claim tally.is_like(old tally)
  claim every cell in 0..tally.cells() {
    tally.exact(cell) + @held(hasher, cell)
      == (old tally).exact(cell) + (old self).held(hasher, cell) + hasher.counted(records, cell)
  }

  simd512.enable()
  @feeder.feed(records, block => {
    invariant tally.is_like(old tally)
    invariant every cell in 0..tally.cells() {
      tally.exact(cell) + @counts.held(cell) - hasher.counted(@feeder.passed, cell)
        == (old tally).exact(cell)
          + (old @counts).held(cell)
          - hasher.counted(old @feeder.passed, cell)
    }

    @counts.add_block(edit tally, hasher, block)
  }, on_piece)

  prove every cell in 0..tally.cells() {
    hasher.counted(@feeder.fed(), cell) == hasher.counted((old @feeder).fed() + records, cell)
  } by {
    hashing.order_is_ignored(hasher, @feeder.fed(), (old @feeder).fed() + records, cell)
  }
}

// Adds all that's been held back to a tally of the same plan.
pub fn Counter.settle(self, edit tally: Tally, hasher: Hasher) {
  claim tally.is_like(old tally)
  claim every cell in 0..tally.cells() {
    tally.exact(cell) == (old tally).exact(cell) + @held(hasher, cell)
  }

  var counts = copy @counts
  for chunk in @feeder.waiting.chunks(block_size) {
    invariant every cell in 0..tally.cells() {
      tally.exact(cell)
          + counts.held(cell)
          + hasher.counted(_rest.remaining().flat_map(part => part), cell)
        == (old tally).exact(cell) + @held(hasher, cell)
    }

    if chunk.size < min_padded_size {
      add_one_by_one(edit tally, hasher, chunk)
    } else {
      counts.add_padded(edit tally, hasher, chunk)
    }
  }

  counts.empty_into(edit tally)
}

fn add_one_by_one(edit tally: Tally, hasher: Hasher, records: [Record]) {
  claim tally.is_like(old tally)
  claim every cell in 0..tally.cells() {
    tally.exact(cell) == (old tally).exact(cell) + hasher.counted(records, cell)
  }

  for at, record in records {
    invariant every cell in 0..tally.cells() {
      tally.exact(cell) == (old tally).exact(cell) + hasher.counted(records[..at], cell)
    }

    prove hasher.record_hash(record) == hasher.of_pair(record.key, record.value)
    tally.add(hasher.of_pair(record.key, record.value), 1)
  }
}

simd fn Counts.add_padded(edit self, edit tally: Tally, hasher: Hasher, records: [Record]) {
  require records.size <= block_size

  claim tally.is_like(old tally)
  claim every cell in 0..tally.cells() {
    tally.exact(cell) + @held(cell)
      == (old tally).exact(cell) + (old self).held(cell) + hasher.counted(records, cell)
  }

  simd512.enable()
  block = feeder.padded(records)
  @add_block(edit tally, hasher, block)
  prove every cell in 0..tally.cells() {
    hasher.counted(block, cell)
        + contribution(cell, hasher.of_pair(0, 0), records.size - block_size)
      == hasher.counted(records, cell)
  } by {
    padding_is_counted(records, block, hasher, cell)
  }

  // The padding was counted too, so take it out again.
  if records.size < block_size { tally.add(hasher.of_pair(0, 0), records.size - block_size) }
}

inline fn Counts.add_block(edit self, edit tally: Tally, hasher: Hasher, block: [Record]) {
  require block.size == block_size

  claim tally.is_like(old tally)
  claim every cell in 0..tally.cells() {
    tally.exact(cell) + @held(cell)
      == (old tally).exact(cell) + (old self).held(cell) + hasher.counted(block, cell)
  }

  if @blocks == 0 { @halves = empty_halves(tally) }
  if @halves.size != tally.halves() { panic(other_tally) }
  first_row = @blocks % blocks_per_strip * rows_per_block
  spec before = @halves
  route_block(edit @halves, first_row, hasher, block)
  prove every cell in 0..tally.cells() {
    @halves[cell / 64].held(@blocks + 1, first_row + rows_per_block, cell)
      == (old self).held(cell) + hasher.counted(block, cell)
  } by {
    if @blocks == 0 { empty_half_holds_nothing(before[cell / 64], cell) }
    routing_adds_contribution(
      before[cell / 64],
      @halves[cell / 64],
      @blocks,
      first_row,
      hasher,
      block,
      cell,
    )
  }

  spec routed = @halves
  if (@blocks + 1) % blocks_per_strip == 0 {
    count_strips(edit @halves, @blocks + 1 - blocks_per_strip, rows_per_strip)
    prove every cell in 0..tally.cells() {
      @halves[cell / 64].held(@blocks + 1, 0, cell)
        == routed[cell / 64].held(@blocks + 1, rows_per_strip, cell)
    } by {
      counting_keeps_contribution(
        routed[cell / 64],
        @halves[cell / 64],
        @blocks + 1,
        rows_per_strip,
        cell,
      )
    }
  }

  if @blocks + 1 < max_blocks {
    @blocks += 1
  } else {
    add_columns(@halves, edit tally, max_blocks)
    self = Counts {}
  }
}

// Writes a block's routes to each half's strip.
simd fn route_block(edit halves: [Half], first_row: Size, hasher: Hasher, block: [Record]) {
  require block.size == block_size, first_row <= rows_per_strip - rows_per_block

  claim halves.size == old halves.size
  claim every at, half in halves {
    half.bits == (old halves)[at].bits and half.pairs == (old halves)[at].pairs
  }

  claim every at in 0..min(halves.size, 2) {
    halves[at].has_routed((old halves)[at], first_row, hasher, block, at > 0)
  }

  simd512.enable()
  hashes = hasher.of_pairs(block)
  for number in 0..2 {
    if edit halves.get(number) is some(half) {
      for row in 0..rows_per_block {
        half.strip[first_row + row] = route_row(hashes, row, number > 0)
      }
    }
  }
}

fn empty_halves(tally: Tally) -> List<Half> {
  claim every half in result { half.counts_at_most(0) }

  zeros = columns.zeros()
  empty = Half { strip: [[0; 16]; rows_per_strip], bits: zeros, pairs: zeros }
  List.filled(tally.halves(), empty)
}

fn Counts.empty_into(edit self, edit tally: Tally) {
  claim tally.is_like(old tally)
  claim every cell in 0..tally.cells() {
    tally.exact(cell) == (old tally).exact(cell) + (old self).held(cell)
  }

  if @blocks == 0 { return }
  if @halves.size != tally.halves() { panic(other_tally) }

  in_strip = @blocks % blocks_per_strip
  count_strips(edit @halves, @blocks - in_strip, in_strip * rows_per_block)
  prove every cell in 0..tally.cells() {
    @halves[cell / 64].held(@blocks, 0, cell) == (old self).held(cell)
  } by {
    counting_keeps_contribution(
      (old @halves)[cell / 64],
      @halves[cell / 64],
      @blocks,
      in_strip * rows_per_block,
      cell,
    )
  }

  add_columns(@halves, edit tally, @blocks)
  self = Counts {}
}

// Adds the counts of this many blocks to the tally.
simd fn add_columns(halves: [Half], edit tally: Tally, blocks: Size) {
  require blocks <= max_blocks

  spec fit = (old tally).cells() <= 64 * halves.size
    and every half in halves { half.counts_at_most(blocks * rows_per_block) }
  claim tally.is_like(old tally)
  claim every cell in 0..tally.cells() {
    if fit {
      tally.exact(cell) == (old tally).exact(cell) + halves[cell / 64].held(blocks, 0, cell)
    }
  }

  simd512.enable()
  used_digits = min((blocks * rows_per_block).bit_width(), digits)
  tally.add_bit_sums(blocks * block_size, 0, layer => {
    half = halves.get(layer / 4) else panic(other_tally)
    half.bit_sums(used_digits, 8 * (layer % 4))
  })

  prove every cell in 0..tally.cells() {
    if fit {
      tally.exact(cell) == (old tally).exact(cell) + halves[cell / 64].held(blocks, 0, cell)
    }
  } by {
    sums = halves[cell / 16 / 4].bit_sums(used_digits, 8 * (cell / 16 % 4))
    bit_sums_give_contribution(halves[cell / 64], blocks, used_digits, sums, cell)
  }
}

// The counts for the layer whose route starts at `start`.
inline fn Half.bit_sums(self, used_digits: Size, start: Size) -> BitSums {
  require used_digits <= digits, start <= 24

  // A proof in `add_columns` calls this, and an importer's prover won't just assume that it
  // returns.
  claim never panics
  claim terminates
  claim are_bit_sums(result, self, used_digits, start)

  var sums: BitSums = [0; 12]
  for bit in 0..8 { sums[bit] = times_set(@bits, used_digits, start + bit) }
  for check in 0..4 {
    sums[8 + check] = times_set(@pairs, used_digits, start + 2 * check)
  }

  sums
}

// Does `count_rows` for each half, whose columns have had `blocks` so far.
inline fn count_strips(edit halves: [Half], blocks: Size, rows: Size) {
  require rows <= rows_per_strip

  spec limit = blocks * rows_per_block
  spec has_room = blocks < max_blocks and every half in old halves { half.counts_at_most(limit) }
  claim halves.size == old halves.size
  claim if has_room {
    every half in halves { half.counts_at_most(limit + rows) }
  }

  claim if has_room {
    every at, half in halves { half.has_counted((old halves)[at], rows) }
  }

  for edit half in halves { half.count_rows(rows) }
}

// Moves the first rows of the strip to the columns.
inline fn Half.count_rows(edit self, rows: Size) {
  require rows <= rows_per_strip

  claim if (old self).has_room() { @has_counted(old self, rows) }

  // A row of zeros has no bits to count.
  if rows < rows_per_strip { @strip[rows..].fill([0; 16]) }
  spec padded = self
  @count_strip()
  prove every lane in 0..16 {
    every probe: Probe {
      padded.seen(rows_per_strip, lane, probe) == (old self).seen(rows, lane, probe)
    }
  } by {
    zeros_add_nothing(old self, padded, rows, lane, probe)
  }
}

simd fn Half.count_strip(edit self) {
  claim if (old self).has_room() { @has_counted(old self, rows_per_strip) }

  simd512.enable()
  add_rows(edit @bits, row => @strip[row])
  add_rows(edit @pairs, row => pairs_in(@strip[row]))
  prove every lane in 0..16 {
    every probe: Probe {
      if (old self).has_room() {
        @counted(lane, probe) == (old self).seen(rows_per_strip, lane, probe)
      }
    }
  } by {
    probes_the_strip(old self, lane, probe)
  }
}

inline fn pairs_in(row: RouteRow) -> RouteRow {
  claim every k in 0..16 { result[k] == row[k] & (row[k] >> 1) }

  var pairs = [u32(0); 16]
  for k in 0..16 { pairs[k] = row[k] & (row[k] >> 1) }
  pairs
}
