// What a counter's rows and columns stand for.
part of counter

// One thing that's counted: a bit of a route, or that bit along with the next higher one.
data Probe { bit: Bit, is_pair: Bool }

spec fn Probe.of(self, route: u32) -> Int {
  bit_of(if @is_pair { route & (route >> 1) } else { route }, @bit)
}

// How often the columns have found it in one lane.
spec fn Half.counted(self, lane: Lane, probe: Probe) -> Int {
  reading(if probe.is_pair { @pairs } else { @bits }, lane, probe.bit)
}

// The same, along with the first rows of the strip.
spec fn Half.seen(self, rows: Int, lane: Lane, probe: Probe) -> Int {
  opaque

  require 0 <= rows <= rows_per_strip

  claim result <= @counted(lane, probe) + rows

  @counted(lane, probe) + range_list(0, rows).sum(row => probe.of(@strip[row][lane]))
}

spec fn Half.has_counted(self, before: Half, rows: Int) -> Bool {
  require 0 <= rows <= rows_per_strip

  every lane in 0..16 {
    every probe: Probe { @counted(lane, probe) == before.seen(rows, lane, probe) }
  }
}

spec fn Half.counts_at_most(self, limit: Int) -> Bool {
  every lane in 0..16 {
    every probe: Probe { @counted(lane, probe) <= limit }
  }
}

// Whether another strip can't make a counter overflow.
spec fn Half.has_room(self) -> Bool { @counts_at_most((1 << digits) - 1 - rows_per_strip) }

// How often it has been found in all the lanes.
spec fn Half.total(self, rows: Int, probe: Probe) -> Int {
  opaque

  require 0 <= rows <= rows_per_strip

  range_list(0, 16).sum(lane => @seen(rows, lane, probe))
}

// What these counts add to a cell, if they're of this many blocks.
spec fn Half.held(self, blocks: Int, rows: Int, cell: Cell) -> Int {
  opaque

  require 0 <= rows <= rows_per_strip

  bit = first_bit(cell) % 32
  low = @total(rows, Probe { bit, is_pair: false })
  high = @total(rows, Probe { bit: bit + 1, is_pair: false })
  bucket_sum(cell % 4, blocks * block_size, low, high, @total(rows, Probe { bit, is_pair: true }))
}

spec fn Counts.held(self, cell: Cell) -> Int {
  if @blocks == 0 or cell / 64 >= @halves.size { return 0 }
  @halves[cell / 64].held(@blocks, @blocks % blocks_per_strip * rows_per_block, cell)
}

// Whether a half is as it was, but for a block's routes in its strip.
spec fn Half.has_routed(
  self,
  before: Half,
  first_row: Int,
  hasher: Hasher,
  block: [Record],
  is_high: Bool,
) -> Bool {
  require 0 <= first_row <= rows_per_strip - rows_per_block, block.size == block_size

  @bits == before.bits
    and @pairs == before.pairs
    and (every row in 0..first_row { @strip[row] == before.strip[row] })
    and every row in 0..rows_per_block {
      every lane in 0..16 {
        @strip[first_row + row][lane]
          == half_of(hasher.record_hash(block[16 * row + lane]), is_high)
      }
    }
}

spec fn found_in(records: [Record], hasher: Hasher, is_high: Bool, probe: Probe) -> Int {
  records.sum(record => probe.of(half_of(hasher.record_hash(record), is_high)))
}

proof fn routing_adds_to_total(
  before: Half,
  after: Half,
  first_row: Int,
  hasher: Hasher,
  block: [Record],
  is_high: Bool,
  probe: Probe,
) {
  require 0 <= first_row <= rows_per_strip - rows_per_block, block.size == block_size
  require after.has_routed(before, first_row, hasher, block, is_high)

  claim after.total(first_row + rows_per_block, probe)
    == before.total(first_row, probe) + found_in(block, hasher, is_high, probe)

  found = block.map(record => probe.of(half_of(hasher.record_hash(record), is_high)))
  prove every lane in 0..16 {
    after.seen(first_row + rows_per_block, lane, probe)
      == before.seen(first_row, lane, probe)
        + found[lane]
        + found[16 + lane]
        + found[32 + lane]
        + found[48 + lane]
  } by {
    prove after.seen(first_row, lane, probe) == before.seen(first_row, lane, probe)
    prove after.seen(first_row + 1, lane, probe)
      == after.seen(first_row, lane, probe) + found[16 * 0 + lane]
    prove after.seen(first_row + 3, lane, probe)
      == after.seen(first_row + 2, lane, probe) + found[16 * 2 + lane]
  }

  prove every n in 0..17 {
    range_list(0, n).sum(lane => after.seen(first_row + rows_per_block, lane, probe))
      == range_list(0, n).sum(lane => before.seen(first_row, lane, probe))
        + found[..n].sum()
        + found[16..16 + n].sum()
        + found[32..32 + n].sum()
        + found[48..48 + n].sum()
  }
}

proof fn bits_give_contribution(hash: u64, cell: Cell) {
  route = half_of(hash, cell >= 64)
  bit = first_bit(cell) % 32
  claim contribution(cell, hash, 1) == bucket_sum(
    cell % 4,
    1,
    Probe { bit, is_pair: false }.of(route),
    Probe { bit: bit + 1, is_pair: false }.of(route),
    Probe { bit, is_pair: true }.of(route),
  )
}

proof fn bit_counts_give_contribution(records: [Record], hasher: Hasher, cell: Cell) {
  bit = first_bit(cell) % 32
  low = found_in(records, hasher, cell >= 64, Probe { bit, is_pair: false })
  high = found_in(records, hasher, cell >= 64, Probe { bit: bit + 1, is_pair: false })
  both = found_in(records, hasher, cell >= 64, Probe { bit, is_pair: true })
  claim hasher.counted(records, cell) == bucket_sum(cell % 4, records.size, low, high, both)

  if records.last() is some(last) {
    bit_counts_give_contribution(records[..records.size - 1], hasher, cell)
    bits_give_contribution(hasher.record_hash(last), cell)
  }
}

proof fn routing_adds_contribution(
  before: Half,
  after: Half,
  blocks: Int,
  first_row: Int,
  hasher: Hasher,
  block: [Record],
  cell: Cell,
) {
  require 0 <= first_row <= rows_per_strip - rows_per_block, block.size == block_size
  require after.has_routed(before, first_row, hasher, block, cell >= 64)

  claim after.held(blocks + 1, first_row + rows_per_block, cell)
    == before.held(blocks, first_row, cell) + hasher.counted(block, cell)

  bit = first_bit(cell) % 32
  routing_adds_to_total(before, after, first_row, hasher, block, cell >= 64, Probe {
    bit,
    is_pair: false,
  })

  routing_adds_to_total(before, after, first_row, hasher, block, cell >= 64, Probe {
    bit: bit + 1,
    is_pair: false,
  })

  routing_adds_to_total(before, after, first_row, hasher, block, cell >= 64, Probe {
    bit,
    is_pair: true,
  })

  bit_counts_give_contribution(block, hasher, cell)
}

proof fn counting_keeps_contribution(
  before: Half,
  after: Half,
  blocks: Int,
  rows: Int,
  cell: Cell,
) {
  require 0 <= rows <= rows_per_strip, after.has_counted(before, rows)

  claim after.held(blocks, 0, cell) == before.held(blocks, rows, cell)

  prove every probe: Probe { after.total(0, probe) == before.total(rows, probe) } by {
    sum_same(
      range_list(0, 16),
      lane => after.seen(0, lane, probe),
      lane => before.seen(rows, lane, probe),
    )
  }
}

proof fn empty_half_holds_nothing(half: Half, cell: Cell) {
  require half.counts_at_most(0)

  claim half.held(0, 0, cell) == 0

  prove every probe: Probe { half.total(0, probe) == 0 } by {
    sum_bounds(range_list(0, 16), lane => half.seen(0, lane, probe), 0, 0)
  }
}

proof fn used_digits_give_total(half: Half, limit: Int, used: Int, probe: Probe) {
  require 0 <= used <= digits, half.counts_at_most(limit), limit < 1 << used

  rows = if probe.is_pair { half.pairs } else { half.bits }
  claim half.total(0, probe) == columns.low_total(rows, used, probe.bit)

  prove every lane in 0..16 {
    half.seen(0, lane, probe) == low_reading(rows, lane, probe.bit, used)
  } by {
    columns.ignores_high_digits(rows, lane, probe.bit, used)
  }
}

spec fn are_bit_sums(sums: BitSums, half: Half, used: Int, start: Int) -> Bool {
  require 0 <= used <= digits, 0 <= start <= 24

  (every bit in 0..8 { sums[bit] == columns.low_total(half.bits, used, start + bit) })
    and every check in 0..4 {
      sums[8 + check] == columns.low_total(half.pairs, used, start + 2 * check)
    }
}

proof fn bit_sums_give_contribution(half: Half, blocks: Int, used: Int, sums: BitSums, cell: Cell) {
  require 0 <= used <= digits,
    half.counts_at_most(blocks * rows_per_block),
    blocks * rows_per_block < 1 << used
  require are_bit_sums(sums, half, used, 8 * (cell / 16 % 4))

  claim contribution_of_sums(blocks * block_size, sums, cell / 4 % 4, cell % 4)
    == half.held(blocks, 0, cell)

  bit = first_bit(cell) % 32
  used_digits_give_total(half, blocks * rows_per_block, used, Probe { bit, is_pair: false })
  used_digits_give_total(half, blocks * rows_per_block, used, Probe {
    bit: bit + 1,
    is_pair: false,
  })

  used_digits_give_total(half, blocks * rows_per_block, used, Probe { bit, is_pair: true })
}

proof fn padding_is_counted(records: [Record], block: [Record], hasher: Hasher, cell: Cell) {
  require records.size <= block.size, block[..records.size] == records
  require every at in records.size..block.size { block[at] == Record { key: 0, value: 0 } }

  padding = contribution(cell, hasher.of_pair(0, 0), records.size - block.size)
  claim hasher.counted(block, cell) + padding == hasher.counted(records, cell)

  prove every n in records.size..block.size + 1 {
    hasher.counted(block[..n], cell) + contribution(cell, hasher.of_pair(0, 0), records.size - n)
      == hasher.counted(records, cell)
  }
}

proof fn zeros_add_nothing(half: Half, padded: Half, rows: Int, lane: Lane, probe: Probe) {
  require 0 <= rows <= rows_per_strip, padded.bits == half.bits, padded.pairs == half.pairs
  require every row in 0..rows_per_strip {
    padded.strip[row][lane] == if row < rows { half.strip[row][lane] } else { 0 }
  }

  claim padded.seen(rows_per_strip, lane, probe) == half.seen(rows, lane, probe)

  prove every n in 0..rows_per_strip + 1 {
    range_list(0, n).sum(row => probe.of(padded.strip[row][lane]))
      == range_list(0, min(n, rows)).sum(row => probe.of(half.strip[row][lane]))
  }
}

proof fn probes_the_strip(half: Half, lane: Lane, probe: Probe) {
  rows = range_list(0, rows_per_strip)
  bits = rows.sum(row => bit_of(half.strip[row][lane], probe.bit))
  pairs = rows.sum(row => bit_of(pairs_in(half.strip[row])[lane], probe.bit))
  claim half.seen(rows_per_strip, lane, probe)
    == half.counted(lane, probe) + if probe.is_pair { pairs } else { bits }

  cases probe.is_pair
}
