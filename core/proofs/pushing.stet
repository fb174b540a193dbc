// Why the entries that a block gives a strip, joined or not, weigh what its records do.
part of adder

spec fn Strip.has_gained(self, before: Strip, records: [Record]) -> Bool {
  has_gained(before, @keys, @weights, @size, records)
}

// Whether some entries weigh what a strip and some records do, under any hash.
spec fn has_gained(
  before: Strip,
  keys: [Int],
  weights: [Int],
  size: Int,
  records: [Record],
) -> Bool {
  require keys.size == strip_size, weights.size == strip_size, 0 <= size <= strip_size

  every hasher: Hasher {
    every cell: Cell {
      weigh(keys, weights, size, hasher, cell)
        == before.held(hasher, cell) + hasher.added(records, cell)
    }
  }
}

spec fn is_narrow(value: Int) -> Bool { -(1 << 31) <= value < 1 << 31 }

spec fn values_before(block: [Record], at: Int) -> Int {
  require 0 <= at <= block.size

  block[..at].sum(record => record.value)
}

spec fn marks_new_keys(starts: u64, block: [Record], size: Int) -> Bool {
  require size <= block.size

  every at in 1..size { has_bit(starts, at) or block[at].key == block[at - 1].key }
}

// Whether `ends` marks the last record of each run that's left, and nothing that's done.
spec fn marks_ends(ends: u64, block: [Record], done: Int) -> Bool {
  opaque

  require block.size == block_size, 0 <= done <= block_size

  (every at in 0..done { not has_bit(ends, at) })
    and (done == block_size or has_bit(ends, 63))
    and every at in done..63 { has_bit(ends, at) or block[at + 1].key == block[at].key }
}

proof fn finds_ends(starts: u64, block: [Record]) {
  require block.size == block_size, marks_new_keys(starts, block, block_size)

  ends = (starts >> 1) | (1 << 63)
  claim marks_ends(ends, block, 0)
}

proof fn clears_one_bit(mask: u64) {
  require mask != 0

  claim masks.clear_first_set_bit(mask).count_ones() == mask.count_ones() - 1
}

proof fn takes_a_run(ends: u64, block: [Record], done: Int) {
  require block.size == block_size,
    0 <= done <= block_size,
    marks_ends(ends, block, done),
    ends.count_ones() > 0

  last = masks.first_set_bit(ends | (1 << 63))
  claim done <= last < block_size
    and every at in done..last + 1 { block[at].key == block[last].key }
  claim marks_ends(masks.clear_first_set_bit(ends), block, last + 1)
  claim masks.clear_first_set_bit(ends).count_ones() == ends.count_ones() - 1

  prove ends != 0
  prove last == masks.first_set_bit(ends)
  clears_one_bit(ends)
  prove has_bit(ends, last) and done <= last
  prove every at in done..last { not has_bit(ends, at) and block[at + 1].key == block[at].key }
  prove every at in done..last + 1 { block[at].key == block[done].key }
}

proof fn runs_out(ends: u64, block: [Record], done: Int) {
  require block.size == block_size,
    0 <= done <= block_size,
    marks_ends(ends, block, done),
    ends.count_ones() == 0

  claim done == block_size
}

proof fn run_adds_its_sum(
  block: [Record],
  from: Int,
  to: Int,
  key: Int,
  hasher: Hasher,
  cell: Cell,
) {
  require 0 <= from <= to <= block.size, every at in from..to { block[at].key == key }
  decreases to

  sum = values_before(block, to) - values_before(block, from)
  claim hasher.added(block[..to], cell)
    == hasher.added(block[..from], cell) + contribution(cell, hasher.key_hash(key), sum)

  if from < to { run_adds_its_sum(block, from, to - 1, key, hasher, cell) }
}

proof fn run_is_gained(
  before: Strip,
  keys: [Int],
  weights: [Int],
  new_keys: [Int],
  new_weights: [Int],
  entry: Int,
  block: [Record],
  from: Int,
  to: Int,
) {
  require keys.size == strip_size, weights.size == strip_size, 0 <= entry < strip_size
  require new_keys.size == strip_size, new_weights.size == strip_size, 0 <= from < to <= block.size
  require has_gained(before, keys, weights, entry, block[..from])
  require every at in 0..entry { keys[at] == new_keys[at] and weights[at] == new_weights[at] }
  require every at in from..to { block[at].key == new_keys[entry] }
  require new_weights[entry] == values_before(block, to) - values_before(block, from)

  claim every hasher: Hasher {
    every cell: Cell {
      weigh(new_keys, new_weights, entry + 1, hasher, cell)
        == before.held(hasher, cell) + hasher.added(block[..to], cell)
    }
  } by {
    run_adds_its_sum(block, from, to, new_keys[entry], hasher, cell)
  }
}

proof fn copies_are_gained(before: Strip, after: Strip, block: [Record]) {
  start = before.size

  require after.size == start + block.size
  require every at in 0..start {
    after.keys[at] == before.keys[at] and after.weights[at] == before.weights[at]
  }

  require every at in start..after.size {
    after.keys[at] == block[at - start].key and after.weights[at] == block[at - start].value
  }

  claim every hasher: Hasher {
    every cell: Cell {
      after.held(hasher, cell) == before.held(hasher, cell) + hasher.added(block, cell)
    }
  } by {
    prove every n in 0..block.size + 1 {
      weigh(after.keys, after.weights, start + n, hasher, cell)
        == before.held(hasher, cell) + hasher.added(block[..n], cell)
    }
  }
}
