import random
import ./configuration { Configuration }

// The plain version hashes each record by itself, and adds its value to each of its buckets.
fn expect_same_as_one_by_one(configuration: Configuration, batches: [List<Record>], seed: u64) {
  var rng = random.new(seed), adder = Adder.new()
  hasher = Hasher.new(configuration, edit rng)
  var fast = Tally.new(configuration, edit rng)
  var plain = copy fast
  for batch in batches {
    adder.add_all(edit fast, hasher, batch)
    for record in batch { plain.add(hasher.of_key(record.key), record.value) }
  }

  adder.settle(edit fast, hasher)
  expect fast.layers == plain.layers
}

// Keys come in runs of any length, and values have any width, with or without a few wider ones.
fn any_records(size: Size, edit rng: random.Rng) -> List<Record> {
  chance_of_new_key = [1.0, 0.5, 0.05, 0.0][rng.below(4)]
  chance_of_wide_value = [0.0, 0.005][rng.below(2)]
  shift = [52, 48, 47, 32, 31, 16, 0][rng.below(7)]
  var key = 0
  List.filled_by(size, _ => {
    if rng.chance(chance_of_new_key) { key = Int.wrap(rng.next()) }
    value = Int.wrap(rng.next())
    Record { key, value: if rng.chance(chance_of_wide_value) { value } else { value >> shift } }
  })
}

test "batches are the same as their records one by one" (
  configuration: Configuration,
  rare: List<Record>,
  seed: u64,
) {
  var rng = random.new(seed)
  var batches = List.filled_by(rng.below(5), _ => {
    any_records(rng.below([10, 100, 1500][rng.below(3)]), edit rng)
  })

  batches.insert(rng.below(batches.size + 1), rare)
  expect_same_as_one_by_one(configuration, batches, seed)
}

test "so is a batch at the edge of a block or a strip" {
  size = each(few_weights, block_size, strip_size, 2 * strip_size) + each(-1, 0, 1)
  var rng = random.new(size)
  records = List.filled_by(size, key => Record { key, value: Int.wrap(rng.next()) })
  expect_same_as_one_by_one(each(:bytes128, :bytes160), [records], 1)
}

test "so is a whole strip of extreme values, on one key or on many" {
  edge = 1 << each(15, 31, 47)
  value = each(Int.min_value(), -edge - 1, -edge, edge - 1, edge, Int.max_value())
  step = each(0, 1)
  records = List.filled_by(strip_size + 1, at => Record { key: at * step, value })
  expect_same_as_one_by_one(:bytes256, [records], 1)
}
