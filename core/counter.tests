import random
import ./configuration { Configuration }

// The plain version hashes each record by itself, and adds 1 to each of its buckets.
fn expect_same_as_one_by_one(configuration: Configuration, batches: [List<Record>], seed: u64) {
  var rng = random.new(seed), counter = Counter.new()
  hasher = Hasher.new(configuration, edit rng)
  var fast = Tally.new(configuration, edit rng)
  var plain = copy fast
  for batch in batches {
    counter.add_all(edit fast, hasher, batch, _ => {})
    for record in batch { plain.add(hasher.of_pair(record.key, record.value), 1) }
  }

  counter.settle(edit fast, hasher)
  expect fast.layers == plain.layers
}

fn any_records(size: Size, edit rng: random.Rng) -> List<Record> {
  List.filled_by(size, _ => Record { key: Int.wrap(rng.next()), value: Int.wrap(rng.next()) })
}

test "batches are the same as their records one by one" (
  configuration: Configuration,
  rare: List<Record>,
  seed: u64,
) {
  var rng = random.new(seed)
  batches = List.filled_by(rng.below(5), _ => {
    any_records(rng.below([10, 100, 800][rng.below(3)]), edit rng)
  })

  expect_same_as_one_by_one(configuration, batches + [rare], seed)
}

test "so is a batch at the edge of a block or a strip" {
  size = each(min_padded_size, block_size, 4 * block_size, 5 * block_size) + each(-1, 0, 1)
  var rng = random.new(size)
  expect_same_as_one_by_one(each(:bytes128, :bytes160), [any_records(size, edit rng)], 1)
}

test "so is one record that's repeated until the columns are full" {
  size = max_blocks * block_size + each(-1, 0, 300)
  expect_same_as_one_by_one(:bytes32, [List.filled(size, Record { key: 1, value: 2 })], 1)
}
