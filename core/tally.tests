data Item { hash: u64, weight: Int }

fn expect_same_as_one_by_one(configuration: Configuration, items: [Item], edit rng: random.Rng) {
  var fast = Tally.new(configuration, edit rng)
  var plain = copy fast
  fast.add_all(items, item => item.hash, item => item.weight)
  for item in items { plain.add(item.hash, item.weight) }
  expect fast == plain
}

test "a batch is the same as its items one by one" (
  configuration: Configuration,
  size: u8,
  rare: List<Item>,
  seed: u64,
) {
  var rng = random.new(seed)
  var items =
    List.filled_by(size, _ => Item { hash: rng.next(), weight: rng.between(-999, 999) }) + rare
  rng.shuffle(edit items)
  expect_same_as_one_by_one(configuration, items, edit rng)
}

test "so is a batch at the edge of a strip or a block" {
  size = each(min_block_size, strip_size, max_block_size, 2 * max_block_size) + each(-1, 0, 1)
  var rng = random.new(size)
  items = List.filled_by(size, _ => Item { hash: rng.next(), weight: Int.wrap(rng.next()) })
  expect_same_as_one_by_one(:bytes64, items, edit rng)
}

test "so is a whole block of extreme weights on one route" {
  weight =
    each(Int.min_value(), -(1 << 31) - 1, -(1 << 31), (1 << 31) - 1, 1 << 31, Int.max_value())
  var rng = random.new(1)
  items = List.filled(max_block_size, Item { hash: u64.max_value(), weight })
  expect_same_as_one_by_one(:bytes256, items, edit rng)
}
