test "each record is passed on once or left waiting, and each two neighbors share a piece" (
  sizes: [u16; 4],
) {
  var feeder = Feeder.new(), passed = List<Int>(), count = 0
  for size in sizes {
    batch = List.filled_by(size % 1100, at => Record { key: count + at, value: 0 })
    var followers = List<Int>()
    feeder.feed(
      batch,
      block => {
        expect block.size == block_size
        passed.append(block.map(record => record.key))
      },
      piece => followers.append(piece[1..].map(record => record.key)),
    )

    expect followers.sorted() == batch.map(record => record.key).filter(key => key > count)
    expect feeder.waiting.size < (streams + 1) * block_size
    count += batch.size
  }

  passed.append(feeder.waiting.map(record => record.key))
  expect passed.sorted() == List.filled_by(count, key => key)
}
