test "one key that falls is found, wherever it is in a batch" {
  size = each(0..=26)
  records = List.filled_by(size, at => Record { key: at / 2, value: -at })
  expect is_sorted(records)
  for at in 1..size {
    var spoiled = copy records
    spoiled[at].key = if at % 2 == 0 { Int.min_value() } else { records[at - 1].key - 1 }
    expect not is_sorted(spoiled)
  }
}
