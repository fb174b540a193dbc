// Why the right totals add the same to each cell as their records.
part of grouping

proof fn right_totals_agree(grouping: Grouping) {
  require are_right(grouping.records_in, grouping.totals_out)

  claim grouping.checks_agree()

  hasher = grouping.ledger.hasher
  prove every cell in 0..grouping.ledger.cells() {
    hasher.added(grouping.records_in, cell) == totaled(grouping.totals_out, hasher, cell)
  } by {
    right_totals_weigh_the_same(grouping.records_in, grouping.totals_out, hasher, cell)
  }
}

// This takes out one key at a time.
proof fn right_totals_weigh_the_same(
  records: [Record],
  totals: [Total],
  hasher: Hasher,
  cell: Cell,
) {
  require are_right(records, totals)
  decreases records.size + totals.size

  claim hasher.added(records, cell) == totaled(totals, hasher, cell)

  if records.size + totals.size > 0 {
    key = if records.size > 0 { records[0].key } else { totals[0].key }
    other_records = records.filter(record => record.key != key)
    other_totals = totals.filter(total => total.key != key)
    takes_out_values(records, key, hasher, cell)
    takes_out_totals(totals, key, hasher, cell)
    right_totals_weigh_the_same(other_records, other_totals, hasher, cell)
  }
}

proof fn takes_out_values(records: [Record], key: Int, hasher: Hasher, cell: Cell) {
  others = records.filter(record => record.key != key)
  claim hasher.added(records, cell)
    == hasher.added(others, cell)
      + contribution(cell, hasher.key_hash(key), sum_of_values(records, key))
  claim every other: Int {
    sum_of_values(others, other) == if other == key { 0 } else { sum_of_values(records, other) }
  }

  if records.size > 0 {
    takes_out_values(records[..records.size - 1], key, hasher, cell)
  }
}

proof fn takes_out_totals(totals: [Total], key: Int, hasher: Hasher, cell: Cell) {
  others = totals.filter(total => total.key != key)
  claim totaled(totals, hasher, cell)
    == totaled(others, hasher, cell)
      + contribution(cell, hasher.key_hash(key), sum_of_totals(totals, key))
  claim every other: Int {
    sum_of_totals(others, other) == if other == key { 0 } else { sum_of_totals(totals, other) }
  }

  if totals.size > 0 {
    takes_out_totals(totals[..totals.size - 1], key, hasher, cell)
  }
}
