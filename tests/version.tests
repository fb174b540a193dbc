// If a test here fails, receipts or their sums have changed, and a collector could accuse a correct
// stage whose workers run another version. Undo that change, or else raise `version` in
// core/envelope.stet and add the new version's fingerprint. Never edit an old one.
import batchcheck { Collector, Configuration, Grouping, Merge, Plan, Record, Sort, Total }
import codec
import crc
import ./helpers { records_of }

// Each version, and a checksum of its receipts for the stages below.
const fingerprints: List<(u32, u32)> = [(1, 0xc7f4_d923)]

fn version_of(receipt: [u8]) -> u32 { receipt.load_le32(16) }

// Keys and values of both signs and every width, in batches that take each way to the buckets.
fn varied_receipts(plan: Plan) -> List<List<u8>> {
  records = List.filled_by(1500, at => {
    mixed = Int.wrap(u64(at) *% 0x9e37_79b9_7f4a_7c15)
    Record { key: mixed >> (at / 3 % 64), value: mixed >> (at % 61) }
  })

  ends =
    records_of([(Int.min_value(), Int.max_value()), (0, 0), (Int.max_value(), Int.min_value())])
  ties = records_of([(4, 1), (4, 1)])
  var grouping = Grouping.new("é", plan), sort = Sort.new("", plan), merge = Merge.new("m", plan)
  var receipts = List<List<u8>>()
  for step, (position, batch) in [(0, ends), (1 << 56, ties), (9, records), (10, records[..70])] {
    totals = batch.map(record => Total { key: record.key, sum: i128(record.value) * record.key })
    grouping.enter(batch)
    grouping.leave(totals[1..])
    grouping.leave_sorted(position, totals)
    sort.enter(batch[1..])
    sort.leave(position, batch)
    merge.enter(1 - step % 3, position, batch)
    merge.leave(position, batch[1..])
    receipts.extend([
      grouping.receipt(0, 1),
      sort.receipt(step, 300),
      merge.receipt(step, 1_000_000),
    ])
  }

  receipts
}

// Between them, these seeds draw every modulus.
fn seeded_receipt(seed: Int) -> List<u8> {
  var grouping = Grouping.new("total", Plan.new(1.17e-19, u64(seed) *% 0x9e37_79b9_7f4a_7c15))
  grouping.enter(records_of([(seed, -1)]))
  grouping.receipt(0, 1)
}

test "receipts and their sums only change with the version" {
  receipts = List.filled_by(1000, seeded_receipt)
    + Configuration.all.flat_map(size => varied_receipts(Plan.new(size.miss_probability, 7)))
  expect fingerprints.last() == (version_of(receipts[0]), crc.crc32(0, receipts.flatten()))
}

// Version 1 wrote this for worker 0 of 2 in a merge named "merge", with a miss probability of 1e-3
// and a seed of 7. It saw (9, 1) and (2, 1) enter at position 0 of run 6, and (9, 1) leave at 0.
const old_receipt = """
  626174636863686b890100000000000001000000000000000000000200000000000000056d6572676500000000000000
  010000000000000007000000000000000000000000000000020000000000000000000000000000000200000000000000
  020000000000000000000100010000000100010000000000010000000100020000000000000001000000000000000000
  000001000100000002000100010001000000000000000000000000000000000001000000000000000200000000000000
  000001000000000001000000000000000000000001000100000000000000010000000000000000000000010000000000
  010000000100000000000000000000000100000000000000000000000000000001000000000000000900000000000000
  090000000000000000000000000000000000000000000000010000000000000006000000000000000100000000000000
  000000000000000002000000000000000900000000000000020000000000000000000000000000000100000000000000
  01e74dc6c04f191937
  """

// Once the version has been raised, this should expect `:other_version`.
test "an old receipt means what it did" {
  plan = Plan.new(1e-3, 7)
  written = codec.from_hex(old_receipt.replace("\n", "")) else panic("it isn't hex")
  var collector = Collector.new(:merge, "merge", plan, 2), merge = Merge.new("merge", plan)
  merge.leave(1, records_of([(2, 1)]))
  collector.collect(merge.receipt(1, 2))
  collector.collect(written)
  expect collector.report() == :bad_input("merge", 6, :out_of_order(1))
}

test "a receipt from a later version is refused for that, whatever it holds" {
  var later = Sort.new("other", Plan.new(1e-3, 2)).receipt(0, 3)
  later.truncate(each(20, later.size - 8))
  later.store_le64(8, u64(later.size + 8))
  later.store_le32(16, version_of(later) + 1)
  later.put_le64(crc.crc64(0, later))
  var collector = Collector.new(:merge, "merge", Plan.new(1e-9, 1), 2)
  expect collector.collect(later) fails :other_version
  expect collector.missing() == [0, 1]
}
