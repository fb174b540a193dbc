// What the four streams have read after some steps.
part of feeder

// How many records of a stream have been read.
spec fn progress(step: Int, stream: Int) -> Int {
  (step + streams - 1 - stream) / streams * block_size
}

spec fn are_streams(records: [Record], size: Int, step: Int) -> Bool {
  size % block_size == 0 and 0 <= step * block_size <= streams * size < records.size
}

spec fn times_read(records: [Record], size: Int, step: Int, record: Record) -> Int {
  opaque

  require are_streams(records, size, step)

  claim if step == 0 { result == 0 }

  records[..progress(step, 0)].count_of(record)
    + records[size..size + progress(step, 1)].count_of(record)
    + records[2 * size..2 * size + progress(step, 2)].count_of(record)
    + records[3 * size..3 * size + progress(step, 3)].count_of(record)
}

spec fn streams_rise(records: [Record], size: Int, step: Int) -> Bool {
  opaque

  require are_streams(records, size, step)

  claim if step == 0 { result }

  rises(records, 0, progress(step, 0))
    and rises(records, size, size + progress(step, 1))
    and rises(records, 2 * size, 2 * size + progress(step, 2))
    and rises(records, 3 * size, 3 * size + progress(step, 3))
}

// Whether the keys rise from one index up to and including another.
spec fn rises(records: [Record], first: Int, last: Int) -> Bool {
  opaque

  require 0 <= first <= last < records.size

  claim if first == last { result }

  every at in first + 1..last + 1 { records[at - 1].key <= records[at].key }
}

proof fn reads_one_block(records: [Record], size: Int, step: Int, at: Int) {
  require step >= 0, are_streams(records, size, step + 1)
  require at == step % streams * size + step / streams * block_size

  claim 0 <= at and at + block_size < records.size
  claim every record: Record {
    times_read(records, size, step + 1, record)
      == times_read(records, size, step, record) + records[at..at + block_size].count_of(record)
  }

  claim streams_rise(records, size, step + 1)
    == (streams_rise(records, size, step) and is_rising(records[at..at + block_size + 1]))

  cases step % streams
}

proof fn reads_all(records: [Record], size: Int, step: Int) {
  require are_streams(records, size, step), step * block_size == streams * size

  claim every record: Record {
    records.count_of(record)
      == times_read(records, size, step, record) + records[streams * size..].count_of(record)
  }

  claim is_rising(records)
    == (streams_rise(records, size, step) and is_rising(records[streams * size..]))
}
