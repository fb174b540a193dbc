// Turns batches of any size into blocks of one size, and hides the wait for their memory.
//
// A small batch takes longer to fetch than to check. So it's only copied, and is checked during the
// wait for the next one. A large batch is read from four places at once, which memory serves faster
// than one.
part proofs/feeder

import ./records { Record, is_rising }

pub const block_size = 64
pub type BlockIndex = Int where 0 <= it < block_size

const half_block = block_size / 2
const streams = 4
const records_per_cache_line = 4

pub type Feeder {
  pub readonly waiting: List<Record>,
  // For proofs: all that `on_block` has been given, and whether the keys rose in each piece of the
  // latest batch. Each caller proves that these match what its closures saw.
  pub readonly passed: ProofOnly<List<Record>>,
  pub readonly did_pieces_rise: ProofOnly<Bool>,
}

pub fn Feeder.new() -> Feeder {
  Feeder { waiting: [], passed: proof_only([]), did_pieces_rise: proof_only(true) }
}

// Every record that it has been fed, in some order.
pub spec fn Feeder.fed(self) -> [Record] { @passed + @waiting }

// Passes records to `on_block` a block at a time, in no particular order, and leaves a few hundred
// at most waiting. `on_piece` sees all of this batch while it's in the cache, in pieces that each
// start with the last record of the one before.
pub inline fn Feeder.feed(
  edit self,
  records: [Record],
  on_block: fn([Record]),
  on_piece: fn([Record]),
) {
  // No record is lost or passed on twice.
  claim is_permutation(@fed(), (old self).fed() + records)

  // A key that falls can't hide between two pieces.
  claim @did_pieces_rise == is_rising(records)

  @did_pieces_rise = proof_only(true)
  if records.is_empty() { return }

  // The streams are whole blocks, and what's after them has to wait.
  stream_size = (records.size - 1) / (streams * block_size) * block_size
  rest = streams * stream_size
  if rest == 0 {
    prefetch(records, 0, records.size + records_per_cache_line - 1)
  } else {
    // This gets the lookups of all their pages started.
    for stream in 0..streams { records.prefetch(stream * stream_size) }
  }

  // No more blocks can be waiting than there are streams.
  for stream in 0..streams {
    invariant @did_pieces_rise
    invariant every record: Record { @fed().count_of(record) == (old self).fed().count_of(record) }

    if rest > 0 { prefetch(records, stream * stream_size, block_size) }
    if @waiting.size >= block_size {
      on_block(@waiting[@waiting.size - block_size..])
      @passed = proof_only(@passed + @waiting[@waiting.size - block_size..])
      @waiting.truncate(@waiting.size - block_size)
    }
  }

  for step in 0..rest / block_size {
    invariant every record: Record {
      @fed().count_of(record)
        == (old self).fed().count_of(record) + times_read(records, stream_size, step, record)
    }

    invariant @did_pieces_rise == streams_rise(records, stream_size, step)

    (stream, offset) = (step % streams, step / streams * block_size)
    at = stream * stream_size + offset
    is_last = offset + block_size == stream_size
    next = if is_last { rest + stream * block_size } else { at + block_size }

    // A whole block's prefetches at once would stall the core.
    if next < records.size { prefetch(records, next, half_block) }
    on_block(records[at..at + block_size])
    @passed = proof_only(@passed + records[at..at + block_size])
    if next + half_block < records.size { prefetch(records, next + half_block, half_block) }
    on_piece(records[at..at + block_size + 1])
    @did_pieces_rise = proof_only(@did_pieces_rise and is_rising(records[at..at + block_size + 1]))
    proof reads_one_block(records, stream_size, step, at)
  }

  @waiting.extend(records[rest..])
  on_piece(records[rest..])
  @did_pieces_rise = proof_only(@did_pieces_rise and is_rising(records[rest..]))
  proof reads_all(records, stream_size, rest / block_size)
}

// Fills a block up with records whose key and value are 0.
pub fn padded(records: [Record]) -> [Record; block_size] {
  require records.size <= block_size

  claim result[..records.size] == records
  claim every at in records.size..block_size { result[at] == Record { key: 0, value: 0 } }

  var block = [Record { key: 0, value: 0 }; block_size]
  block[..records.size].copy_from(records)
  block
}

inline fn prefetch(records: [Record], start: Size, count: Size) {
  for at in 0..count by records_per_cache_line { records.prefetch(start + at) }
}
