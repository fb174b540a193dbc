// Why a receipt says all that matters about the summary that wrote it.
part of summary

pub spec fn Summary.seen(self) -> Seen {
  Seen {
    kind: @kind,
    stage: @ledger.stage.bytes,
    plan: @ledger.plan,
    entered: @entered,
    left: @left,
    sums_in: range_list(0, cells_of(@ledger.plan)).map(cell => @ledger.entered.exact(cell)),
    sums_out: range_list(0, cells_of(@ledger.plan)).map(cell => @ledger.left.exact(cell)),
    places: @output.seen,
    shares: @runs.shares,
  }
}

pub spec fn seen_in(receipt: Receipt) -> Seen {
  plan = Plan.of(receipt.configuration, receipt.seed)
  Seen {
    kind: receipt.kind,
    stage: receipt.stage.bytes,
    plan,
    entered: receipt.entered.count,
    left: receipt.left.count,
    sums_in: range_list(0, cells_of(plan)).map(cell => sum_in(receipt.entered.buckets, cell)),
    sums_out: range_list(0, cells_of(plan)).map(cell => sum_in(receipt.left.buckets, cell)),
    places: receipt.output.items(),
    shares: receipt.shares,
  }
}

pub spec fn Summary.is_sound(self) -> Bool {
  @ledger.has_all_checks()
    and @output.is_trusted
    and @output.allows_ties == (@kind is not :grouping)
    and @runs.are_trusted()
}

// Whether it has only what its kind of watcher keeps.
pub spec fn Summary.fits_its_kind(self) -> Bool {
  (@kind is :merge or @runs.is_empty()) and (@kind is not :grouping or @has_counts_within(0))
}

pub spec fn makes_sense(receipt: Receipt) -> Bool {
  opaque

  empty = empty_tally(Plan.of(receipt.configuration, receipt.seed))
  limit = if receipt.kind is :grouping { 0 } else { max_count(receipt.workers) }
  receipt.worker < receipt.workers
    and (receipt.kind is :merge or receipt.shares.size == 0)
    and 0 <= receipt.entered.count <= limit
    and 0 <= receipt.left.count <= limit
    and empty.can_hold(receipt.entered.buckets)
    and empty.can_hold(receipt.left.buckets)
    and receipt.output.makes_sense()
    and runs.make_sense(receipt.shares)
}

// Whether some bytes are a worker's receipt for all that it has seen.
pub spec fn is_receipt_of(written: [u8], seen: Seen, worker: Int, workers: Int) -> Bool {
  opaque

  any receipt: Receipt {
    spells(written, receipt)
      and makes_sense(receipt)
      and receipt.worker == worker
      and receipt.workers == workers
      and seen_in(receipt).stands_for(seen)
  }
}

proof fn buckets_agree(ledger: Ledger, side: Tally, buckets: [[u64; 4]]) {
  require ledger.has_all_checks(), side.is_like(ledger.entered), side.has_buckets(buckets)

  cells = range_list(0, cells_of(ledger.plan))
  claim empty_tally(ledger.plan).can_hold(buckets)
  claim agree(
    ledger.plan,
    cells.map(cell => sum_in(buckets, cell)),
    cells.map(cell => side.exact(cell)),
  )

  prove every cell in 0..cells.size {
    remainder(sum_in(buckets, cell), modulus_of(ledger.plan, cell))
      == remainder(side.exact(cell), modulus_of(ledger.plan, cell))
  } by {
    tally.buckets_are_remainders(side, buckets, cell)
  }
}
