// The order of each of the runs that enter a merge.
import ./order { Order, Outline }
import ./records { Record, is_rising, keys_of }
import ./report { Fault }
import ./spans { Span }
import ./specs/positions { count_alike }
import ./specs/sequence { is_in_order, placed }
import ./specs/shares { has_reuse, is_first_reuse, reuse_alike, times_entered }

pub type Runs {
  orders: Map<Int, Order>,
  // For proofs: a share for each batch that it has been shown, and those of each receipt.
  pub readonly shares: ProofOnly<List<Share>>,
}
  claim every run: Int {
    every at: Int {
      has_counted(@orders, run, at, times_entered(@shares, run, at))
    }
  }

spec fn has_counted(orders: Map<Int, Order>, run: Int, position: Int, times: Int) -> Bool {
  order = orders.get(run) else return times == 0
  not order.knows(position) or count_alike(order.times_used(position), times)
}

// Some of one run's positions, such as a batch's. A receipt has one for all that its worker saw of
// each run.
pub data Share { run: Int, outline: Outline }

// Whether no unsorted batch was said to be in order.
pub spec fn Runs.are_trusted(self) -> Bool {
  every _, order in @orders { order.is_trusted and order.allows_ties }
}

// The position and the key of each record that it saw in one run.
pub spec fn Runs.places_in(self, run: Int) -> [Span] {
  if @orders.get(run) is some(order) { order.seen } else { [] }
}

pub spec fn Runs.is_empty(self) -> Bool { @orders.size == 0 }

// Whether they could be a receipt's.
pub spec fn make_sense(listed: [Share]) -> Bool {
  every at, share in listed {
    share.outline.makes_sense() and every before in 0..at { listed[before].run != share.run }
  }
}

pub fn Runs.new() -> Runs {
  claim result.is_empty() and result.shares.size == 0
  claim result.are_trusted() and every run: Int { result.places_in(run).size == 0 }

  Runs { orders: Map(), shares: proof_only([]) }
}

// Sees a batch of one run, as `Order.add` does.
pub inline fn Runs.add(
  edit self,
  run: Int,
  position: Size,
  records: [Record],
  is_known_in_order: Bool,
) {
  claim if (old self).are_trusted() and (not is_known_in_order or is_rising(records)) {
    @are_trusted()
  }

  claim @places_in(run) == (old self).places_in(run) + placed(position, keys_of(records))
  claim every other: Int {
    other == run or @places_in(other) == (old self).places_in(other)
  }

  claim every each: Int {
    every at: Int {
      is_in_batch = each == run and position <= at < position + records.size
      times_entered(@shares, each, at) == times_entered(old @shares, each, at) + Int(is_in_batch)
    }
  }

  edit order = @orders.get_or_insert_by(run, () => Order.with_ties())
  order.add(position, records, is_known_in_order)
  proof shares.add_up(@shares, [shares.of_batch(run, position, records.size)])
  @shares = proof_only(@shares + [shares.of_batch(run, position, records.size)])
}

pub fn Runs.absorb(edit self, other: Runs) {
  spec are_both_trusted = (old self).are_trusted() and other.are_trusted()
  claim if are_both_trusted { @are_trusted() }
  claim every run: Int {
    @places_in(run) == (old self).places_in(run) + other.places_in(run)
  }

  claim @shares == old @shares + other.shares

  for run, order in other.orders {
    invariant every each: Int {
      every at: Int {
        theirs = if _rest.has(each) { 0 } else { times_entered(other.shares, each, at) }
        has_counted(@orders, each, at, times_entered(@shares, each, at) + theirs)
      }
    }

    invariant if are_both_trusted { @are_trusted() }
    invariant every each: Int {
      @places_in(each)
        == (old self).places_in(each) + if _rest.has(each) { [] } else { other.places_in(each) }
    }

    @orders.get_or_insert(run, Order.with_ties()).absorb(order)
  }

  proof shares.add_up(@shares, other.shares)
  @shares = proof_only(@shares + other.shares)
}

// Returns its share of each run. They're the same however the runs arrived: lowest first, and none
// for a run of empty batches.
pub fn Runs.list(self) -> List<Share> {
  claim if @are_trusted() { make_sense(result) }
  claim if @is_empty() { result.size == 0 }
  claim reuse_alike(result, @shares)

  var listed = List<Share>()
  numbers = @orders.keys().sorted()
  for at, number in numbers {
    invariant listed.size <= at and every share in listed { numbers[..at].has(share.run) }
    invariant (has_reuse(listed) and has_reuse(@shares)) or every run: Int {
      every position: Int {
        count_alike(
          times_entered(listed, run, position),
          if numbers[..at].has(run) { times_entered(@shares, run, position) } else { 0 },
        )
      }
    }

    outline = @orders[number].outline()
    spec (before, added) = (listed, outline)
    if not outline.spans.is_empty() or outline.reused_at is not none {
      listed.push(Share { run: number, outline })
    }

    prove not numbers[..at].has(number)
    prove every run: Int {
      every position: Int {
        times_entered(listed, run, position)
          == times_entered(before, run, position)
            + if run == number { added.times_used(position) } else { 0 }
      }
    }

    prove if added.reused_at is some(reused) {
      times_entered(listed, number, reused) > 1 and times_entered(@shares, number, reused) > 1
    }

    prove if has_reuse(before) { has_reuse(listed) }
  }

  listed
}

// Returns none if a run is listed twice, or has no order.
pub fn Runs.from_list(listed: [Share]) -> Runs? {
  claim (result is not none) == make_sense(listed)
  claim if result is some(made) { made.are_trusted() and made.shares == listed }

  var orders = Map<Int, Order>()
  for at, share in listed {
    invariant every number: Int {
      orders.has(number) == any before in 0..at { listed[before].run == number }
    }

    if orders.has(share.run) { return none }
    orders[share.run] = try Order.from_outline(share.outline, true)
  }

  Runs { orders, shares: proof_only(listed) }
}

// Whether a receipt's shares are sure to have no fault, as `Outline.is_plainly_in_order` tells.
pub fn are_plainly_in_order(listed: [Share]) -> Bool {
  claim if result and make_sense(listed) { not has_reuse(listed) }

  for share in listed {
    if not share.outline.is_plainly_in_order(true) { return false }
  }

  true
}

// Whether every run is sorted, and has no position that entered twice.
pub fn Runs.are_in_order(self) -> Bool { @orders.all((_, order) => order.fault() is none) }

// The lowest run in which a position entered twice, and its lowest such position.
pub fn Runs.first_reuse(self) -> (Int, Int)? {
  claim (result is none) == not has_reuse(@shares)
  claim if result is some((run, position)) { is_first_reuse(@shares, run, position) }

  var lowest: (Int, Int)? = none
  for run, order in @orders {
    invariant if lowest is some((found, at)) { times_entered(@shares, found, at) > 1 }
    invariant every each: Int {
      every at: Int {
        if not _rest.has(each) and times_entered(@shares, each, at) > 1 {
          lowest is some(found) and found <= (each, at)
        }
      }
    }

    if lowest is some((found, _)) and found < run { continue }
    if order.first_reuse() is some(position) { lowest = (run, position) }
  }

  lowest
}

// The lowest run that isn't in order, and what's wrong with it.
pub fn Runs.first_fault(self) -> (Int, Fault)? {
  claim if @are_trusted() {
    if result is some((run, _)) {
      not is_in_order(@places_in(run), true)
    } else {
      every run: Int { is_in_order(@places_in(run), true) }
    }
  }

  for run in @orders.keys().sorted() {
    if @orders[run].fault() is some(fault) { return (run, fault) }
  }

  none
}
