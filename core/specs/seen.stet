// What a watcher, a receipt or a collector has seen, in words that fit them all. Nothing here runs.
import ../ledger { modulus_of }
import ../plan { Plan }
import ../receipt { Kind }
import ../report { Report }
import ../runs { Share }
import ../spans { Span }
import ../tally { remainder }
import ./sequence { is_in_order, stand_for }
import ./shares { has_reuse, reuse_alike }

// Each side has an exact sum for each cell.
pub spec data Seen {
  kind: Kind,
  stage: List<u8>,
  plan: Plan,
  entered: Int,
  left: Int,
  sums_in: List<Int>,
  sums_out: List<Int>,
  places: List<Span>,
  shares: List<Share>,
}

pub spec fn cells_of(plan: Plan) -> Int { 16 * plan.configuration.layers }

pub spec fn nothing(kind: Kind, stage: [u8], plan: Plan) -> Seen {
  zeros = range_list(0, cells_of(plan)).map(_ => 0)
  Seen {
    kind,
    stage,
    plan,
    entered: 0,
    left: 0,
    sums_in: zeros,
    sums_out: zeros,
    places: [],
    shares: [],
  }
}

// Whether none of a plan's checks can tell two lists of sums apart.
pub spec fn agree(plan: Plan, a: [Int], b: [Int]) -> Bool {
  a.size == cells_of(plan) and b.size == a.size and every cell in 0..a.size {
    remainder(a[cell], modulus_of(plan, cell)) == remainder(b[cell], modulus_of(plan, cell))
  }
}

pub spec fn Seen.balances(self) -> Bool { @entered == @left and agree(@plan, @sums_in, @sums_out) }

pub spec fn Seen.is_ordered(self) -> Bool { is_in_order(@places, @kind is not :grouping) }

pub spec fn Seen.has_run_reuse(self) -> Bool { has_reuse(@shares) }

pub spec fn Seen.passes(self) -> Bool { @balances() and @is_ordered() and not @has_run_reuse() }

// Whether a report is right about passing, and about the counts and sums.
pub spec fn Seen.deserves(self, report: Report) -> Bool {
  (report is :passed) == @passes()
    and (report is :failed(_, :counts_differ(_, _) | :sums_differ)) != @balances()
    and (report is :passed
      or (report is :failed(stage, _) | :bad_input(stage, _, _) and stage == @stage))
}

// Whether a million such counts would fit in an i128.
pub spec fn Seen.is_countable(self) -> Bool { @entered < 1 << 107 and @left < 1 << 107 }

pub spec fn Seen.has_stage_of(self, other: Seen) -> Bool {
  @kind == other.kind and @stage == other.stage and @plan == other.plan
}

pub spec fn Seen.plus(self, other: Seen) -> Seen {
  Seen {
    ..self,
    entered: @entered + other.entered,
    left: @left + other.left,
    sums_in: added(@sums_in, other.sums_in),
    sums_out: added(@sums_out, other.sums_out),
    places: @places + other.places,
    shares: @shares + other.shares,
  }
}

spec fn added(a: [Int], b: [Int]) -> [Int] {
  range_list(0, a.size).map(cell => a[cell] + (b.get(cell) else 0))
}

// Whether it says all that matters about another, though it may have only remainders and outlines.
pub spec fn Seen.stands_for(self, other: Seen) -> Bool {
  opaque

  claim if result {
    @has_stage_of(other) and @entered == other.entered and @left == other.left
  }

  @has_stage_of(other)
    and @entered == other.entered
    and @left == other.left
    and agree(@plan, @sums_in, other.sums_in)
    and agree(@plan, @sums_out, other.sums_out)
    and stand_for(true, @places, other.places, @kind is not :grouping)
    and reuse_alike(@shares, other.shares)
}

pub proof fn nothing_stands_for_itself(kind: Kind, stage: [u8], plan: Plan) {
  claim nothing(kind, stage, plan).stands_for(nothing(kind, stage, plan))
}

pub proof fn stand_ins_pass_alike(stand_in: Seen, seen: Seen) {
  require stand_in.stands_for(seen)

  claim stand_in.passes() == seen.passes()
  claim stand_in.balances() == seen.balances() and stand_in.is_ordered() == seen.is_ordered()
  claim stand_in.has_run_reuse() == seen.has_run_reuse()
}

pub proof fn stand_ins_add_up(a: Seen, a_seen: Seen, b: Seen, b_seen: Seen) {
  require a.stands_for(a_seen), b.stands_for(b_seen), a.has_stage_of(b)

  claim a.plus(b).stands_for(a_seen.plus(b_seen))

  agreement_adds_up(a.plan, a.sums_in, a_seen.sums_in, b.sums_in, b_seen.sums_in)
  agreement_adds_up(a.plan, a.sums_out, a_seen.sums_out, b.sums_out, b_seen.sums_out)
  shares.combine(a.shares, a_seen.shares, b.shares, b_seen.shares)
  sequence.combine(
    true,
    a.places,
    a_seen.places,
    true,
    b.places,
    b_seen.places,
    a.kind is not :grouping,
  )
}

// A fault in a whole stage's sums is in some part's, and any other in a part is in the whole.
pub proof fn parts_decide(a: Seen, b: Seen) {
  require a.has_stage_of(b)

  claim if a.balances() and b.balances() { a.plus(b).balances() }
  claim if a.plus(b).is_ordered() { a.is_ordered() and b.is_ordered() }
  claim if a.has_run_reuse() or b.has_run_reuse() { a.plus(b).has_run_reuse() }

  shares.add_up(a.shares, b.shares)
  if a.balances() and b.balances() {
    agreement_adds_up(a.plan, a.sums_in, a.sums_out, b.sums_in, b.sums_out)
  }
}

proof fn agreement_adds_up(plan: Plan, a: [Int], like_a: [Int], b: [Int], like_b: [Int]) {
  require agree(plan, a, like_a), agree(plan, b, like_b)

  claim agree(plan, added(a, b), added(like_a, like_b))

  prove every cell in 0..a.size {
    remainder(a[cell] + b[cell], modulus_of(plan, cell))
      == remainder(like_a[cell] + like_b[cell], modulus_of(plan, cell))
  } by {
    if modulus_of(plan, cell) > 0 {
      tally.remainders_add(a[cell], b[cell], modulus_of(plan, cell))
      tally.remainders_add(like_a[cell], like_b[cell], modulus_of(plan, cell))
    }
  }
}
