// What every kind of stage keeps: a tally of what entered, and one of what left.
import random
import ./hashing { Hasher }
import ./plan { Plan }
import ./specs/cell { Cell }
import ./tally { Tally, remainder }

pub type Ledger {
  pub readonly stage: Text,
  pub readonly plan: Plan,
  pub readonly hasher: Hasher,
  pub entered: Tally,
  pub left: Tally,
}
  // So watchers that have the same plan send a record to the same buckets.
  claim @hasher == draw(@plan).0

// Whether both sides have every check of the plan.
pub spec fn Ledger.has_all_checks(self) -> Bool {
  @entered.layers.size == @plan.configuration.layers
    and @left.is_like(@entered)
    and @entered.is_like(empty_tally(@plan))
}

// What every ledger of a plan starts from, in any process.
pub spec fn empty_tally(plan: Plan) -> Tally { draw(plan).1 }

pub spec fn modulus_of(plan: Plan, cell: Int) -> Int {
  empty = empty_tally(plan)
  if 0 <= cell < empty.cells() { empty.modulus(cell) } else { 0 }
}

pub spec fn Ledger.cells(self) -> Int { @entered.cells() }

// Whether a cell can't tell two sums apart.
pub spec fn Ledger.confuses(self, cell: Cell, a: Int, b: Int) -> Bool {
  cell < @cells() and remainder(a, @entered.modulus(cell)) == remainder(b, @entered.modulus(cell))
}

// Whether it's for the same stage, with the same checks.
pub spec fn Ledger.is_like(self, other: Ledger) -> Bool {
  @stage == other.stage
    and @plan == other.plan
    and @hasher == other.hasher
    and @entered.is_like(other.entered)
    and @left.is_like(other.left)
}

// Why two watchers can't be combined. Doing so anyway would accuse a correct stage.
pub type Mismatch = other_stage | other_plan

Mismatch is Shown {
  fn text(self) -> Text {
    match self {
      :other_stage => "the watchers belong to different stages"
      :other_plan => "the watchers have different plans"
    }
  }
}

pub fn Ledger.new(stage: Str, plan: Plan) -> Ledger {
  claim result.stage == stage and result.plan == plan and result.has_all_checks()
  claim every cell in 0..result.cells() {
    result.entered.exact(cell) == 0 and result.left.exact(cell) == 0
  }

  (hasher, empty) = draw(plan)
  Ledger { stage, plan, hasher, entered: empty, left: empty }
}

// Draws a plan's hash and moduli.
fn draw(plan: Plan) -> (Hasher, Tally) {
  claim before random.new(seed) { seed == plan.seed }

  var rng = random.new(plan.seed)
  hasher = Hasher.new(plan.configuration, edit rng)
  (hasher, Tally.new(plan.configuration, edit rng))
}

pub fn Ledger.absorb(edit self, other: Ledger) fails Mismatch {
  claim succeeds == (old @stage == other.stage and old @plan == other.plan)
  claim if fails { identical(self, old self) }
  claim @is_like(old self)
  claim if succeeds { @is_like(other) }
  claim if succeeds {
    every cell in 0..@entered.cells() {
      @entered.exact(cell) == (old @entered).exact(cell) + other.entered.exact(cell)
    }
  }

  claim if succeeds {
    every cell in 0..@left.cells() {
      @left.exact(cell) == (old @left).exact(cell) + other.left.exact(cell)
    }
  }

  if @stage != other.stage { fail :other_stage }
  if @plan != other.plan { fail :other_plan }
  @entered.absorb(other.entered)
  @left.absorb(other.left)
}

pub fn Ledger.sums_agree(self) -> Bool {
  claim if @has_all_checks() {
    result == every cell in 0..@cells() { @confuses(cell, @entered.exact(cell), @left.exact(cell)) }
  }

  @entered.agrees_with(@left)
}
