// What every kind of stage keeps: a tally of what entered, and one of what left.
import random
import ./hashing { Hasher }
import ./plan { Plan }
import ./report { Fault, Report }
import ./tally { Tally }

pub data Ledger { stage: Text, plan: Plan, hasher: Hasher, entered: Tally, left: Tally }

// Why two watchers can't be combined. Doing so anyway would accuse a correct stage.
pub type Mismatch = other_stage | other_plan

Mismatch is Shown {
  fn text(self) -> Text {
    match self {
      :other_stage => "the watchers belong to different stages"
      :other_plan => "the watchers have different plans"
    }
  }
}

pub fn Ledger.new(stage: Str, plan: Plan) -> Ledger {
  var rng = random.new(plan.seed)
  hasher = Hasher.new(edit rng)
  empty = Tally.new(plan.configuration, edit rng)
  Ledger { stage, plan, hasher, entered: empty, left: empty }
}

pub fn Ledger.absorb(edit self, other: Ledger) fails Mismatch {
  if @stage != other.stage { fail :other_stage }
  if @plan != other.plan { fail :other_plan }
  @entered.absorb(other.entered)
  @left.absorb(other.left)
}

pub fn Ledger.fault(self) -> Fault? {
  if @entered.agrees_with(@left) { none } else { :sums_differ }
}

pub fn Ledger.report_of(self, fault: Fault?) -> Report {
  if fault is some(found) { :failed(@stage, found) } else { :passed }
}
