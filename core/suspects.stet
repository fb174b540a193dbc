// Which workers a collector suspects.
import ./receipt { Kind, Receipt }
import ./report { Report }
import ./runs
import ./specs/seen { Seen }
import ./summary { Summary, makes_sense, seen_in }

// What one worker's receipt shows of its own work. Its two sides may differ through no fault of its
// own, if records move between workers.
pub data Findings { output: Output, has_run_reuse: Bool, is_balanced: Bool }

pub type Output = in_order | out_of_order | reused

pub const no_findings = Findings { output: :in_order, has_run_reuse: false, is_balanced: true }

// What's known of the whole stage once every receipt is in. `excuses_disorder` says that a worker's
// output is out of order, but that a run was unsorted too, or had a position enter twice.
pub data Verdict { report: Report, is_balanced: Bool, excuses_disorder: Bool }

// README.md's table of suspects, with a line for each row. There's no verdict while a receipt is
// missing, since that could yet clear a worker of the last two.
pub fn is_suspect(own: Findings, kind: Kind, verdict: Verdict?) -> Bool {
  own.output is :reused
    or own.has_run_reuse
    or (own.output is :out_of_order and kind is not :merge)
    or (own.output is :out_of_order and verdict is some(stage) and not stage.excuses_disorder)
    or (not own.is_balanced and verdict is some(stage) and not stage.is_balanced)
}

// Whether they're right about what a worker saw.
pub spec fn Findings.are_true_of(self, seen: Seen) -> Bool {
  (@output is :in_order) == seen.is_ordered()
    and @has_run_reuse == seen.has_run_reuse()
    and @is_balanced == seen.balances()
}

// Takes a receipt, and the summary that was made from it.
pub fn Findings.of(receipt: Receipt, own: Summary) -> Findings {
  claim if makes_sense(receipt) and own.is_sound() and own.seen() == seen_in(receipt) {
    result.are_true_of(own.seen())
  }

  // The summary decides, but has to sort its spans for that. Asking the receipt first is only a
  // shortcut, which clears nearly every worker and never changes the answer.
  may_be_misplaced = not receipt.output.is_plainly_in_order(own.output.allows_ties)
  may_reuse_a_run = not runs.are_plainly_in_order(receipt.shares)
  Findings {
    output: if may_be_misplaced { output_of(own) } else { :in_order },
    has_run_reuse: may_reuse_a_run and own.runs.first_reuse() is not none,
    is_balanced: own.is_balanced(),
  }
}

fn output_of(own: Summary) -> Output {
  match own.output.fault() {
    none => :in_order
    some(:position_reused(_)) => :reused
    some(_) => :out_of_order
  }
}
