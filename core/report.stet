// What the checker found, and how to say it.

pub type Fault =
  | sums_differ
  | counts_differ(entered: i128, left: i128)
  | out_of_order(position: Int)
  | key_not_rising(position: Int)
  | position_reused(position: Int)
  | entered_twice(run: Int, position: Int)

pub type Report =
  | passed
  | failed(stage: Text, fault: Fault)
  // A merge's output is out of order, but so was one of its runs, so the merge isn't accused.
  | bad_input(stage: Text, run: Int, fault: Fault)
  // A collector has no receipt from this worker, which is the lowest that's missing. That accuses
  // nobody, but it isn't a pass.
  | incomplete(stage: Text, worker: Int)

Fault is Shown {
  fn text(self) -> Text {
    match self {
      :sums_differ => "what left doesn't match what entered"
      :counts_differ(entered, left) =>
        "{entered} {if entered == 1 { "record" } else { "records" }} entered, but {left} left"
      :out_of_order(position) => "the record at position {position} is out of order"
      :key_not_rising(position) => "the key at position {position} is repeated or out of order"
      :position_reused(position) => "position {position} was used twice"
      :entered_twice(run, position) => "in run {run}, position {position} entered twice"
    }
  }
}

Report is Shown {
  fn text(self) -> Text {
    match self {
      :passed => "passed"
      :failed(stage, fault) => "stage \"{stage}\" failed: {fault}"
      :bad_input(stage, run, fault) => "stage \"{stage}\" got bad input: in run {run}, {fault}"
      :incomplete(stage, worker) =>
        "stage \"{stage}\" is incomplete: no receipt from worker {worker}"
    }
  }
}

// The report of a whole job, given those of its stages in the order that records go through them.
pub fn Report.first_failure(reports: [Report]) -> Report {
  claim (result is :passed) == every report in reports { report is :passed }
  claim every at, report in reports {
    if report is not :passed and (every before in 0..at { reports[before] is :passed }) {
      result == report
    }
  }

  for report in reports {
    if report is not :passed { return report }
  }

  :passed
}
