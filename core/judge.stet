// Which of a stage's faults is reported, by any watcher or collector.
import ./order { Order }
import ./report { Report }
import ./runs { Runs }
import ./specs/sequence { is_in_order }
import ./specs/shares { has_reuse, is_first_reuse }

// `is_balanced` says that the two sides' counts and sums all agree. A grouping's counts are 0, and
// only a merge has any runs.
pub fn judge(
  stage: Str,
  entered: i128,
  left: i128,
  is_balanced: Bool,
  output: Order,
  runs: Runs,
) -> Report {
  claim if output.is_trusted {
    (result is :passed)
      == (is_balanced
        and is_in_order(output.seen, output.allows_ties)
        and not has_reuse(runs.shares))
  }

  claim (result is :failed(_, :counts_differ(_, _) | :sums_differ)) == not is_balanced
  claim result is :passed
    or (result is :failed(named, _) | :bad_input(named, _, _) and named == stage)

  // Reuse comes before disorder, and the output's before a run's.
  claim if is_balanced and output.fault() returns fault {
    (result is :failed(_, :position_reused(_))) == (fault is some(:position_reused(_)))
  }

  claim if is_balanced and has_reuse(runs.shares) {
    result is :failed(_, :position_reused(_) | :entered_twice(_, _))
  }

  claim if result is :failed(_, :entered_twice(run, at)) { is_first_reuse(runs.shares, run, at) }

  // Disorder is put down to a run exactly if one was unsorted.
  claim if runs.are_trusted() and result is :failed(_, :out_of_order(_)) {
    every run: Int { is_in_order(runs.places_in(run), true) }
  }

  claim if runs.are_trusted() and result is :bad_input(_, run, _) {
    not is_in_order(runs.places_in(run), true)
  }

  // 1. A wrong count, or else wrong sums.
  if not is_balanced {
    if entered != left { return :failed(stage, :counts_differ(entered, left)) }
    return :failed(stage, :sums_differ)
  }

  // 2. A position of the output that was used twice.
  output_fault = output.fault()
  if output_fault is some(:position_reused(at)) { return :failed(stage, :position_reused(at)) }

  // 3. A position of a run that entered twice, even if the output is in order.
  if runs.first_reuse() is some((run, at)) { return :failed(stage, :entered_twice(run, at)) }

  // 4. Disorder in the output, which is put down to an unsorted run if there was one.
  disorder = output_fault else return :passed
  if runs.first_fault() is some((run, fault)) { return :bad_input(stage, run, fault) }
  :failed(stage, disorder)
}
