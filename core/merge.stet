import ./ledger { Mismatch }
import ./order { Order }
import ./plan { Plan }
import ./records { Record }
import ./report { Report }
import ./sort { Sort }

// Watches a stage that merges sorted runs. It has to do all that a sort does, unless one of its
// runs wasn't sorted.
pub type Merge { as_sort: Sort, runs: Map<Int, Order> }
  claim every _, order in @runs { order.allows_ties }

pub fn Merge.new(stage: Str, plan: Plan) -> Merge {
  Merge { as_sort: Sort.new(stage, plan), runs: Map() }
}

// Watches a batch of records enter. `run` is any number that tells their run from the others, and
// the first of them is at `position` in it.
pub fn Merge.enter(edit self, run: Int, position: Size, records: [Record]) {
  is_in_order = @as_sort.enter_sorted(records)
  edit order = @runs.get_or_insert_by(run, () => Order.with_ties())
  order.add(position, records, is_in_order)
}

// Watches a batch of records leave. The first is at `position` in the output, as in `Sort.leave`.
pub fn Merge.leave(edit self, position: Size, records: [Record]) {
  @as_sort.leave(position, records)
}

// Adds what another watcher of the same stage has seen, such as another thread's.
pub fn Merge.absorb(edit self, other: Merge) fails Mismatch {
  @as_sort.absorb(other.as_sort)
  for run, order in other.runs { @runs.get_or_insert(run, Order.with_ties()).absorb(order) }
}

// Judges the stage, once it has finished and all its other watchers have been absorbed.
pub fn Merge.report(self) -> Report {
  report = @as_sort.report()

  // An unsorted run explains an unsorted output, but not a record that was lost or changed.
  if report is :failed(stage, :out_of_order(_)) {
    for run in @runs.keys().sorted() {
      if @runs[run].fault() is some(fault) { return :bad_input(stage, run, fault) }
    }
  }

  report
}
