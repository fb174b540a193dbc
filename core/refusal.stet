// Why a collector refuses a receipt. It gives the first of these that applies.
pub type Refusal =
  | damaged
  | other_version
  | other_kind
  | other_stage
  | other_plan
  | other_worker_count
  // This worker has already handed in a different receipt, which stands.
  | conflicting(worker: Int)

Refusal is Shown {
  fn text(self) -> Text {
    match self {
      :damaged => "the receipt is damaged, or isn't a receipt"
      :other_version => "the receipt is from another version of batchcheck"
      :other_kind => "the receipt is for another kind of stage"
      :other_stage => "the receipt is for a stage with another name"
      :other_plan => "the receipt is for another plan"
      :other_worker_count => "the receipt is for another number of workers"
      :conflicting(worker) => "worker {worker} has already handed in a different receipt"
    }
  }
}
