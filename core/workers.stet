// How the workers of a stage are numbered.

const max_workers = 1_000_000

pub type WorkerCount = Int where 1 <= it <= max_workers
pub type Worker = Int where 0 <= it < max_workers

pub type WorkerError = bad_count | no_such_worker

WorkerError is Shown {
  fn text(self) -> Text {
    match self {
      :bad_count => "a stage has from 1 to {max_workers.with_commas()} workers"
      :no_such_worker => "a worker's number is from 0 to one less than the number of workers"
    }
  }
}
