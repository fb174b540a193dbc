import ./configuration { Configuration, smallest_meeting }

// What all the watchers of a stage have to agree on. One plan can serve a whole job.
pub type Plan { pub readonly configuration: Configuration, pub readonly seed: u64 }

Plan is Equal

pub type PlanError = not_a_probability | too_strict

PlanError is Shown {
  fn text(self) -> Text {
    match self {
      :not_a_probability => "the miss probability isn't a number from 0 to 1"
      :too_strict => "the lowest miss probability is {Configuration.bytes256.miss_probability}"
    }
  }
}

// Chooses the smallest configuration that lets a faulty stage through with at most this
// probability. The chance is over the seed, so draw a new one for each job, and each time that a
// stage is checked again, as in `Random.bytes(8).load_le64(0)`.
pub fn Plan.new(miss_probability: F64, seed: u64) -> Plan fails PlanError {
  claim if succeeds { result.seed == seed }
  claim succeeds == (1.17e-19 <= miss_probability <= 1.0)
  claim if succeeds { result.configuration.miss_probability <= miss_probability }
  claim if succeeds {
    every other: Configuration {
      if other.miss_probability <= miss_probability { result.configuration.layers <= other.layers }
    }
  }

  if not (0.0 <= miss_probability <= 1.0) { fail :not_a_probability }
  Plan { configuration: smallest_meeting(miss_probability) else fail :too_strict, seed }
}

internal fn Plan.of(configuration: Configuration, seed: u64) -> Plan {
  Plan { configuration, seed }
}
