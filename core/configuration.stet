// The sizes that the checker comes in, and how often each may miss a spoiled answer.
//
// Say that some key's total is wrong. A stage has fewer than 2^63 records on each side, whose
// weights have at most 128 bits, so the error is less than 2^191. At most 13 of the 1,612 primes
// divide it. With any other prime, and wherever the other keys go, at most one of the four buckets
// that the key may go to hides the error. So one check misses with a probability of at most
// 13/1612 + (1599/1612) / 4, which is 127/496, and a layer has four independent checks.
//
// The table ends where the 64 bits of a seed, and of a record's hash, are used up.

// Each is named for the size of the buckets on one side of a stage. Its miss probability is
// (127/496)^(4 * layers), rounded up.
pub table Configuration | layers: Size | miss_probability: F64 {
  bytes32               | 1            | 4.30e-3
  bytes64               | 2            | 1.85e-5
  bytes96               | 3            | 7.95e-8
  bytes128              | 4            | 3.42e-10
  bytes160              | 5            | 1.47e-12
  bytes192              | 6            | 6.31e-15
  bytes224              | 7            | 2.72e-17
  bytes256              | 8            | 1.17e-19
}

pub const max_layers = 8

// Returns none if even the largest configuration misses too often.
pub fn smallest_meeting(miss_probability: F64) -> Configuration? {
  claim if result is some(chosen) { chosen.miss_probability <= miss_probability }
  claim every other: Configuration {
    if other.miss_probability <= miss_probability {
      result is some(chosen) and chosen.layers <= other.layers
    }
  }

  for configuration in Configuration.all {
    if configuration.miss_probability <= miss_probability { return configuration }
  }

  none
}
