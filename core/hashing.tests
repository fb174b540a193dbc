// The miss probabilities suppose that two different records share a bucket in a quarter of the
// checks, independently. These tests try the near twins that a weak hash would keep together.
import ./configuration { Configuration }
import ./ledger { Ledger }
import ./plan { Plan }

const seeds = 4096

// Each limit is about six standard deviations from the mean.
fn expect_unrelated(difference_of: fn(Hasher) -> u64) {
  configuration = each(Configuration.bytes128, :bytes256)
  var rng = random.new(1), same_bucket = [0; 32], same_route = [0; 8]
  for _ in 0..seeds {
    difference = difference_of(Hasher.new(configuration, edit rng))
    for check in 0..32 {
      same_bucket[check] += Int(((difference >> (2 * check)) & 3) == 0)
    }

    for layer, byte in difference.le_bytes() { same_route[layer] += Int(byte == 0) }
  }

  expect same_bucket.all(count => (count - seeds / 4).abs() < 166)
  expect same_route.all(count => count < seeds / 256 + 24)
}

test "keys that differ in a bit or two go their own ways" {
  bit = u64(1) << each(0..64)
  twin = Int.wrap(each(bit, bit | bit.rotate_left(32)))
  expect_unrelated(hasher => hasher.of_key(0) ^ hasher.of_key(twin))
}

test "records that differ in a bit of the key, the value or both go their own ways" {
  bit = Int.wrap(u64(1) << each(0..64))
  (key, value) = each((bit, 0), (0, bit), (bit, bit))
  expect_unrelated(hasher => hasher.of_pair(0, 0) ^ hasher.of_pair(key, value))
}

test "a record isn't mistaken for its mirror image" {
  expect_unrelated(hasher => hasher.of_pair(1, 2) ^ hasher.of_pair(2, 1))
}

// A multiplier whose low 33 bits are 1 or -1 hands a difference in the top half of a word on
// unmixed. One seed in 2^31 draws one for a given round, which is far more often than a large plan
// may miss, and far too seldom for a test to meet. So the other rounds have to be enough.
fn Mixer.weaken(edit self, round: Size) {
  @multipliers[round] = (@multipliers[round] >> 33 << 33) | 1
}

// None of the checks misses too often, and no two tend to miss together.
fn expect_independent(checks: Size, differences: [u64]) {
  // Each check has a bit for each seed, which is set if it missed.
  var misses = [[u64(0); seeds / 64]; 32]
  for seed, difference in differences {
    for check in 0..checks {
      misses[check][seed / 64] |= u64(Int(((difference >> (2 * check)) & 3) == 0)) << (seed % 64)
    }
  }

  for check in 0..checks {
    expect misses[check].sum(word => word.count_ones()) < seeds / 4 + 166
    for other in 0..check {
      var both = 0
      for at, word in misses[check] { both += (word & misses[other][at]).count_ones() }
      expect both < seeds / 16 + 93
    }
  }
}

test "a plan's checks stay independent if any one round draws a weak multiplier" {
  set_time_limit(120s)
  configuration = each(Configuration.all)
  var hashers = List.filled_by(seeds, seed => {
    Ledger.new("stage", Plan.new(configuration.miss_probability, u64(seed))).hasher
  })

  round = each(0..hashers[0].key_mixer.multipliers.size)
  for edit hasher in hashers {
    hasher.key_mixer.weaken(round)
    hasher.value_mixer.weaken(round)
  }

  checks = 4 * configuration.layers
  for place in 0..64 {
    bit = u64(1) << place
    for twin in [Int.wrap(bit), Int.wrap(bit | bit.rotate_left(32))] {
      expect_independent(checks, hashers.map(h => h.of_key(0) ^ h.of_key(twin)))
      expect_independent(checks, hashers.map(h => h.of_pair(0, 0) ^ h.of_pair(twin, 0)))
      expect_independent(checks, hashers.map(h => h.of_pair(0, 0) ^ h.of_pair(0, twin)))
    }
  }
}

// Two keys' hashes may happen to differ by no more than their values do. The more values they have,
// the likelier that is, so it mustn't be enough to make their records look alike.
test "records stay apart however close their keys' hashes come" (seed: u64) {
  var rng = random.new(seed)
  var hasher = Hasher.new(each(Configuration.bytes128, :bytes256), edit rng)
  hasher.key_mixer.multipliers = [1; 5]
  for shift in 0..60 {
    numbers = List.filled_by(8, number => number << shift)
    hashes = numbers.flat_map(key => numbers.map(value => hasher.of_pair(key, value)))
    expect Set.of(hashes).size == hashes.size
  }
}
