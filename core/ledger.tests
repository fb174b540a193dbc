// A plan of more than two layers misses too seldom for a test to count. So these tests check what
// its miss probability rests on: that every check is there, is heard, and is drawn by itself.
import ./configuration { Configuration }
import ./grouping { Grouping }
import ./layer { BitSums }
import ./primes
import ./records { Record, Total }
import ./sort { Sort }

const seeds = 4096

fn ledger_for(configuration: Configuration, seed: u64) -> Ledger {
  Ledger.new("stage", Plan.new(configuration.miss_probability, seed))
}

fn moduli_of(ledger: Ledger) -> List<Int> {
  ledger.entered.layers.flat_map(layer => List.filled_by(4, check => layer.modulus(check % 4)))
}

test "any one check of any plan is enough to fail a stage" {
  configuration = each(Configuration.all)
  (spoiled_layer, check) = (each(0..configuration.layers), each(0..4))
  var ledger = ledger_for(configuration, 1)
  expect ledger.sums_agree()

  // This moves a weight of 1 between two buckets of one check.
  ledger.left.add_bit_sums(0, 0, layer => {
    var sums: BitSums = [0; 12]
    if layer == spoiled_layer { sums[2 * check] = 1 }
    sums
  })

  expect not ledger.sums_agree()
}

// Two numbers whose hashes send them the same way through all of the first four layers but one.
fn near_twins(odd_layer: Size, hash_of: fn(Int) -> u64) -> (Int, Int) {
  var seen = Map<u32, Int>(), number = 0
  loop {
    routes = u32.wrap(hash_of(number))
    twin = seen.get_or_insert(routes & ~(u32(0xff) << (8 * odd_layer)), number)
    if u32.wrap(hash_of(twin)) != routes { return (twin, number) }
    number += 1
  }
}

test "a fault that three of four layers miss is caught by the other" {
  plan = Plan.new(1e-9, 1)
  hasher = Ledger.new("stage", plan).hasher
  odd_layer = each(0..4)

  (value, changed) = near_twins(odd_layer, number => hasher.of_pair(7, number))
  var sort = Sort.new("sort", plan)
  sort.enter([Record { key: 7, value }])
  sort.leave(0, [Record { key: 7, value: changed }])
  expect sort.report() == :failed("sort", :sums_differ)

  (key, misbilled) = near_twins(odd_layer, number => hasher.of_key(number))
  var grouping = Grouping.new("total", plan)
  grouping.enter([Record { key, value: 7 }])
  grouping.leave([Total { key: misbilled, sum: 7 }])
  expect grouping.report() == :failed("total", :sums_differ)
}

test "every bit of the seed changes the hash and the moduli" {
  seed = each(u64(0), 0x9e37_79b9_7f4a_7c15)
  ours = ledger_for(:bytes256, seed)
  for bit in 0..64 {
    theirs = ledger_for(:bytes256, seed ^ (u64(1) << bit))
    expect ours.hasher.of_key(0) != theirs.hasher.of_key(0)
    expect moduli_of(ours) != moduli_of(theirs)
  }
}

test "seeds don't share a hash, however their bits are laid out" {
  step = each(u64(1), 1 << 26, 1 << 52, (1 << 32) + 1)
  hashes = List.filled_by(seeds, at => ledger_for(:bytes32, u64(at) * step).hasher.of_key(0))
  expect Set.of(hashes).size == seeds
}

// Each limit in the tests below is about six standard deviations from the mean.
test "each check draws its own modulus from the whole pool" {
  draws = List.filled_by(seeds, seed => moduli_of(ledger_for(:bytes256, u64(seed))))
  expect Set.of(draws.flatten()) == Set.of(primes.pool.map(prime => Int(prime)))
  for check in 0..32 {
    expect Set.of(draws.map(moduli => moduli[check])).size > 1425
    for other in 0..check {
      expect draws.count(moduli => moduli[check] == moduli[other]) < 15
    }
  }
}

test "two checks miss a fault together no more often than chance has it" {
  (is_sort, configuration) = (each(false, true), each(Configuration.bytes32, :bytes256))
  differences = List.filled_by(seeds, seed => {
    hasher = ledger_for(configuration, u64(seed)).hasher
    if is_sort {
      hasher.of_pair(0, 0) ^ hasher.of_pair(0, 1)
    } else {
      hasher.of_key(0) ^ hasher.of_key(1)
    }
  })

  for check in 0..32 {
    for other in 0..check {
      both = (u64(3) << (2 * check)) | (u64(3) << (2 * other))
      expect differences.count(difference => (difference & both) == 0) < seeds / 16 + 93
    }
  }
}
