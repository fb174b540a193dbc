// Laws about several calls. This file is only here for its proofs.
import ./batchcheck { Grouping, Merge, Mismatch, Plan, Record, Report, Sort, Total }
import ./core/laws
import ./core/layer { Layer }
import ./core/merge { shares_in }
import ./core/records { keys_of }
import ./core/specs/sequence { is_in_order, keys_rise, placed }
import ./core/specs/shares { has_reuse }

// The watchers' own claims cover any batches on any threads, but in the package's own words. These
// three run a whole stage as a user would, and say what's right in plain ones. Each has two
// threads, and the one that's asked for the report saw the end of the output.

pub fn a_sort_is_judged_fairly(plan: Plan, input: [Record], output: [Record], cut: Size) -> Report
    fails Mismatch {
  require cut <= input.size, cut <= output.size

  spec is_sorted = every at in 1..output.size { output[at - 1].key <= output[at].key }
  claim succeeds
  claim if is_permutation(input, output) and is_sorted { succeeds and result is :passed }
  claim if input.size != output.size or not is_sorted {
    succeeds and result is :failed(stage, _) and stage == "sort"
  }

  var ours = Sort.new("sort", plan), theirs = Sort.new("sort", plan)
  ours.leave(cut, output[cut..])
  ours.enter(input[..cut])
  theirs.enter(input[cut..])
  theirs.leave(0, output[..cut])
  ours.absorb(theirs)
  prove input[..cut] + input[cut..] == input
  prove is_permutation(output[cut..] + output[..cut], output)
  prove keys_of(output[cut..]) == keys_of(output)[cut..]
    and keys_of(output[..cut]) == keys_of(output)[..cut]
  prove is_sorted == keys_rise(keys_of(output), true)
  proof halves_are_in_order(keys_of(output), cut, true)
  ours.report()
}

pub fn a_merge_is_judged_fairly(
  plan: Plan,
  first: [Record],
  second: [Record],
  output: [Record],
  cut: Size,
) -> Report fails Mismatch {
  require cut <= output.size

  spec is_sorted = every at in 1..output.size { output[at - 1].key <= output[at].key }
  claim succeeds
  claim if is_permutation(first + second, output) and is_sorted { succeeds and result is :passed }
  claim if first.size + second.size != output.size or not is_sorted {
    succeeds and result is not :passed
  }

  var ours = Merge.new("merge", plan), theirs = Merge.new("merge", plan)
  ours.leave(cut, output[cut..])
  ours.enter(1, 0, first)
  theirs.enter(2, 0, second)
  theirs.leave(0, output[..cut])
  ours.absorb(theirs)
  prove not has_reuse(shares_in(ours))
  prove is_permutation(output[cut..] + output[..cut], output)
  prove keys_of(output[cut..]) == keys_of(output)[cut..]
    and keys_of(output[..cut]) == keys_of(output)[..cut]
  prove is_sorted == keys_rise(keys_of(output), true)
  proof halves_are_in_order(keys_of(output), cut, true)
  ours.report()
}

pub fn a_grouping_is_judged_fairly(
  plan: Plan,
  input: [Record],
  output: [Total],
  cut: Size,
) -> Report fails Mismatch {
  require cut <= input.size, cut <= output.size

  spec is_sorted = every at in 1..output.size { output[at - 1].key < output[at].key }
  spec is_right = every key: Int {
    input.sum(record => if record.key == key { record.value } else { 0 })
      == output.sum(total => if total.key == key { total.sum } else { 0 })
  }

  claim succeeds
  claim if is_right and is_sorted { succeeds and result is :passed }
  claim if not is_sorted {
    succeeds and result is :failed(stage, _) and stage == "total"
  }

  var ours = Grouping.new("total", plan), theirs = Grouping.new("total", plan)
  ours.leave_sorted(cut, output[cut..])
  ours.enter(input[..cut])
  theirs.enter(input[cut..])
  theirs.leave_sorted(0, output[..cut])
  ours.absorb(theirs)
  prove is_permutation(output[cut..] + output[..cut], output)
  prove keys_of(output[cut..]) == keys_of(output)[cut..]
    and keys_of(output[..cut]) == keys_of(output)[..cut]
  prove is_sorted == keys_rise(keys_of(output), false)
  proof halves_are_in_order(keys_of(output), cut, false)
  ours.report()
}

proof fn halves_are_in_order(keys: [Int], cut: Size, allows_ties: Bool) {
  require cut <= keys.size <= 1 << 56,
    every key in keys { Int.min_value() <= key <= Int.max_value() }

  (front, back) = (placed(0, keys[..cut]), placed(cut, keys[cut..]))
  claim is_in_order(back + front, allows_ties) == keys_rise(keys, allows_ties)

  sequence.arrival_is_ignored(back + front, front + back, allows_ties)
  sequence.neighbors_decide(placed(0, keys), allows_ties)
}

// The rest are about a single layer.

spec fn agree(a: Layer, b: Layer) -> Bool {
  every check in 0..4 {
    every bucket in 0..4 { a.sum(check, bucket) == b.sum(check, bucket) }
  }
}

pub fn a_total_stands_for_its_values(start: Layer, route: u8, a: i128, b: i128) -> ProofOnly<Bool> {
  require a.checked_add(b) is not none

  claim result

  var values = copy start, total = copy start
  values.add(route, a)
  values.add(route, b)
  total.add(route, a + b)
  prove every check in 0..4 {
    every bucket in 0..4 { values.sum(check, bucket) == total.sum(check, bucket) }
  } by {
    modulus = start.modulus(check)
    residues_add(a, b, modulus)
    regroup(start.sum(check, bucket), residue(a, modulus), residue(b, modulus), modulus)
  }

  proof_only(agree(values, total))
}

pub fn order_is_ignored(start: Layer, routes: [u8; 2], weights: [i128; 2]) -> ProofOnly<Bool> {
  claim result

  var forward = copy start, backward = copy start
  forward.add(routes[0], weights[0])
  forward.add(routes[1], weights[1])
  backward.add(routes[1], weights[1])
  backward.add(routes[0], weights[0])
  prove every check in 0..4 {
    every bucket in 0..4 { forward.sum(check, bucket) == backward.sum(check, bucket) }
  } by {
    modulus = start.modulus(check)
    regroup(
      start.sum(check, bucket),
      residue(weights[0], modulus),
      residue(weights[1], modulus),
      modulus,
    )
  }

  proof_only(agree(forward, backward))
}

pub fn either_thread_may_see_a_record(
  ours: Layer,
  theirs: Layer,
  route: u8,
  weight: i128,
) -> ProofOnly<Bool> {
  require ours.moduli == theirs.moduli

  claim result

  var seen_here = copy ours, seen_there = copy ours, other = copy theirs
  seen_here.add(route, weight)
  seen_here.absorb(theirs)
  other.add(route, weight)
  seen_there.absorb(other)
  prove every check in 0..4 {
    every bucket in 0..4 {
      seen_here.sum(check, bucket) == seen_there.sum(check, bucket)
    }
  } by {
    modulus = ours.modulus(check)
    regroup(ours.sum(check, bucket), theirs.sum(check, bucket), residue(weight, modulus), modulus)
  }

  proof_only(agree(seen_here, seen_there))
}

spec fn residue(weight: i128, modulus: Int) -> Int { Int(weight.floor_mod(modulus)) }

proof fn regroup(a: Int, b: Int, c: Int, modulus: Int) {
  require 0 <= a < modulus, 0 <= b < modulus, 0 <= c < modulus

  claim ((a + b) % modulus + c) % modulus == (a + (b + c) % modulus) % modulus
  claim ((a + b) % modulus + c) % modulus == ((a + c) % modulus + b) % modulus
}

proof fn residues_add(a: i128, b: i128, modulus: Int) {
  require a.checked_add(b) is not none, 0 < modulus < 1 << 15

  claim residue(a + b, modulus) == (residue(a, modulus) + residue(b, modulus)) % modulus
}
