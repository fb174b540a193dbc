// Laws about a whole stage on several threads. This file is only here for its proofs. Those about
// receipts are in core/laws.stet.
import ./batchcheck { Grouping, Merge, Mismatch, Plan, Record, Report, Sort, Total }
import ./core/laws
import ./core/merge { shares_in }
import ./core/records { keys_of }
import ./core/specs/sequence { is_in_order, keys_rise, placed }
import ./core/specs/shares { has_reuse, times_entered }

// The watchers' own claims cover any batches on any threads, but in the package's own words. These
// run a whole stage as a user would, and say what's right in plain ones. Each has two threads. In
// the first three, the one that's asked for the report saw the end of the output.

pub fn a_sort_is_judged_fairly(plan: Plan, input: [Record], output: [Record], cut: Size) -> Report
    fails Mismatch {
  require cut <= input.size, cut <= output.size

  spec is_sorted = every at in 1..output.size { output[at - 1].key <= output[at].key }
  claim succeeds
  claim if is_permutation(input, output) and is_sorted { succeeds and result is :passed }
  claim if input.size != output.size or not is_sorted {
    succeeds and result is :failed(stage, _) and stage == "sort"
  }

  var ours = Sort.new("sort", plan), theirs = Sort.new("sort", plan)
  ours.leave(cut, output[cut..])
  ours.enter(input[..cut])
  theirs.enter(input[cut..])
  theirs.leave(0, output[..cut])
  ours.absorb(theirs)
  prove input[..cut] + input[cut..] == input
  prove is_permutation(output[cut..] + output[..cut], output)
  prove keys_of(output[cut..]) == keys_of(output)[cut..]
    and keys_of(output[..cut]) == keys_of(output)[..cut]
  prove is_sorted == keys_rise(keys_of(output), true)
  proof halves_are_in_order(keys_of(output), cut, true)
  ours.report()
}

pub fn a_merge_is_judged_fairly(
  plan: Plan,
  first: [Record],
  second: [Record],
  output: [Record],
  cut: Size,
) -> Report fails Mismatch {
  require cut <= output.size

  spec is_sorted = every at in 1..output.size { output[at - 1].key <= output[at].key }
  claim succeeds
  claim if is_permutation(first + second, output) and is_sorted { succeeds and result is :passed }
  claim if first.size + second.size != output.size or not is_sorted {
    succeeds and result is not :passed
  }

  var ours = Merge.new("merge", plan), theirs = Merge.new("merge", plan)
  ours.leave(cut, output[cut..])
  ours.enter(1, 0, first)
  theirs.enter(2, 0, second)
  theirs.leave(0, output[..cut])
  ours.absorb(theirs)
  prove not has_reuse(shares_in(ours))
  prove is_permutation(output[cut..] + output[..cut], output)
  prove keys_of(output[cut..]) == keys_of(output)[cut..]
    and keys_of(output[..cut]) == keys_of(output)[..cut]
  prove is_sorted == keys_rise(keys_of(output), true)
  proof halves_are_in_order(keys_of(output), cut, true)
  ours.report()
}

pub fn a_grouping_is_judged_fairly(
  plan: Plan,
  input: [Record],
  output: [Total],
  cut: Size,
) -> Report fails Mismatch {
  require cut <= input.size, cut <= output.size

  spec is_sorted = every at in 1..output.size { output[at - 1].key < output[at].key }
  spec is_right = every key: Int {
    input.sum(record => if record.key == key { record.value } else { 0 })
      == output.sum(total => if total.key == key { total.sum } else { 0 })
  }

  claim succeeds
  claim if is_right and is_sorted { succeeds and result is :passed }
  claim if not is_sorted {
    succeeds and result is :failed(stage, _) and stage == "total"
  }

  var ours = Grouping.new("total", plan), theirs = Grouping.new("total", plan)
  ours.leave_sorted(cut, output[cut..])
  ours.enter(input[..cut])
  theirs.enter(input[cut..])
  theirs.leave_sorted(0, output[..cut])
  ours.absorb(theirs)
  prove is_permutation(output[cut..] + output[..cut], output)
  prove keys_of(output[cut..]) == keys_of(output)[cut..]
    and keys_of(output[..cut]) == keys_of(output)[..cut]
  prove is_sorted == keys_rise(keys_of(output), false)
  proof halves_are_in_order(keys_of(output), cut, false)
  ours.report()
}

// Two workers each read a stretch of the same run, and anything at all leaves.
pub fn overlapping_shares_never_pass(
  plan: Plan,
  starts: [Size; 2],
  first: [Record],
  second: [Record],
  output: [Record],
) -> Report fails Mismatch {
  spec later = max(starts[0], starts[1])
  spec overlap = later < min(starts[0] + first.size, starts[1] + second.size)
  claim succeeds
  claim if overlap { succeeds and result is :failed(_, _) }
  claim if succeeds and result is :failed(_, :entered_twice(run, position)) {
    overlap and run == 7 and position == later
  }

  var ours = Merge.new("merge", plan), theirs = Merge.new("merge", plan)
  ours.enter(7, starts[0], first)
  theirs.enter(7, starts[1], second)
  ours.leave(0, output)
  ours.absorb(theirs)
  prove every run: Int {
    every at: Int {
      times_entered(shares_in(ours), run, at)
        == Int(run == 7 and starts[0] <= at < starts[0] + first.size)
          + Int(run == 7 and starts[1] <= at < starts[1] + second.size)
    }
  }

  prove overlap == (times_entered(shares_in(ours), 7, later) > 1)
  ours.report()
}

proof fn halves_are_in_order(keys: [Int], cut: Size, allows_ties: Bool) {
  require cut <= keys.size <= 1 << 56,
    every key in keys { Int.min_value() <= key <= Int.max_value() }

  (front, back) = (placed(0, keys[..cut]), placed(cut, keys[cut..]))
  claim is_in_order(back + front, allows_ties) == keys_rise(keys, allows_ties)

  sequence.arrival_is_ignored(back + front, front + back, allows_ties)
  sequence.neighbors_decide(placed(0, keys), allows_ties)
}
