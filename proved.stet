// Laws about several calls, which say why a correct stage leaves the buckets in agreement. This
// file is only here for its proofs.
import ./core/layer { Layer }

spec fn agree(a: Layer, b: Layer) -> Bool {
  every check in 0..4 {
    every bucket in 0..4 { a.sum(check, bucket) == b.sum(check, bucket) }
  }
}

pub fn a_total_stands_for_its_values(start: Layer, route: u8, a: i128, b: i128) -> ProofOnly<Bool> {
  require a.checked_add(b) is not none

  claim result

  var values = copy start, total = copy start
  values.add(route, a)
  values.add(route, b)
  total.add(route, a + b)
  prove every check in 0..4 {
    every bucket in 0..4 { values.sum(check, bucket) == total.sum(check, bucket) }
  } by {
    modulus = start.modulus(check)
    residues_add(a, b, modulus)
    regroup(start.sum(check, bucket), residue(a, modulus), residue(b, modulus), modulus)
  }

  proof_only(agree(values, total))
}

pub fn order_is_ignored(start: Layer, routes: [u8; 2], weights: [i128; 2]) -> ProofOnly<Bool> {
  claim result

  var forward = copy start, backward = copy start
  forward.add(routes[0], weights[0])
  forward.add(routes[1], weights[1])
  backward.add(routes[1], weights[1])
  backward.add(routes[0], weights[0])
  prove every check in 0..4 {
    every bucket in 0..4 { forward.sum(check, bucket) == backward.sum(check, bucket) }
  } by {
    modulus = start.modulus(check)
    regroup(
      start.sum(check, bucket),
      residue(weights[0], modulus),
      residue(weights[1], modulus),
      modulus,
    )
  }

  proof_only(agree(forward, backward))
}

pub fn either_thread_may_see_a_record(
  ours: Layer,
  theirs: Layer,
  route: u8,
  weight: i128,
) -> ProofOnly<Bool> {
  require ours.moduli == theirs.moduli

  claim result

  var seen_here = copy ours, seen_there = copy ours, other = copy theirs
  seen_here.add(route, weight)
  seen_here.absorb(theirs)
  other.add(route, weight)
  seen_there.absorb(other)
  prove every check in 0..4 {
    every bucket in 0..4 {
      seen_here.sum(check, bucket) == seen_there.sum(check, bucket)
    }
  } by {
    modulus = ours.modulus(check)
    regroup(ours.sum(check, bucket), theirs.sum(check, bucket), residue(weight, modulus), modulus)
  }

  proof_only(agree(seen_here, seen_there))
}

spec fn residue(weight: i128, modulus: Int) -> Int { Int(weight.floor_mod(modulus)) }

proof fn regroup(a: Int, b: Int, c: Int, modulus: Int) {
  require 0 <= a < modulus, 0 <= b < modulus, 0 <= c < modulus

  claim ((a + b) % modulus + c) % modulus == (a + (b + c) % modulus) % modulus
  claim ((a + b) % modulus + c) % modulus == ((a + c) % modulus + b) % modulus
}

proof fn residues_add(a: i128, b: i128, modulus: Int) {
  require a.checked_add(b) is not none, 0 < modulus < 1 << 15

  claim residue(a + b, modulus) == (residue(a, modulus) + residue(b, modulus)) % modulus
}
