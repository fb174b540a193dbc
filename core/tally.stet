// The buckets on one side of a stage. `add` is the plain way to fill them, which the counter and
// the adder are proved to match.
part proofs/tally

import random
import ./configuration { Configuration, max_layers }
import ./lanes { Lane, Modulus }
import ./layer { BitSum, BitSums, Bucket, Layer, Place, bucket_of, contribution_of_sums }
import ./primes
import ./specs/cell { Cell, contribution, scaled }

pub type LayerNumber = Int where 0 <= it < max_layers

// The exact sum of all that each cell has been given, which only proofs keep.
spec data Exact { sums: List<Int> }

pub type Tally { pub readonly layers: List<Layer>, given: ProofOnly<Exact> }
  where layers.size <= max_layers
  // A bucket holds its exact sum's remainder, however large that sum has grown.
  claim @given.sums.size == 16 * @layers.size
  claim every at in 0..@layers.size { stands_for(@layers[at], at, @given.sums) }

spec fn stands_for(layer: Layer, at: Int, sums: [Int]) -> Bool {
  0 <= at and 16 * at + 16 <= sums.size and every check in 0..4 {
    every bucket in 0..4 {
      layer.sum(check, bucket)
        == remainder(sums[16 * at + 4 * check + bucket], layer.modulus(check))
    }
  }
}

pub spec fn remainder(sum: Int, modulus: Int) -> Int {
  opaque

  if modulus > 0 { sum.floor_mod(modulus) } else { 0 }
}

pub spec fn Tally.cells(self) -> Int { 16 * @layers.size }

pub spec fn Tally.exact(self, cell: Int) -> Int { @given.sums.get(cell) else 0 }

pub spec fn Tally.modulus(self, cell: Cell) -> Int {
  require cell < @cells()

  @layers[cell / 16].modulus(cell / 4 % 4)
}

// Whether two tallies have the same checks.
pub spec fn Tally.is_like(self, other: Tally) -> Bool {
  @layers.size == other.layers.size
    and every at in 0..@layers.size { @layers[at].moduli == other.layers[at].moduli }
}

pub fn Tally.new(configuration: Configuration, edit rng: random.Rng) -> Tally {
  claim result.layers.size == configuration.layers
  claim every cell in 0..result.cells() { result.exact(cell) == 0 }

  var layers = List<Layer>()
  for done in 0..configuration.layers {
    invariant layers.size == done
    invariant every layer in layers {
      every bucket in 0..4 { layer.buckets[bucket] == 0 }
    }

    var moduli: [Modulus; 4] = [primes.pool[0]; 4]
    for edit modulus in moduli { modulus = primes.pool[rng.below(primes.pool.size)] }
    layers.push(Layer.new(moduli))
  }

  Tally { layers, given: proof_only(Exact { sums: range_list(0, 16 * layers.size).map(_ => 0) }) }
}

// Each layer takes its route from a different byte of the hash.
pub fn Tally.add(edit self, hash: u64, weight: i128) {
  claim @is_like(old self)
  claim every cell in 0..@cells() {
    @exact(cell) == (old self).exact(cell) + contribution(cell, hash, weight)
  }

  spec before = @layers
  spec was = @given.sums
  spec sums = range_list(0, was.size).map(cell => was[cell] + contribution(cell, hash, weight))
  routes = hash.le_bytes()
  for at, edit layer in @layers {
    invariant every i in at..before.size { @layers[i] == before[i] }

    layer.add(routes[at], weight)
    prove every check in 0..4 {
      every bucket in 0..4 {
        layer.sum(check, bucket)
          == remainder(sums[16 * at + 4 * check + bucket], layer.modulus(check))
      }
    } by {
      cell = 16 * at + 4 * check + bucket
      routed_by_byte(hash, at, check, bucket, weight)
      remainders_add(was[cell], weight, layer.modulus(check))
    }
  }

  @given = proof_only(Exact { sums })
}

pub fn Tally.buckets(self) -> List<[u64; 4]> {
  claim @has_buckets(result)

  @layers.map(layer => layer.buckets)
}

// The same checks with other sums, or none if no tally like this one could have those.
pub fn Tally.with_buckets(self, buckets: [[u64; 4]]) -> Tally? {
  claim (result is not none) == @can_hold(buckets)
  claim if result is some(tally) {
    tally.is_like(self) and every cell in 0..@cells() { tally.exact(cell) == sum_in(buckets, cell) }
  }

  if buckets.size != @layers.size { return none }
  var layers = List<Layer>()
  for at, layer in @layers {
    invariant layers.size == at
    invariant every i in 0..at {
      layers[i].moduli == @layers[i].moduli and layers[i].buckets == buckets[i]
    }

    layers.push(try layer.with_buckets(buckets[at]))
  }

  spec sums = range_list(0, @cells()).map(cell => sum_in(buckets, cell))
  Tally { layers, given: proof_only(Exact { sums }) }
}

pub spec fn Tally.has_buckets(self, buckets: [[u64; 4]]) -> Bool {
  buckets.size == @layers.size
    and every at in 0..@layers.size { buckets[at] == @layers[at].buckets }
}

pub spec fn Tally.can_hold(self, buckets: [[u64; 4]]) -> Bool {
  buckets.size == @layers.size and every at in 0..@layers.size { @layers[at].can_hold(buckets[at]) }
}

// What a list of buckets has in one cell.
pub spec fn sum_in(buckets: [[u64; 4]], cell: Cell) -> Int {
  if buckets.get(cell / 16) is some(words) { lanes.get(words[cell % 4], cell / 4 % 4) } else { 0 }
}

// How many halves of a hash the layers use.
pub fn Tally.halves(self) -> Size { @layers.size.ceil_div(4) }

// Does what `Layer.add_bit_sums` does for each layer, given its number.
pub inline fn Tally.add_bit_sums(
  edit self,
  all: BitSum,
  place: Place,
  sums_of: fn(LayerNumber) -> BitSums,
) {
  claim @is_like(old self)
  claim every cell in 0..@cells() {
    added = contribution_of_sums(all, sums_of(cell / 16), cell / 4 % 4, cell % 4)
    @exact(cell) == (old self).exact(cell) + scaled(added, place)
  }

  spec before = @layers
  spec was = @given.sums
  spec var sums = was
  for at, edit layer in @layers {
    invariant every i in 0..at {
      @layers[i].moduli == before[i].moduli and stands_for(@layers[i], i, sums)
    }

    invariant every i in at..before.size { @layers[i] == before[i] }
    invariant every cell in 0..16 * at {
      sums[cell]
        == was[cell]
          + scaled(contribution_of_sums(all, sums_of(cell / 16), cell / 4 % 4, cell % 4), place)
    }

    bit_sums = sums_of(at)
    layer.add_bit_sums(all, bit_sums, place)
    spec sums = range_list(0, was.size).map(cell => if cell / 16 == at {
      was[cell] + scaled(contribution_of_sums(all, bit_sums, cell / 4 % 4, cell % 4), place)
    } else {
      sums[cell]
    })

    prove every check in 0..4 {
      every bucket in 0..4 {
        layer.sum(check, bucket)
          == remainder(sums[16 * at + 4 * check + bucket], layer.modulus(check))
      }
    } by {
      added = scaled(contribution_of_sums(all, bit_sums, check, bucket), place)
      remainders_add(was[16 * at + 4 * check + bucket], added, layer.modulus(check))
    }
  }

  @given = proof_only(Exact { sums })
}

// Both tallies must have started as copies of the same one.
pub fn Tally.absorb(edit self, other: Tally) {
  claim @is_like(old self) and @is_like(other)
  claim every cell in 0..@cells() { @exact(cell) == (old self).exact(cell) + other.exact(cell) }

  if @layers.size != other.layers.size { panic("tallies of one plan differ in size") }
  spec before = @layers
  spec was = @given.sums
  spec sums = range_list(0, was.size).map(cell => was[cell] + other.exact(cell))
  for at, edit layer in @layers {
    invariant every i in at..before.size { @layers[i] == before[i] }

    if layer.moduli != other.layers[at].moduli { panic("tallies of one plan differ in moduli") }
    layer.absorb(other.layers[at])
    prove every check in 0..4 {
      every bucket in 0..4 {
        layer.sum(check, bucket)
          == remainder(sums[16 * at + 4 * check + bucket], layer.modulus(check))
      }
    } by {
      cell = 16 * at + 4 * check + bucket
      remainders_add(was[cell], other.exact(cell), layer.modulus(check))
    }
  }

  @given = proof_only(Exact { sums })
}

// Whether each bucket holds the same as in another tally.
pub fn Tally.agrees_with(self, other: Tally) -> Bool {
  claim if @is_like(other) { result == @has_same_remainders(other) }

  proof if @is_like(other) { same_remainders_are_same_layers(self, other) }
  @layers == other.layers
}

pub spec fn Tally.has_same_remainders(self, other: Tally) -> Bool {
  every cell in 0..@cells() {
    remainder(@exact(cell), @modulus(cell)) == remainder(other.exact(cell), @modulus(cell))
  }
}
