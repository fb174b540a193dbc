// The buckets on one side of a stage.
import random
import cpu/simd512
import ./configuration { Configuration, max_layers }
import ./lanes { Modulus }
import ./layer { Layer, RouteWeights, Unit }
import ./primes

// Below this many items, adding them one by one is faster than setting up a block.
const min_block_size = 16

// A block stays in the second-level cache between its passes, and a strip in the first.
const max_block_size = 1 << 14
const strip_size = 256

type Half = Int where -(1 << 31) <= it <= 1 << 31

pub type Tally { layers: List<Layer> } where layers.size <= max_layers

pub fn Tally.new(configuration: Configuration, edit rng: random.Rng) -> Tally {
  var layers = List<Layer>()
  for _ in 0..configuration.layers {
    var moduli: [Modulus; 4] = [primes.pool[0]; 4]
    for edit modulus in moduli { modulus = primes.pool[rng.below(primes.pool.size)] }
    layers.push(Layer.new(moduli))
  }

  Tally { layers }
}

// Each layer takes its route from a different byte of the hash.
pub fn Tally.add(edit self, hash: u64, weight: i128) {
  routes = hash.le_bytes()
  for at, edit layer in @layers { layer.add(routes[at], weight) }
}

// How many halves of a hash the layers use.
pub fn Tally.halves(self) -> Size { @layers.size.ceil_div(4) }

// The weights of some records, added up by the bits of one half of their hashes. `bits` has the sum
// of those that have each bit set, and `pairs` of those that have both of a check's bits set.
pub data BitSums { all: Int, bits: [Int; 32], pairs: [Int; 16] }

// Does what `add` would for each of those records, with its weight shifted left by `shift`.
pub fn Tally.add_bit_sums(edit self, half: Size, sums: BitSums, shift: Size) {
  require shift <= 60

  for at, edit layer in @layers {
    if at / 4 != half { continue }
    for check in 0..4 {
      pair = 4 * (at % 4) + check
      both = i128(sums.pairs[pair])
      only_low = sums.bits[2 * pair] - both
      only_high = sums.bits[2 * pair + 1] - both
      for bucket, sum in [sums.all - only_low - only_high - both, only_low, only_high, both] {
        layer.add_to_bucket(check, bucket, sum * (i128(1) << shift))
      }
    }
  }
}

// Does what `add` would for each item, but divides only once for each block of them. Until then, an
// item costs one plain addition for each layer, which serves all four of its checks.
pub fn Tally.add_all<T>(edit self, items: [T], hash_of: fn(T) -> u64, weight_of: fn(T) -> Int) {
  if items.size < min_block_size {
    for item in items { @add(hash_of(item), weight_of(item)) }
    return
  }

  for block in items.chunks(max_block_size) {
    // Whole weights could overflow the plain additions, so each is added in two halves. Most data
    // has no high halves.
    @add_block(block, hash_of, item => low_half(weight_of(item)), 1)
    if has_high_halves(block, weight_of) {
      @add_block(block, hash_of, item => high_half(weight_of(item)), 1 << 32)
    }
  }
}

simd fn Tally.add_block<T>(
  edit self,
  block: [T],
  hash_of: fn(T) -> u64,
  half_of: fn(T) -> Half,
  unit: Unit,
) {
  require block.size <= max_block_size

  simd512.enable()
  var gathered: [RouteWeights; max_layers] = [[0; 256]; max_layers]
  var routes = [u8(0); 8 * strip_size], halves: [Half; strip_size] = [0; strip_size]

  // With `chunks` here, the compiler unrolls `gather` as if it were a vector, at half the speed.
  var start: Size = 0
  while start < block.size {
    invariant every layer in 0..max_layers { holds_at_most(gathered[layer], start) }

    strip = block[start..min(start + strip_size, block.size)]

    // Hashing has a loop of its own, so that it can be vectorized.
    for at, item in strip {
      routes.store_le64(8 * at, hash_of(item))
      halves[at] = half_of(item)
    }

    for layer in 0..@layers.size {
      gather(edit gathered[layer], routes, layer, halves[..strip.size], proof_only(start))
    }

    start += strip.size
  }

  for at, edit layer in @layers { layer.add_routes(gathered[at], unit) }
}

// Adds each half to the route that its item has in this layer.
fn gather(
  edit weights: RouteWeights,
  routes: [u8; 8 * strip_size],
  layer: Size,
  halves: [Half],
  earlier: ProofOnly<Int>,
) {
  require layer < max_layers, halves.size <= strip_size
  proved require earlier <= max_block_size and holds_at_most(weights, earlier)

  claim holds_at_most(weights, earlier + halves.size)

  for at, half in halves {
    // This is why the addition can't overflow. `earlier` counts the block's items before these.
    invariant holds_at_most(weights, earlier + at)

    weights[Int(routes[8 * at + layer])] += half
  }
}

// Whether no route has more weight, of either sign, than this many halves can add up to.
spec fn holds_at_most(weights: RouteWeights, halves: Int) -> Bool {
  every weight in weights { -halves * (1 << 31) <= weight <= halves * (1 << 31) }
}

simd fn has_high_halves<T>(block: [T], weight_of: fn(T) -> Int) -> Bool {
  var bits = 0
  for item in block { bits |= high_half(weight_of(item)) }
  bits != 0
}

// It's signed, so that a small negative weight has no high half.
inline fn low_half(weight: Int) -> Half { i32.wrap(weight) }

inline fn high_half(weight: Int) -> Half {
  claim weight == result * (1 << 32) + low_half(weight)

  (weight >> 32) + ((weight >> 31) & 1)
}

// Both tallies must have started as copies of the same one.
pub fn Tally.absorb(edit self, other: Tally) {
  if @layers.size != other.layers.size { panic("tallies of one plan differ in size") }
  for at, edit layer in @layers {
    if layer.moduli != other.layers[at].moduli { panic("tallies of one plan differ in moduli") }
    layer.absorb(other.layers[at])
  }
}
