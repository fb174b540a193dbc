// The buckets on one side of a stage. `add` is the plain way to fill them, which the counter and
// the adder are tested against.
import random
import ./configuration { Configuration, max_layers }
import ./lanes { Modulus }
import ./layer { BitSum, BitSums, Layer, Place }
import ./primes

pub type LayerNumber = Int where 0 <= it < max_layers

pub type Tally { pub readonly layers: List<Layer> } where layers.size <= max_layers

pub fn Tally.new(configuration: Configuration, edit rng: random.Rng) -> Tally {
  var layers = List<Layer>()
  for _ in 0..configuration.layers {
    var moduli: [Modulus; 4] = [primes.pool[0]; 4]
    for edit modulus in moduli { modulus = primes.pool[rng.below(primes.pool.size)] }
    layers.push(Layer.new(moduli))
  }

  Tally { layers }
}

// Each layer takes its route from a different byte of the hash.
pub fn Tally.add(edit self, hash: u64, weight: i128) {
  routes = hash.le_bytes()
  for at, edit layer in @layers { layer.add(routes[at], weight) }
}

// How many halves of a hash the layers use.
pub fn Tally.halves(self) -> Size { @layers.size.ceil_div(4) }

// Does what `Layer.add_bit_sums` does for each layer, given its number.
pub inline fn Tally.add_bit_sums(
  edit self,
  all: BitSum,
  place: Place,
  sums_of: fn(LayerNumber) -> BitSums,
) {
  for at, edit layer in @layers { layer.add_bit_sums(all, sums_of(at), place) }
}

// Both tallies must have started as copies of the same one.
pub fn Tally.absorb(edit self, other: Tally) {
  if @layers.size != other.layers.size { panic("tallies of one plan differ in size") }
  for at, edit layer in @layers {
    if layer.moduli != other.layers[at].moduli { panic("tallies of one plan differ in moduli") }
    layer.absorb(other.layers[at])
  }
}
