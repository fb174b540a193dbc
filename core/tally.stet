// The buckets on one side of a stage.
import random
import ./configuration { Configuration, max_layers }
import ./lanes { Modulus }
import ./layer { Layer }
import ./primes

pub type Tally { layers: List<Layer> } where layers.size <= max_layers

pub fn Tally.new(configuration: Configuration, edit rng: random.Rng) -> Tally {
  var layers = List<Layer>()
  for _ in 0..configuration.layers {
    var moduli: [Modulus; 4] = [primes.pool[0]; 4]
    for edit modulus in moduli { modulus = primes.pool[rng.below(primes.pool.size)] }
    layers.push(Layer.new(moduli))
  }

  Tally { layers }
}

// Each layer takes its route from a different byte of the hash.
pub fn Tally.add(edit self, hash: u64, weight: i128) {
  routes = hash.le_bytes()
  for at, edit layer in @layers { layer.add(routes[at], weight) }
}

pub fn Tally.add_all<T>(edit self, items: [T], hash_of: fn(T) -> u64, weight_of: fn(T) -> Int) {
  for item in items { @add(hash_of(item), weight_of(item)) }
}

// Both tallies must have started as copies of the same one.
pub fn Tally.absorb(edit self, other: Tally) {
  require @layers.size == other.layers.size

  for at, edit layer in @layers { layer.absorb(other.layers[at]) }
}
