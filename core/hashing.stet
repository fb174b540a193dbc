// Seeded hashes, whose bytes route a record through the layers.
import random

pub type Hasher { key_mixer: Mixer, value_mixer: Mixer }

pub fn Hasher.new(edit rng: random.Rng) -> Hasher {
  key_mixer = Mixer.new(edit rng)
  Hasher { key_mixer, value_mixer: Mixer.new(edit rng) }
}

pub inline fn Hasher.of_key(self, key: Int) -> u64 { @key_mixer.mix(u64.wrap(key)) }

pub inline fn Hasher.of_pair(self, key: Int, value: Int) -> u64 {
  @value_mixer.mix(@of_key(key) ^ u64.wrap(value))
}

// A permutation of the 64-bit words. Its multipliers come from the seed too, since fixed ones have
// pairs of inputs that they mix badly under every seed.
type Mixer { mask: u64, multipliers: [u64; 3] }

fn Mixer.new(edit rng: random.Rng) -> Mixer {
  var multipliers = [u64(0); 3]
  for edit multiplier in multipliers { multiplier = rng.next() | 1 }
  Mixer { mask: rng.next(), multipliers }
}

inline fn Mixer.mix(self, word: u64) -> u64 {
  var mixed = word ^ @mask
  for round in 0..3 {
    mixed *%= @multipliers[round]
    mixed ^= mixed >> 32
  }

  mixed
}
