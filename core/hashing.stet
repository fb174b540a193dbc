// Seeded hashes, whose bytes route a record through the layers.
import random
import ./configuration { Configuration }
import ./feeder { BlockIndex, block_size }
import ./records { Record }
import ./specs/cell { Cell, contribution }

// The hashes of a block of records, as rows for vector code.
pub type Hashes = [[u64; 8]; block_size / 8]

// One half of each of 16 hashes, which routes those records through four layers.
pub type RouteRow = [u32; 16]

pub type Hasher { key_mixer: Mixer, value_mixer: Mixer }

pub fn Hasher.new(configuration: Configuration, edit rng: random.Rng) -> Hasher {
  // A round doesn't spread a difference in the top bit, and for one seed in 2^31 the next round
  // hands it back there. Even then, four rounds mix the low half of the hash, but they leave the
  // high half tied to it. So a plan that uses both halves needs five.
  has_fifth_round = configuration.layers > 4
  key_mixer = Mixer.new(has_fifth_round, edit rng)
  Hasher { key_mixer, value_mixer: Mixer.new(has_fifth_round, edit rng) }
}

pub inline fn Hasher.of_key(self, key: Int) -> u64 { @key_mixer.mix(u64.wrap(key)) }

// The key's hash goes in both before and after the mixer, as in the XEX cipher mode. If it only
// went in before, two keys with close hashes would give a whole range of values the same hashes.
pub inline fn Hasher.of_pair(self, key: Int, value: Int) -> u64 {
  key_hash = @of_key(key)
  @value_mixer.mix(key_hash ^ u64.wrap(value)) ^ key_hash
}

pub spec fn Hasher.key_hash(self, key: Int) -> u64 {
  opaque

  // A proof's numbers have no limit, but no key is beyond these.
  if Int.min_value() <= key <= Int.max_value() { @of_key(key) } else { 0 }
}

pub spec fn Hasher.record_hash(self, record: Record) -> u64 {
  opaque

  @of_pair(record.key, record.value)
}

// What some records add to a cell in a sort or a merge, which counts them whole.
pub spec fn Hasher.counted(self, records: [Record], cell: Cell) -> Int {
  records.sum(record => contribution(cell, @record_hash(record), 1))
}

// What they add in a grouping, where a record's key picks the buckets for its value.
pub spec fn Hasher.added(self, records: [Record], cell: Cell) -> Int {
  records.sum(record => contribution(cell, @key_hash(record.key), record.value))
}

pub proof fn order_is_ignored(hasher: Hasher, a: [Record], b: [Record], cell: Cell) {
  require is_permutation(a, b)

  claim hasher.counted(a, cell) == hasher.counted(b, cell)
  claim hasher.added(a, cell) == hasher.added(b, cell)
}

// Does `of_key` for a block of keys.
pub inline fn Hasher.of_keys(self, key_at: fn(BlockIndex) -> Int) -> Hashes {
  claim every at in 0..block_size { result[at / 8][at % 8] == @key_hash(key_at(at)) }

  var hashes: Hashes = [[0; 8]; block_size / 8]
  for row in 0..block_size / 8 {
    for k in 0..8 { hashes[row][k] = u64.wrap(key_at(8 * row + k)) }
  }

  @key_mixer.mix_all(edit hashes)
  hashes
}

// Does `of_pair` for a block of records.
pub inline fn Hasher.of_pairs(self, block: [Record]) -> Hashes {
  require block.size == block_size

  claim every at in 0..block_size { result[at / 8][at % 8] == @record_hash(block[at]) }

  key_hashes = @of_keys(at => block[at].key)
  var hashes = key_hashes
  for row in 0..block_size / 8 {
    for k in 0..8 { hashes[row][k] ^= u64.wrap(block[8 * row + k].value) }
  }

  @value_mixer.mix_all(edit hashes)
  for row in 0..block_size / 8 {
    for k in 0..8 { hashes[row][k] ^= key_hashes[row][k] }
  }

  prove every at in 0..block_size { hashes[at / 8][at % 8] == @record_hash(block[at]) } by {
    spells_out(self, block[at])
  }

  hashes
}

proof fn spells_out(hasher: Hasher, record: Record) {
  key_hash = hasher.key_hash(record.key)
  claim hasher.record_hash(record)
    == hasher.value_mixer.mixed(key_hash ^ u64.wrap(record.value)) ^ key_hash
}

pub spec fn half_of(hash: u64, is_high: Bool) -> u32 {
  u32.wrap(if is_high { hash >> 32 } else { hash })
}

// The low or the high halves of 16 of the hashes.
pub inline fn route_row(hashes: Hashes, row: Size, is_high: Bool) -> RouteRow {
  require row < block_size / 16

  claim every k in 0..16 {
    result[k] == half_of(hashes[2 * row + k / 8][k % 8], is_high)
  }

  shift = if is_high { 32 } else { 0 }
  var routes = [u32(0); 16]
  for k in 0..8 { routes[k] = u32.wrap(hashes[2 * row][k] >> shift) }
  for k in 0..8 { routes[8 + k] = u32.wrap(hashes[2 * row + 1][k] >> shift) }
  routes
}

// A permutation of the 64-bit words. Its multipliers come from the seed too, since fixed ones have
// pairs of inputs that they mix badly under every seed.
type Mixer { mask: u64, multipliers: [u64; 5], has_fifth_round: Bool }

fn Mixer.new(has_fifth_round: Bool, edit rng: random.Rng) -> Mixer {
  var multipliers = [u64(0); 5]
  for edit multiplier in multipliers { multiplier = rng.next() | 1 }
  Mixer { mask: rng.next(), multipliers, has_fifth_round }
}

inline fn Mixer.mix(self, word: u64) -> u64 {
  var mixed = word ^ @mask
  for round in 0..4 { mixed = stir(mixed, @multipliers[round]) }
  if @has_fifth_round { stir(mixed, @multipliers[4]) } else { mixed }
}

// This keeps the multiplications out of the callers' proofs.
spec fn Mixer.mixed(self, word: u64) -> u64 {
  opaque

  @mix(word)
}

// Does `mix` a round at a time for a whole block. A vector multiplication is slow to finish, so one
// row at a time would leave the multiplier idle.
inline fn Mixer.mix_all(self, edit words: Hashes) {
  claim every row in 0..block_size / 8 {
    every k in 0..8 { words[row][k] == @mixed((old words)[row][k]) }
  }

  for row in 0..block_size / 8 {
    for k in 0..8 { words[row][k] ^= @mask }
  }

  for round in 0..4 { stir_all(edit words, @multipliers[round]) }
  if @has_fifth_round { stir_all(edit words, @multipliers[4]) }
}

// One round.
inline fn stir(word: u64, multiplier: u64) -> u64 {
  product = word *% multiplier
  product ^ (product >> 32)
}

inline fn stir_all(edit words: Hashes, multiplier: u64) {
  claim every row in 0..block_size / 8 {
    every k in 0..8 { words[row][k] == stir((old words)[row][k], multiplier) }
  }

  for row in 0..block_size / 8 {
    for k in 0..8 { words[row][k] = stir(words[row][k], multiplier) }
  }
}
