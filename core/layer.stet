// A layer is four independent checks that run side by side.
//
// A check has a modulus and four buckets, and adds each record's weight to one of the buckets. A
// record's route is a byte of its hash, whose four pairs of bits pick its bucket in each check.
import ./lanes { Lane, Modulus }
import ./specs/cell { bucket_sum, scaled }

pub type Bucket = Int where 0 <= it < 4

// The weights of many records, added up by their routes' bits. The first eight sums are of the
// records that have each bit set, and the last four of those that have both of a check's bits set.
pub type BitSums = [BitSum; 12]
pub type BitSum = Int where -(1 << 32) <= it <= 1 << 32

// The place of a 16-bit digit in a weight. An Int can need five, since the digits are signed.
pub type Place = Int where 0 <= it < places
pub const places = 5

// Each word is one bucket of all four checks, with a lane for each check.
pub type Layer { pub readonly moduli: u64, pub readonly buckets: [u64; 4] }
  claim every bucket in 0..4 { lanes.is_reduced(@buckets[bucket], @moduli) }

pub fn Layer.new(moduli: [Modulus; 4]) -> Layer {
  claim every check in 0..4 { result.modulus(check) == moduli[check] }
  claim every bucket in 0..4 { result.buckets[bucket] == 0 }

  Layer {
    moduli: lanes.pack(u16(moduli[0]), u16(moduli[1]), u16(moduli[2]), u16(moduli[3])),
    buckets: [0; 4],
  }
}

// The same checks with other sums, or none if one of those isn't less than its modulus.
pub fn Layer.with_buckets(self, buckets: [u64; 4]) -> Layer? {
  claim (result is not none) == @can_hold(buckets)
  claim if result is some(layer) { layer.moduli == @moduli and layer.buckets == buckets }

  for bucket in 0..4 {
    for check in 0..4 {
      if lanes.get(buckets[bucket], check) >= @modulus(check) { return none }
    }
  }

  Layer { moduli: @moduli, buckets }
}

pub spec fn Layer.can_hold(self, buckets: [u64; 4]) -> Bool {
  every bucket in 0..4 { lanes.is_reduced(buckets[bucket], @moduli) }
}

pub fn Layer.modulus(self, check: Lane) -> Int { lanes.get(@moduli, check) }

pub fn Layer.sum(self, check: Lane, bucket: Bucket) -> Int { lanes.get(@buckets[bucket], check) }

pub spec fn Layer.sum_with(self, check: Lane, bucket: Bucket, weight: i128) -> Int {
  (@sum(check, bucket) + Int(weight.floor_mod(@modulus(check)))) % @modulus(check)
}

pub fn bucket_of(route: u8, check: Lane) -> Bucket { Int((route >> (2 * check)) & 3) }

// Adds one record's weight to each check.
pub fn Layer.add(edit self, route: u8, weight: i128) {
  claim @moduli == old @moduli
  claim every check in 0..4 {
    every bucket in 0..4 {
      @sum(check, bucket)
        == if bucket == bucket_of(route, check) {
          (old self).sum_with(check, bucket, weight)
        } else {
          (old self).sum(check, bucket)
        }
    }
  }

  @add_to_bucket(0, bucket_of(route, 0), weight)
  @add_to_bucket(1, bucket_of(route, 1), weight)
  @add_to_bucket(2, bucket_of(route, 2), weight)
  @add_to_bucket(3, bucket_of(route, 3), weight)
}

// What the records behind some bit sums add to a bucket.
pub spec fn contribution_of_sums(all: Int, sums: BitSums, check: Lane, bucket: Bucket) -> Int {
  bucket_sum(bucket, all, sums[2 * check], sums[2 * check + 1], sums[8 + check])
}

// Does what `add` would for each of many records, whose weights add up to `all`. A weight of 1
// stands for 2^(16 * place).
pub fn Layer.add_bit_sums(edit self, all: BitSum, sums: BitSums, place: Place) {
  claim @moduli == old @moduli
  claim every check in 0..4 {
    every bucket in 0..4 {
      added =
        scaled(contribution_of_sums(all, sums, check, bucket), place).floor_mod(@modulus(check))
      @sum(check, bucket) == ((old self).sum(check, bucket) + added) % @modulus(check)
    }
  }

  prove lanes.is_reduced(@buckets[0], @moduli)
  first = residues(all, sums, place, 0, @modulus(0))
  second = residues(all, sums, place, 1, @modulus(1))
  third = residues(all, sums, place, 2, @modulus(2))
  fourth = residues(all, sums, place, 3, @modulus(3))
  for bucket in 0..4 {
    packed = lanes.pack(first[bucket], second[bucket], third[bucket], fourth[bucket])
    @buckets[bucket] = lanes.add(@buckets[bucket], packed, @moduli)
  }
}

// What those records add to each of one check's buckets.
fn residues(all: BitSum, sums: BitSums, place: Place, check: Lane, modulus: Modulus) -> [u16; 4] {
  claim every bucket in 0..4 { result[bucket] < modulus }
  claim every bucket in 0..4 {
    result[bucket]
      == scaled(contribution_of_sums(all, sums, check, bucket), place).floor_mod(modulus)
  }

  var unit: u16 = 1
  for done in 0..place {
    invariant unit == scaled(1, done).floor_mod(modulus)

    unit = u16((Int(unit) << 16) % modulus)
  }

  both = sums[8 + check]
  only_low = sums[2 * check] - both
  only_high = sums[2 * check + 1] - both
  neither = all - only_low - only_high - both

  proof {
    scales_by_unit(neither, unit, place, modulus)
    scales_by_unit(only_low, unit, place, modulus)
    scales_by_unit(only_high, unit, place, modulus)
    scales_by_unit(both, unit, place, modulus)
  }

  // Adding a multiple of the modulus saves a branch on each sum's sign.
  offset = modulus << 38
  [
    u16((neither * unit + offset) % modulus),
    u16((only_low * unit + offset) % modulus),
    u16((only_high * unit + offset) % modulus),
    u16((both * unit + offset) % modulus),
  ]
}

proof fn scales_by_unit(sum: Int, unit: Int, place: Place, modulus: Modulus) {
  require -(1 << 35) <= sum <= 1 << 35, unit == scaled(1, place).floor_mod(modulus)

  claim (sum * unit + modulus * (1 << 38)) % modulus == scaled(sum, place).floor_mod(modulus)
}

fn Layer.add_to_bucket(edit self, check: Lane, bucket: Bucket, weight: i128) {
  claim @moduli == old @moduli
  claim every c in 0..4 {
    every b in 0..4 {
      @sum(c, b)
        == if c == check and b == bucket {
          (old self).sum_with(c, b, weight)
        } else {
          (old self).sum(c, b)
        }
    }
  }

  residue = u16(weight.floor_mod(@modulus(check)))
  @buckets[bucket] = lanes.add(@buckets[bucket], lanes.only(check, residue), @moduli)
}

// Adds all that another layer has been given, with one packed addition for each bucket.
pub fn Layer.absorb(edit self, other: Layer) {
  require @moduli == other.moduli

  claim @moduli == old @moduli
  claim every check in 0..4 {
    every bucket in 0..4 {
      both = (old self).sum(check, bucket) + other.sum(check, bucket)
      @sum(check, bucket) == both % @modulus(check)
    }
  }

  for bucket in 0..4 {
    @buckets[bucket] = lanes.add(@buckets[bucket], other.buckets[bucket], @moduli)
  }
}

pub proof fn same_sums_are_same_layer(a: Layer, b: Layer) {
  require a.moduli == b.moduli
  require every check in 0..4 {
    every bucket in 0..4 { a.sum(check, bucket) == b.sum(check, bucket) }
  }

  claim a == b
}
