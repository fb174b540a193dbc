// A layer is four independent checks that run side by side.
//
// A check has a modulus and four buckets, and adds each record's weight to one of the buckets. A
// record's route is a byte of its hash, whose four pairs of bits pick its bucket in each check.
import ./lanes { Lane, Modulus }

pub type Bucket = Int where 0 <= it < 4

// The exact weight that has gathered on each route, and has yet to be added to a layer.
pub type RouteWeights = [Int; 256]

// What a route's weight of 1 stands for.
pub type Unit = Int where 1 <= it <= 1 << 32

// The most that a route may gather, so that all 256 of them can be added up in an Int.
pub const max_route_weight = 1 << 54

// Each word is one bucket of all four checks, with a lane for each check.
pub type Layer { pub readonly moduli: u64, pub readonly buckets: [u64; 4] }
  claim every bucket in 0..4 { lanes.is_reduced(@buckets[bucket], @moduli) }

pub fn Layer.new(moduli: [Modulus; 4]) -> Layer {
  claim every check in 0..4 { result.modulus(check) == moduli[check] }
  claim every bucket in 0..4 { result.buckets[bucket] == 0 }

  Layer {
    moduli: lanes.pack(u16(moduli[0]), u16(moduli[1]), u16(moduli[2]), u16(moduli[3])),
    buckets: [0; 4],
  }
}

pub fn Layer.modulus(self, check: Lane) -> Int { lanes.get(@moduli, check) }

pub fn Layer.sum(self, check: Lane, bucket: Bucket) -> Int { lanes.get(@buckets[bucket], check) }

pub spec fn Layer.sum_with(self, check: Lane, bucket: Bucket, weight: i128) -> Int {
  (@sum(check, bucket) + Int(weight.floor_mod(@modulus(check)))) % @modulus(check)
}

fn bucket_of(route: u8, check: Lane) -> Bucket { Int((route >> (2 * check)) & 3) }

// Adds one record's weight to each check.
pub fn Layer.add(edit self, route: u8, weight: i128) {
  claim @moduli == old @moduli
  claim every check in 0..4 {
    every bucket in 0..4 {
      @sum(check, bucket)
        == if bucket == bucket_of(route, check) {
          (old self).sum_with(check, bucket, weight)
        } else {
          (old self).sum(check, bucket)
        }
    }
  }

  @add_to_bucket(0, bucket_of(route, 0), weight)
  @add_to_bucket(1, bucket_of(route, 1), weight)
  @add_to_bucket(2, bucket_of(route, 2), weight)
  @add_to_bucket(3, bucket_of(route, 3), weight)
}

// Adds every route's weight times `unit`, with 16 divisions in all.
pub fn Layer.add_routes(edit self, weights: RouteWeights, unit: Unit) {
  proved require every weight in weights { -max_route_weight <= weight <= max_route_weight }

  // Two checks look only at a route's low four bits, and the other two at its high four.
  var by_low = [0; 16], by_high = [0; 16]
  for high in 0..16 {
    for low in 0..16 {
      by_low[low] += weights[16 * high + low]
      by_high[high] += weights[16 * high + low]
    }
  }

  @add_to_two_checks(0, by_low, unit)
  @add_to_two_checks(2, by_high, unit)
}

fn Layer.add_to_two_checks(edit self, first: Lane, weights: [Int; 16], unit: Unit) {
  require first < 3

  for bucket in 0..4 {
    var column: i128 = 0, row: i128 = 0
    for other in 0..4 {
      column += weights[4 * other + bucket]
      row += weights[4 * bucket + other]
    }

    @add_to_bucket(first, bucket, column * unit)
    @add_to_bucket(first + 1, bucket, row * unit)
  }
}

pub fn Layer.add_to_bucket(edit self, check: Lane, bucket: Bucket, weight: i128) {
  claim @moduli == old @moduli
  claim every c in 0..4 {
    every b in 0..4 {
      @sum(c, b)
        == if c == check and b == bucket {
          (old self).sum_with(c, b, weight)
        } else {
          (old self).sum(c, b)
        }
    }
  }

  residue = u16(weight.floor_mod(@modulus(check)))
  @buckets[bucket] = lanes.add(@buckets[bucket], lanes.only(check, residue), @moduli)
}

// Adds all that another layer has been given, with one packed addition for each bucket.
pub fn Layer.absorb(edit self, other: Layer) {
  require @moduli == other.moduli

  claim @moduli == old @moduli
  claim every check in 0..4 {
    every bucket in 0..4 {
      both = (old self).sum(check, bucket) + other.sum(check, bucket)
      @sum(check, bucket) == both % @modulus(check)
    }
  }

  for bucket in 0..4 {
    @buckets[bucket] = lanes.add(@buckets[bucket], other.buckets[bucket], @moduli)
  }
}
