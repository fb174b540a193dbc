// Why a tally's buckets go on holding the remainders of its exact sums.
part of tally

pub proof fn remainders_add(a: Int, b: Int, modulus: Int) {
  require modulus > 0

  claim remainder(b, modulus) == b.floor_mod(modulus)
  claim remainder(a + b, modulus) == (remainder(a, modulus) + remainder(b, modulus)) % modulus
}

proof fn routed_by_byte(hash: u64, at: LayerNumber, check: Lane, bucket: Bucket, weight: Int) {
  claim contribution(16 * at + 4 * check + bucket, hash, weight)
    == if bucket == bucket_of(hash.le_bytes()[at], check) { weight } else { 0 }

  prove ((hash >> (8 * at + 2 * check)) & 3) == bucket_of(hash.le_bytes()[at], check)
}

proof fn same_remainders_are_same_layers(a: Tally, b: Tally) {
  require a.is_like(b)

  claim a.has_same_remainders(b) == (a.layers == b.layers)

  if a.has_same_remainders(b) {
    prove every at in 0..a.layers.size { a.layers[at] == b.layers[at] } by {
      prove every check in 0..4 {
        every bucket in 0..4 {
          a.layers[at].sum(check, bucket) == b.layers[at].sum(check, bucket)
        }
      } by {
        // Both hold the remainder that their exact sums share.
        holds_remainder(a, 16 * at + 4 * check + bucket)
        holds_remainder(b, 16 * at + 4 * check + bucket)
      }

      layer.same_sums_are_same_layer(a.layers[at], b.layers[at])
    }
  }
}

proof fn holds_remainder(tally: Tally, cell: Cell) {
  require cell < tally.cells()

  claim tally.layers[cell / 16].sum(cell / 4 % 4, cell % 4)
    == remainder(tally.exact(cell), tally.modulus(cell))
}

pub proof fn buckets_are_remainders(tally: Tally, buckets: [[u64; 4]], cell: Cell) {
  require tally.has_buckets(buckets), cell < tally.cells()

  claim remainder(sum_in(buckets, cell), tally.modulus(cell))
    == remainder(tally.exact(cell), tally.modulus(cell))
}
