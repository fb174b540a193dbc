// The words in which the claims say what belongs in a bucket. Nothing here runs.
//
// A cell is one bucket of one check. They're numbered through all the layers, with 4 in a check and
// 16 in a layer.
import ../configuration { max_layers }

pub type Cell = Int where 0 <= it < 16 * max_layers

// Where a cell's check has its two bits in a hash.
pub spec fn first_bit(cell: Cell) -> Int { 2 * (cell / 4) }

// What a record with this hash and weight adds to a cell.
pub spec fn contribution(cell: Cell, hash: u64, weight: Int) -> Int {
  opaque

  claim if weight == 0 { result == 0 }

  if ((hash >> first_bit(cell)) & 3) == cell % 4 { weight } else { 0 }
}

// What some records add to one bucket of a check. It takes the weights of them all, of those that
// have the check's low bit set, of those that have its high bit, and of those that have both.
pub spec fn bucket_sum(bucket: Int, all: Int, low: Int, high: Int, both: Int) -> Int {
  match bucket {
    0 => all - low - high + both
    1 => low - both
    2 => high - both
    else => both
  }
}

// What a digit stands for in its place.
pub spec fn scaled(digit: Int, place: Int) -> Int {
  match place {
    0 => digit
    1 => digit * (1 << 16)
    2 => digit * (1 << 32)
    3 => digit * (1 << 48)
    4 => digit * (1 << 64)
    else => digit * (1 << 80)
  }
}
