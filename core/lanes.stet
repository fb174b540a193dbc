// Modular arithmetic on four 16-bit lanes of one word. Each lane has a modulus of its own.

pub type Lane = Int where 0 <= it < 4

// A modulus has 15 bits, so that two residues add up without a carry into the next lane.
pub type Modulus = Int where 1 << 14 < it < 1 << 15

const top_bits: u64 = 0x8000_8000_8000_8000

pub fn get(word: u64, lane: Lane) -> Int { Int((word >> (16 * lane)) & 0xffff) }

pub fn pack(a: u16, b: u16, c: u16, d: u16) -> u64 {
  claim get(result, 0) == a and get(result, 1) == b and get(result, 2) == c and get(result, 3) == d

  u64(a) | (u64(b) << 16) | (u64(c) << 32) | (u64(d) << 48)
}

// A word that has `number` in one lane, and 0 in the others.
pub fn only(lane: Lane, number: u16) -> u64 {
  claim every other in 0..4 {
    get(result, other) == if other == lane { Int(number) } else { 0 }
  }

  u64(number) << (16 * lane)
}

// Whether each lane of `moduli` is a Modulus, and the same lane of `word` is less than it.
pub spec fn is_reduced(word: u64, moduli: u64) -> Bool {
  every lane in 0..4 {
    1 << 14 < get(moduli, lane) < 1 << 15 and get(word, lane) < get(moduli, lane)
  }
}

// Does four modular additions at once. Nothing wraps if both words are reduced.
pub fn add(a: u64, b: u64, moduli: u64) -> u64 {
  spec are_reduced = is_reduced(a, moduli) and is_reduced(b, moduli)
  claim if are_reduced { is_reduced(result, moduli) }
  claim if are_reduced {
    every lane in 0..4 {
      get(result, lane) == (get(a, lane) + get(b, lane)) % get(moduli, lane)
    }
  }

  proof if are_reduced { adds_without_carries(a, b) }
  sums = a +% b

  // Adding 2^15 - modulus to a lane sets its top bit exactly if it has reached its modulus.
  proof if are_reduced {
    subtracts_without_borrows(top_bits, moduli)
    adds_without_carries(sums, top_bits -% moduli)
  }

  excess = keep_flagged(moduli, sums +% (top_bits -% moduli))

  proof if are_reduced { subtracts_without_borrows(sums, excess) }
  sums -% excess
}

// Clears each lane of `word` unless the same lane of `flags` has its top bit set.
fn keep_flagged(word: u64, flags: u64) -> u64 {
  claim every lane in 0..4 {
    get(result, lane) == if get(flags, lane) >= 1 << 15 { get(word, lane) } else { 0 }
  }

  word & (((flags & top_bits) >> 15) * 0xffff)
}

proof fn adds_without_carries(a: u64, b: u64) {
  require every lane in 0..4 { get(a, lane) + get(b, lane) <= 0xffff }

  claim a + b <= u64.max_value()
  claim every lane in 0..4 { get(a +% b, lane) == get(a, lane) + get(b, lane) }
}

proof fn subtracts_without_borrows(a: u64, b: u64) {
  require every lane in 0..4 { get(a, lane) >= get(b, lane) }

  claim a >= b
  claim every lane in 0..4 { get(a -% b, lane) == get(a, lane) - get(b, lane) }
}
