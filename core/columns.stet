// A binary counter for each of a row's 512 bits, made of bit operations on whole rows.
import masks
import ./hashing { RouteRow }

pub const digits = 12

// Each row here has one digit of all the counters.
pub type Columns = [RouteRow; digits]

// Which counter: a lane of the row, and a bit of that lane.
pub type Lane = Int where 0 <= it < 16
pub type Bit = Int where 0 <= it < 32

// Rows are added 16 at a time.
pub type Row = Int where 0 <= it < 16

pub spec fn bit_of(word: u32, bit: Bit) -> Int {
  opaque

  claim 0 <= result <= 1
  claim if word == 0 { result == 0 }

  Int((word >> bit) & 1)
}

// The number that one counter shows.
pub spec fn reading(columns: Columns, lane: Lane, bit: Bit) -> Int {
  opaque

  claim result >= 0

  low_reading(columns, lane, bit, digits)
}

// The same, in its lowest few digits.
pub spec fn low_reading(columns: Columns, lane: Lane, bit: Bit, used: Int) -> Int {
  require 0 <= used <= digits
  decreases used

  claim result >= 0

  if used == 0 { return 0 }
  low_reading(columns, lane, bit, used - 1) + (bit_of(columns[used - 1][lane], bit) << (used - 1))
}

// One bit's counters in all the lanes, added up.
pub spec fn low_total(columns: Columns, used: Int, bit: Bit) -> Int {
  opaque

  require 0 <= used <= digits

  range_list(0, 16).sum(lane => low_reading(columns, lane, bit, used))
}

proof fn spells_out(columns: Columns, lane: Lane, bit: Bit) {
  claim reading(columns, lane, bit)
    == bit_of(columns[0][lane], bit)
      + 2 * bit_of(columns[1][lane], bit)
      + 4 * bit_of(columns[2][lane], bit)
      + 8 * bit_of(columns[3][lane], bit)
      + 16 * bit_of(columns[4][lane], bit)
      + 32 * bit_of(columns[5][lane], bit)
      + 64 * bit_of(columns[6][lane], bit)
      + 128 * bit_of(columns[7][lane], bit)
      + 256 * bit_of(columns[8][lane], bit)
      + 512 * bit_of(columns[9][lane], bit)
      + 1024 * bit_of(columns[10][lane], bit)
      + 2048 * bit_of(columns[11][lane], bit)
}

pub fn zeros() -> Columns {
  claim every lane in 0..16 {
    every bit in 0..32 { reading(result, lane, bit) == 0 }
  }

  [[0; 16]; digits]
}

// Adds 16 rows with a tree of carry-save adders, as in Harley and Seal's population count.
pub inline fn add_rows(edit columns: Columns, row_at: fn(Row) -> RouteRow) {
  // Each counter is right unless it overflows, which the caller has to rule out.
  claim every lane in 0..16 {
    every bit in 0..32 {
      sum = reading(old columns, lane, bit)
        + range_list(0, 16).sum(row => bit_of(row_at(row)[lane], bit))
      if reading(old columns, lane, bit) + 16 < 1 << digits { reading(columns, lane, bit) == sum }
    }
  }

  spec before = columns
  var low = [columns[0], columns[1], columns[2], columns[3]]
  twos = add_in_pairs<8>(edit low[0], row_at)
  fours = add_in_pairs<4>(edit low[1], at => twos[at % 8])
  eights = add_in_pairs<2>(edit low[2], at => fours[at % 4])
  var carry = add_two(edit low[3], eights[0], eights[1])
  (columns[0], columns[1], columns[2], columns[3]) = (low[0], low[1], low[2], low[3])
  prove every lane in 0..16 {
    every bit in 0..32 {
      reading(columns, lane, bit) + 16 * bit_of(carry[lane], bit)
        == reading(before, lane, bit) + range_list(0, 16).sum(row => bit_of(row_at(row)[lane], bit))
    }
  } by {
    spells_out(columns, lane, bit)
    spells_out(before, lane, bit)
  }

  ripple(edit columns, carry)
}

// Adds 16 to each counter whose bit is set in `sixteens`.
inline fn ripple(edit columns: Columns, sixteens: RouteRow) {
  claim every lane in 0..16 {
    every bit in 0..32 {
      sum = reading(old columns, lane, bit) + 16 * bit_of(sixteens[lane], bit)
      if sum < 1 << digits { reading(columns, lane, bit) == sum }
    }
  }

  var carry = sixteens
  for digit in 4..digits {
    invariant every lane in 0..16 {
      every bit in 0..32 {
        reading(columns, lane, bit) + (bit_of(carry[lane], bit) << digit)
          == reading(old columns, lane, bit) + 16 * bit_of(sixteens[lane], bit)
      }
    }

    spec before = columns
    spec carried = carry
    carry = add_two(edit columns[digit], carry, [0; 16])
    prove every lane in 0..16 {
      every bit in 0..32 {
        reading(columns, lane, bit) + (bit_of(carry[lane], bit) << (digit + 1))
          == reading(before, lane, bit) + (bit_of(carried[lane], bit) << digit)
      }
    } by {
      carries_on(
        before,
        columns,
        digit,
        lane,
        bit,
        bit_of(carried[lane], bit),
        bit_of(carry[lane], bit),
      )
    }
  }
}

proof fn carries_on(
  before: Columns,
  after: Columns,
  digit: Int,
  lane: Lane,
  bit: Bit,
  carried: Int,
  carry: Int,
) {
  require 0 <= digit < digits,
    every other in 0..digits { other == digit or after[other] == before[other] }
  require bit_of(after[digit][lane], bit) + 2 * carry == bit_of(before[digit][lane], bit) + carried

  claim reading(after, lane, bit) + (carry << (digit + 1))
    == reading(before, lane, bit) + (carried << digit)

  spells_out(before, lane, bit)
  spells_out(after, lane, bit)
}

// Adds `2 * n` rows to one digit, and returns the carries.
inline fn add_in_pairs<n>(edit digit: RouteRow, row_at: fn(Row) -> RouteRow) -> [RouteRow; n] {
  require n <= 8

  claim every lane in 0..16 {
    every bit in 0..32 {
      bit_of(digit[lane], bit) + 2 * range_list(0, n).sum(at => bit_of(result[at][lane], bit))
        == bit_of((old digit)[lane], bit)
          + range_list(0, 2 * n).sum(at => bit_of(row_at(at)[lane], bit))
    }
  }

  var carries = [[u32(0); 16]; n]
  for done in 0..n {
    invariant every lane in 0..16 {
      every bit in 0..32 {
        bit_of(digit[lane], bit) + 2 * range_list(0, done).sum(at => bit_of(carries[at][lane], bit))
          == bit_of((old digit)[lane], bit)
            + range_list(0, 2 * done).sum(at => bit_of(row_at(at)[lane], bit))
      }
    }

    carries[done] = add_two(edit digit, row_at(2 * done), row_at(2 * done + 1))
  }

  carries
}

// Adds two rows to one digit, and returns the carries.
inline fn add_two(edit digit: RouteRow, a: RouteRow, b: RouteRow) -> RouteRow {
  claim every lane in 0..16 {
    every bit in 0..32 {
      bit_of(digit[lane], bit) + 2 * bit_of(result[lane], bit)
        == bit_of((old digit)[lane], bit) + bit_of(a[lane], bit) + bit_of(b[lane], bit)
    }
  }

  var carries = [u32(0); 16]
  for k in 0..16 {
    carries[k] = (digit[k] & a[k]) | (digit[k] & b[k]) | (a[k] & b[k])
    digit[k] ^= a[k] ^ b[k]
  }

  carries
}

// Adds up one bit's counters in all 16 lanes.
pub inline fn times_set(columns: Columns, used: Size, bit: Size) -> Int {
  require used <= digits, bit < 32

  claim result == low_total(columns, used, bit)

  var count = 0
  for digit, row in columns[..used] {
    invariant count == range_list(0, 16).sum(lane => low_reading(columns, lane, bit, digit))

    lanes = masks.bitmask_x16(k => (row[k] & (u32(1) << bit)) != 0)
    prove every k in 0..16 { Int((lanes >> k) & 1) == bit_of(row[k], bit) } by {
      tests_bit(row[k], bit)
    }

    proof adds_digit(columns, digit, bit, lanes)
    count += lanes.count_ones() << digit
  }

  count
}

proof fn tests_bit(word: u32, bit: Bit) {
  claim bit_of(word, bit) == Int((word & (u32(1) << bit)) != 0)
}

proof fn counts_ones(mask: u16) {
  claim mask.count_ones() == range_list(0, 16).sum(k => Int((mask >> k) & 1))
}

proof fn adds_digit(columns: Columns, digit: Int, bit: Bit, lanes: u16) {
  require 0 <= digit < digits
  require every k in 0..16 { Int((lanes >> k) & 1) == bit_of(columns[digit][k], bit) }

  claim range_list(0, 16).sum(lane => low_reading(columns, lane, bit, digit + 1))
    == range_list(0, 16).sum(lane => low_reading(columns, lane, bit, digit))
      + (lanes.count_ones() << digit)

  counts_ones(lanes)
  sum_same(range_list(0, 16), k => Int((lanes >> k) & 1), k => bit_of(columns[digit][k], bit))
  sum_scaled(
    range_list(0, 16),
    1 << digit,
    k => bit_of(columns[digit][k], bit),
    k => bit_of(columns[digit][k], bit) << digit,
  )
  prove every lane in 0..16 {
    low_reading(columns, lane, bit, digit + 1)
      == low_reading(columns, lane, bit, digit) + (bit_of(columns[digit][lane], bit) << digit)
  }
}

// A counter that's below a power of two has nothing in its higher digits.
pub proof fn ignores_high_digits(columns: Columns, lane: Lane, bit: Bit, used: Int) {
  require 0 <= used <= digits, reading(columns, lane, bit) < 1 << used

  claim low_reading(columns, lane, bit, used) == reading(columns, lane, bit)
}
