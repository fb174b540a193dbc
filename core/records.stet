// Stages group and order records by `key`. A grouping adds up their values, while a sort or a
// merge has to keep each value with its key.
pub data Record { key: Int, value: Int }

// One line of a grouping's answer. `sum` is wide enough for the exact total of any values.
pub data Total { key: Int, sum: i128 }

// What a sequence can be made of, if its order is to be checked.
pub trait Keyed { order_key(self) -> Int uses nothing }

pub Record is Keyed {
  fn order_key(self) -> Int { @key }
}

pub Total is Keyed {
  fn order_key(self) -> Int { @key }
}

pub Int is Keyed {
  fn order_key(self) -> Int { self }
}

pub spec fn keys_of<T: Keyed>(items: [T]) -> [Int] { items.map(item => item.order_key()) }

// Whether no key is less than the one before it.
pub spec fn is_rising(records: [Record]) -> Bool {
  every at in 1..records.size { records[at - 1].key <= records[at].key }
}

// These three make rows for vector code.
pub inline fn keys_at(records: [Record], at: Size) -> [Int; 8] {
  require at + 8 <= records.size

  claim every k in 0..8 { result[k] == records[at + k].key }

  var keys = [0; 8]
  for k in 0..8 { keys[k] = records[at + k].key }
  keys
}

pub inline fn values_at(records: [Record], at: Size) -> [Int; 8] {
  require at + 8 <= records.size

  claim every k in 0..8 { result[k] == records[at + k].value }

  var values = [0; 8]
  for k in 0..8 { values[k] = records[at + k].value }
  values
}

// The key before each of `keys`, given the row before them.
pub inline fn keys_before(keys: [Int; 8], earlier: [Int; 8]) -> [Int; 8] {
  [earlier[7], keys[0], keys[1], keys[2], keys[3], keys[4], keys[5], keys[6]]
}
