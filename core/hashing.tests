// The miss probabilities suppose that two different records share a bucket in a quarter of the
// checks, independently. These tests try the near twins that a weak hash would keep together.

const seeds = 4096

// Each limit is about six standard deviations from the mean.
fn expect_unrelated(difference_of: fn(Hasher) -> u64) {
  var rng = random.new(1), same_bucket = [0; 32], same_route = [0; 8]
  for _ in 0..seeds {
    difference = difference_of(Hasher.new(edit rng))
    for check in 0..32 {
      same_bucket[check] += Int(((difference >> (2 * check)) & 3) == 0)
    }

    for layer, byte in difference.le_bytes() { same_route[layer] += Int(byte == 0) }
  }

  expect same_bucket.all(count => (count - seeds / 4).abs() < 166)
  expect same_route.all(count => count < seeds / 256 + 24)
}

test "keys that differ in a bit or two go their own ways" {
  bit = u64(1) << each(0..64)
  twin = Int.wrap(each(bit, bit | bit.rotate_left(32)))
  expect_unrelated(hasher => hasher.of_key(0) ^ hasher.of_key(twin))
}

test "records that differ in a bit of the key, the value or both go their own ways" {
  bit = Int.wrap(u64(1) << each(0..64))
  (key, value) = each((bit, 0), (0, bit), (bit, bit))
  expect_unrelated(hasher => hasher.of_pair(0, 0) ^ hasher.of_pair(key, value))
}

test "a record isn't mistaken for its mirror image" {
  expect_unrelated(hasher => hasher.of_pair(1, 2) ^ hasher.of_pair(2, 1))
}
