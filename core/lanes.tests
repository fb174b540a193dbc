fn packed(numbers: [Int]) -> u64 {
  pack(u16(numbers[0]), u16(numbers[1]), u16(numbers[2]), u16(numbers[3]))
}

test "a lane that reaches its modulus leaves its neighbors alone" {
  moduli = pack(32_749, 16_411, 32_749, 32_749)
  sums = add(pack(32_748, 16_410, 32_747, 32_748), pack(32_748, 1, 1, 32_748), moduli)
  expect sums == pack(32_747, 0, 32_748, 32_747)
}

data Addition { a: u16, b: u16, modulus: Modulus }

test "a packed addition is four plain ones" (additions: [Addition; 4]) {
  a = packed(additions.map(each => Int(each.a) % each.modulus))
  b = packed(additions.map(each => Int(each.b) % each.modulus))
  sums = packed(additions.map(each => (Int(each.a) + each.b) % each.modulus))
  expect add(a, b, packed(additions.map(each => each.modulus))) == sums
}
