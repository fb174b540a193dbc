test "each bucket has the sum of the weights that were routed to it" (
  moduli: [Modulus; 4],
  records: List<(u8, Int)>,
) {
  var layer = Layer.new(moduli), exact = [[i128(0); 4]; 4]
  for (route, weight) in records {
    layer.add(route, weight)
    for check, place in [1, 4, 16, 64] { exact[check][Int(route) / place % 4] += weight }
  }

  for check in 0..4 {
    for bucket in 0..4 {
      expect layer.sum(check, bucket) == exact[check][bucket].floor_mod(moduli[check])
    }
  }
}

test "the widest weights cancel" (moduli: [Modulus; 4], route: u8) {
  var layer = Layer.new(moduli)
  for weight in [i128.max_value(), 1, i128.min_value()] { layer.add(route, weight) }
  expect layer == Layer.new(moduli)
}

test "adding sums by bit is adding the records one by one" (
  moduli: [Modulus; 4],
  place: Place,
  records: List<(u8, i16)>,
) {
  var sums: BitSums = [0; 12], all = 0, one_by_one = Layer.new(moduli)
  for (route, weight) in records {
    one_by_one.add(route, i128(weight) << (16 * place))
    all += weight
    for at, mask in [u8(1), 2, 4, 8, 16, 32, 64, 128, 3, 12, 48, 192] {
      if (route & mask) == mask { sums[at] += weight }
    }
  }

  var at_once = Layer.new(moduli)
  at_once.add_bit_sums(all, sums, place)
  expect at_once == one_by_one
}

test "absorbing a layer is being given its records" (
  moduli: [Modulus; 4],
  records: List<(Bool, u8, i128)>,
) {
  var whole = Layer.new(moduli), ours = Layer.new(moduli), theirs = Layer.new(moduli)
  for (is_ours, route, weight) in records {
    whole.add(route, weight)
    if is_ours { ours.add(route, weight) } else { theirs.add(route, weight) }
  }

  ours.absorb(theirs)
  expect ours == whole
}
