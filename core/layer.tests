import random

test "each bucket has the sum of the weights that were routed to it" (
  moduli: [Modulus; 4],
  records: List<(u8, Int)>,
) {
  var layer = Layer.new(moduli), exact = [[i128(0); 4]; 4]
  for (route, weight) in records {
    layer.add(route, weight)
    for check, place in [1, 4, 16, 64] { exact[check][Int(route) / place % 4] += weight }
  }

  for check in 0..4 {
    for bucket in 0..4 {
      expect layer.sum(check, bucket) == exact[check][bucket].floor_mod(moduli[check])
    }
  }
}

test "the widest weights cancel" (moduli: [Modulus; 4], route: u8) {
  var layer = Layer.new(moduli)
  for weight in [i128.max_value(), 1, i128.min_value()] { layer.add(route, weight) }
  expect layer == Layer.new(moduli)
}

test "adding all routes at once is adding them one by one" (
  moduli: [Modulus; 4],
  unit: Unit,
  seed: u64,
) {
  (low, high) = each((-1, 1), (-1, -1), (1, 1))
  var rng = random.new(seed), weights = [0; 256]
  for edit weight in weights {
    weight = rng.between(low * max_route_weight, high * max_route_weight)
  }

  var at_once = Layer.new(moduli), one_by_one = Layer.new(moduli)
  at_once.add_routes(weights, unit)
  for route, weight in weights { one_by_one.add(u8(route), i128(weight) * unit) }
  expect at_once == one_by_one
}

test "absorbing a layer is being given its records" (
  moduli: [Modulus; 4],
  records: List<(Bool, u8, i128)>,
) {
  var whole = Layer.new(moduli), ours = Layer.new(moduli), theirs = Layer.new(moduli)
  for (is_ours, route, weight) in records {
    whole.add(route, weight)
    if is_ours { ours.add(route, weight) } else { theirs.add(route, weight) }
  }

  ours.absorb(theirs)
  expect ours == whole
}
