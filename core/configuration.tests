import ./primes

test smallest_meeting {
  1.0      => :bytes32
  4.30e-3  => :bytes32
  4.29e-3  => :bytes64
  1e-9     => :bytes128
  1.17e-19 => :bytes256
  1.16e-19 => none
  0.0      => none
}

test "each miss probability follows from the pool of primes, and is barely rounded" {
  // The error with the most prime factors is a product of the smallest ones.
  var factors = 0, product = 1.0
  for prime in primes.pool.sorted() {
    product *= F64(prime)
    if product >= F64(2).powi(191) { break }
    factors += 1
  }

  divides = F64(factors) / F64(primes.pool.size)
  one_check = divides + (1.0 - divides) / 4.0
  for configuration in Configuration.all {
    exact = one_check.powi(4 * configuration.layers)
    expect exact <= configuration.miss_probability <= 1.005 * exact
    expect configuration.name == "bytes{32 * configuration.layers}"
    expect configuration.layers <= max_layers
  }
}
