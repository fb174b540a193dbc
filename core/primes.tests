fn is_prime(number: Int) -> Bool {
  for divisor in 2..=number.isqrt() {
    if number % divisor == 0 { return false }
  }

  true
}

test "the pool has every 15-bit prime, once" {
  expect pool.map(prime => Int(prime)) == List.filled_by(16_384, i => 16_384 + i).filter(is_prime)
  expect pool.size == 1612
}
