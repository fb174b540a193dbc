// The primes that a check's modulus is drawn from.
//
// With a fixed modulus, an error that's a multiple of it would get past every seed. Composite
// moduli share factors, so one error can be a multiple of a great many of them.
import ./lanes { Modulus }

pub const pool: List<Modulus> = sieve()

fn sieve() -> List<Modulus> {
  var is_composite = List.filled(1 << 15, false), primes = List<Modulus>()
  for number in 2..1 << 15 {
    if is_composite[number] { continue }
    for multiple in number * number..1 << 15 by number { is_composite[multiple] = true }
    if Modulus.of(number) is some(modulus) { primes.push(modulus) }
  }

  primes
}
