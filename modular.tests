test "products match those of wide integers" (x: u64, y: u64, modulus: Modulus) {
  a = each(x % modulus, modulus - 1)
  b = each(y % modulus, modulus - 1)
  expected = i128(a) * b % modulus
  expect multiply(a, b, modulus) == expected
  expect Factor.new(a, modulus).times(b) == expected
}

test "just the numbers that share no factor with the modulus have inverses" (
  x: u64,
  modulus: Modulus,
) {
  value = x % modulus
  match inverse(value, modulus) {
    some(found) => expect found < modulus and i128(found) * value % modulus == 1
    none => expect value.gcd(modulus) > 1
  }
}

fn plain_remainder(number: Nat, modulus: u64) -> u64? {
  (try number.div_rem(Nat.from_u64(modulus))).remainder.to_u64()
}

test "a number is rebuilt even if some moduli give no remainder" (limbs: [u64; 4]) {
  number = Nat.from_limbs(limbs)
  expect rebuild(256, m => if m % 3 == 1 { none } else { plain_remainder(number, m) }) == number
}

test "a number that's exactly at the bound is rebuilt" {
  bits = each(0..130)
  number = Nat.from_u64(1).shl(bits)
  expect rebuild(bits, m => plain_remainder(number, m), each(2, first_modulus)) == number
}

test "composites that pass for primes do no harm" {
  // 341 is 11 times 31. It shares a factor with 561, which passes too.
  expect is_probably_prime(341) and is_probably_prime(561) and not is_probably_prime(343)
  number = Nat.from_u64(7).pow(300)
  expect rebuild(900, m => plain_remainder(number, m), 341) == number
}
