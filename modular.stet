// Arithmetic modulo a word, and a way to rebuild a large number from its remainders. With these, a
// determinant can be exact without its intermediate values growing.

import big { Nat }

part proofs/remainders

// The two spare bits let sums of remainders fit in a word.
pub type Modulus = u64 where 2 <= it < 1 << 62

// This is a prime, so a small number costs no search for one.
const first_modulus: Modulus = (1 << 61) - 1

pub inline fn add(a: u64, b: u64, modulus: Modulus) -> u64 {
  require a < modulus, b < modulus
  claim result == (a + b) % modulus

  if a + b >= modulus { a + b - modulus } else { a + b }
}

pub fn multiply(a: u64, b: u64, modulus: Modulus) -> u64 {
  require a < modulus, b < modulus
  claim result == a * b % modulus

  a.mul_high(b).div_wide(a *% b, modulus).1
}

// A number that's been prepared so that multiplying by it needs no division, by Shoup's method.
pub type Factor { value: u64, modulus: Modulus, ratio: u64 }
  claim @ratio * @modulus <= @value * (1 << 64) < (@ratio + 1) * @modulus

pub fn Factor.new(value: u64, modulus: Modulus) -> Factor {
  require value < modulus
  claim result.value == value and result.modulus == modulus

  Factor { value, modulus, ratio: value.div_wide(0, modulus).0 }
}

pub inline fn Factor.times(self, other: u64) -> u64 {
  claim result == @value * other % @modulus

  // The quotient is at most 1 too small, so the difference fits even though the products don't.
  quotient = @ratio.mul_high(other)
  rest = @value *% other -% quotient *% @modulus
  proof quotient_is_close(@value, other, @modulus, @ratio, quotient)
  prove rest == @value * other - quotient * @modulus
  if rest >= @modulus { rest - @modulus } else { rest }
}

proof fn quotient_is_close(value: Int, other: Int, modulus: Int, ratio: Int, quotient: Int) {
  require modulus > 0, 0 <= other < 1 << 64
  require ratio * modulus <= value * (1 << 64) < (ratio + 1) * modulus
  require quotient == ratio * other / (1 << 64), ratio >= 0
  claim 0 <= value * other - quotient * modulus < 2 * modulus

  prove quotient * (1 << 64) * modulus <= ratio * other * modulus
  prove ratio * other * modulus < (quotient + 1) * (1 << 64) * modulus
}

// Returns the number that gives 1 when it's multiplied by this one, if there is one.
pub fn inverse(value: u64, modulus: Modulus) -> u64? {
  require value < modulus
  claim never panics
  claim if result is some(found) { found < modulus and value * found % modulus == 1 }

  // This is Euclid's algorithm. Each remainder is congruent to value times its multiple.
  var remainder = Int(modulus), multiple = 0
  var next_remainder = Int(value), next_multiple = 1
  spec var wraps = (1, 0)
  while next_remainder != 0 {
    invariant 0 <= next_remainder < remainder
    invariant remainder == value * multiple + modulus * wraps.0
    invariant next_remainder == value * next_multiple + modulus * wraps.1
    invariant are_small(remainder, multiple, next_remainder, next_multiple, modulus)

    quotient = remainder / next_remainder
    proof stay_small(remainder, multiple, next_remainder, next_multiple, modulus)
    (remainder, next_remainder) = (next_remainder, remainder - quotient * next_remainder)
    (multiple, next_multiple) = (next_multiple, multiple - quotient * next_multiple)
    spec wraps = (wraps.1, wraps.0 - quotient * wraps.1)
  }

  if remainder != 1 { return none }
  proof is_inverse(value, multiple, wraps.0, modulus)
  u64(multiple.floor_mod(Int(modulus)))
}

// Returns the number that's at most 2^bits and has the given remainders, by the Chinese remainder
// theorem. `remainder_by` may return none for a few moduli, and others are then used.
pub fn rebuild(
  bits: Size,
  remainder_by: fn(Modulus) -> u64?,
  first: Modulus = first_modulus,
) -> Nat {
  claim every wanted: Nat {
    if wanted.value() <= big.power(2, bits) and has_remainders(wanted, remainder_by) {
      result.value() == wanted.value()
    }
  }

  // The number is right modulo the product, which is that of the moduli that have been used.
  var number = Nat.zero(), product = Nat.from_u64(1)
  for modulus in first..1 << 62 {
    invariant number.value() < product.value()
    invariant every wanted: Nat {
      if has_remainders(wanted, remainder_by) { wanted.value() % product.value() == number.value() }
    }

    if product.bit_length() > bits + 1 {
      proof powers_grow(bits, product.bit_length() - 1)
      prove big.power(2, bits) < product.value()
      prove every wanted: Nat {
        if wanted.value() <= big.power(2, bits) {
          wanted.value() % product.value() == wanted.value()
        }
      } by {
        remainder_is(wanted.value(), product.value(), 0, wanted.value())
      }

      return number
    }

    if not is_probably_prime(modulus) { continue }
    scale = inverse(remainder_of(product, modulus), modulus) else continue
    remainder = remainder_by(modulus) else continue
    gap = (remainder % modulus + modulus - remainder_of(number, modulus)) % modulus
    steps = multiply(gap, scale, modulus)
    prove every wanted: Nat {
      if has_remainders(wanted, remainder_by) {
        wanted.value() % (product.value() * modulus) == number.value() + product.value() * steps
      }
    } by {
      one_more_modulus(wanted.value(), product.value(), modulus, scale)
    }

    number = number.add(product.mul(Nat.from_u64(steps)))
    product = product.mul(Nat.from_u64(modulus))
  }

  panic("there are far more primes below 2^62 than a count needs")
}

// Each remainder that's given is this number's.
pub spec fn has_remainders(number: Nat, remainder_by: fn(Modulus) -> u64?) -> Bool {
  every modulus: Modulus {
    if remainder_by(modulus) is some(remainder) { remainder == number.value() % modulus }
  }
}

fn remainder_of(number: Nat, modulus: Modulus) -> u64 {
  claim result == number.value() % modulus

  var remainder: u64 = 0
  for limb in reverse number.limbs { remainder = remainder.div_wide(limb, modulus).1 }

  remainder
}

// Fermat's test. A composite that passes does no harm, since every division goes through `inverse`,
// which says if it can't be done. Primes just make that rare.
fn is_probably_prime(candidate: Modulus) -> Bool {
  if candidate % 2 == 0 { return candidate == 2 }

  var power: u64 = 1, square: u64 = 2, exponent: u64 = candidate - 1
  while exponent > 0 {
    if exponent % 2 == 1 { power = multiply(power, square, candidate) }
    square = multiply(square, square, candidate)
    exponent /= 2
  }

  power == 1
}
