// The arithmetic behind inverses, and behind rebuilding a number from its remainders.

part of modular

// Euclid's multiples alternate in sign, and this sum of their sizes never changes.
spec fn are_small(
  remainder: Int,
  multiple: Int,
  next: Int,
  next_multiple: Int,
  modulus: Int,
) -> Bool {
  (multiple <= 0 <= next_multiple and next_multiple * remainder - multiple * next == modulus)
    or (next_multiple <= 0 <= multiple and multiple * next - next_multiple * remainder == modulus)
}

proof fn stay_small(remainder: Int, multiple: Int, next: Int, next_multiple: Int, modulus: Int) {
  require 0 < next < remainder, are_small(remainder, multiple, next, next_multiple, modulus)

  spec quotient = remainder / next
  spec last_multiple = multiple - quotient * next_multiple
  claim are_small(next, next_multiple, remainder - quotient * next, last_multiple, modulus)
  claim -modulus <= quotient * next_multiple <= modulus and -modulus <= last_multiple <= modulus
}

proof fn remainder_is(number: Int, modulus: Int, quotient: Int, remainder: Int) {
  require number >= 0, 0 <= remainder < modulus, number == modulus * quotient + remainder
  claim number % modulus == remainder
}

proof fn is_inverse(value: Int, multiple: Int, wraps: Int, modulus: Int) {
  require value >= 0, modulus >= 2, value * multiple + modulus * wraps == 1
  claim value * multiple.floor_mod(modulus) % modulus == 1

  quotient = -wraps - value * multiple.floor_div(modulus)
  remainder_is(value * multiple.floor_mod(modulus), modulus, quotient, 1)
}

proof fn powers_grow(low: Int, high: Int) {
  require 0 <= low < high
  claim big.power(2, low) < big.power(2, high)
}

// Adding some number of products gives the right remainder by one more modulus. `scale` undoes
// multiplying by the product, so it finds that number.
proof fn one_more_modulus(wanted: Int, product: Int, modulus: Int, scale: Int) {
  require wanted >= 0,
    product > 0,
    modulus >= 2,
    scale >= 0,
    product % modulus * scale % modulus == 1

  spec number = wanted % product
  spec gap = (wanted % modulus + modulus - number % modulus) % modulus
  claim wanted % (product * modulus) == number + product * (gap * scale % modulus)

  // The number that's wanted is `number` plus `times` products, and gap * scale has the same
  // remainder as `times`.
  times = wanted / product

  // A whole modulus of products adds nothing to the new remainder.
  remainder_is(wanted, product * modulus, times / modulus, number + product * (times % modulus))
}
