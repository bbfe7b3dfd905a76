// Greatest common divisors, and what the proofs need to know about them.

pub type Positive = Int where it >= 1

pub spec fn euclid(a: Int, b: Int) -> Int {
  claim if a > 0 and b >= 0 { result > 0 }
  decreases max(b, 0)

  if a < 0 or b <= 0 { a } else { euclid(b, a % b) }
}

pub spec fn are_coprime(a: Int, b: Int) -> Bool { a > 0 and b > 0 and euclid(a, b) == 1 }

// This is Int.gcd, in a form that a proof can follow step by step.
pub fn gcd(a: Positive, b: Int) -> Positive {
  require b >= 0
  claim result == euclid(a, b)

  if b == 0 { a } else { gcd(b, a % b) }
}

spec data Weights { a: Int, b: Int }

// Bézout's identity: the gcd is a sum of multiples of the two numbers.
spec fn bezout(a: Int, b: Int) -> Weights {
  claim result.a * a + result.b * b == euclid(a, b)
  decreases max(b, 0)

  if a < 0 or b <= 0 { return Weights { a: 1, b: 0 } }
  next = bezout(b, a % b)
  Weights { a: next.b, b: next.a - a / b * next.b }
}

proof fn gcd_divides(a: Int, b: Int) {
  require a > 0, b >= 0
  claim a == a / euclid(a, b) * euclid(a, b) and b == b / euclid(a, b) * euclid(a, b)
  decreases b

  if b > 0 { gcd_divides(b, a % b) }
}

pub proof fn gcd_divides_multiples(a: Int, b: Int, multiple: Int) {
  require a > 0, b > 0, multiple > 0, multiple % a == 0 or multiple == b
  claim multiple % euclid(a, b) == 0

  gcd_divides(a, b)
}

proof fn coprime_by_weights(a: Int, b: Int, weights: Weights) {
  require a > 0, b > 0, weights.a * a + weights.b * b == 1
  claim are_coprime(a, b) and are_coprime(b, a)

  gcd_divides(a, b)
  prove (weights.a * (a / euclid(a, b)) + weights.b * (b / euclid(a, b))) * euclid(a, b) == 1
}

pub proof fn gcd_cancels(a: Int, b: Int) {
  require a > 0, b > 0
  claim a == a / euclid(a, b) * euclid(a, b) and b == b / euclid(a, b) * euclid(a, b)
  claim are_coprime(a / euclid(a, b), b / euclid(a, b))

  gcd_divides(a, b)
  common = euclid(a, b)
  weights = bezout(a, b)
  coprime_by_weights(a / common, b / common, weights)
}

// Factors of coprime numbers are coprime.
pub proof fn coprime_factors(a: Int, a_times: Int, b: Int, b_times: Int) {
  require a > 0, b > 0, are_coprime(a * a_times, b * b_times)
  claim are_coprime(a, b) and are_coprime(b, a)

  weights = bezout(a * a_times, b * b_times)
  coprime_by_weights(a, b, Weights { a: weights.a * a_times, b: weights.b * b_times })
}

pub proof fn coprime_product(a: Int, b: Int, other: Int) {
  require are_coprime(a, other), are_coprime(b, other)
  claim are_coprime(a * b, other) and are_coprime(other, a * b)

  first = bezout(a, other)
  second = bezout(b, other)
  coprime_by_weights(a * b, other, Weights {
    a: first.a * second.a,
    b: first.b + first.a * a * second.b,
  })
}

// If a fraction in lowest terms equals `top / bottom`, its denominator divides `bottom`.
pub proof fn denominator_divides(numerator: Int, denominator: Int, top: Int, bottom: Int) {
  require are_coprime(numerator, denominator), bottom > 0, top * denominator == bottom * numerator
  claim bottom % denominator == 0 and denominator <= bottom and numerator <= top

  weights = bezout(numerator, denominator)
  times = weights.a * top + weights.b * bottom
  prove bottom == times * denominator
}

pub spec fn lcm(a: Int, b: Int) -> Int {
  if a > 0 and b > 0 { a / euclid(a, b) * b } else { 0 }
}

pub proof fn lcm_is_least(a: Int, b: Int, multiple: Int) {
  require a > 0, b > 0, multiple > 0, multiple % a == 0, multiple % b == 0
  claim 0 < lcm(a, b) <= multiple and multiple % lcm(a, b) == 0

  gcd_divides(a, b)
  weights = bezout(a, b)
  times = weights.a * (multiple / b) + weights.b * (multiple / a)
  prove multiple * euclid(a, b) == times * lcm(a, b) * euclid(a, b)
}
