// Positive fractions of any size. A chain of rates soon multiplies past 64 bits, and whether the
// rates match mustn't depend on that.
import big { Nat }
import ./divisors { are_coprime, euclid }
import ./pipeline { Rate }

// It's always in lowest terms, so `==` compares values.
pub type Ratio { pub readonly numerator: Nat, pub readonly denominator: Nat }
  claim @numerator.value() > 0 and @denominator.value() > 0
  claim are_coprime(@numerator.value(), @denominator.value())

pub Ratio is Equal

// `runs` is this ratio times `base`.
pub spec fn Ratio.relates(self, base: Int, runs: Int) -> Bool {
  runs * @denominator.value() == base * @numerator.value()
}

pub fn Ratio.one() -> Ratio {
  claim result.numerator.value() == 1 and result.denominator.value() == 1

  Ratio { numerator: nat(1), denominator: nat(1) }
}

// Returns this ratio times `up` and divided by `down`.
pub fn Ratio.scaled(self, up: Rate, down: Rate) -> Ratio {
  claim result.relates(@denominator.value() * down, @numerator.value() * up)

  // Canceling first means that each gcd has a small number on one side, which keeps it quick.
  common = divisors.gcd(up, down)
  proof divisors.gcd_cancels(up, down)
  (small_up, small_down) = (up / common, down / common)
  top = cancel(@numerator, small_down)
  bottom = cancel(@denominator, small_up)
  proof stays_in_lowest_terms(self, small_up, small_down, top, bottom)
  Ratio {
    numerator: top.large.mul(nat(bottom.small)),
    denominator: bottom.large.mul(nat(top.small)),
  }
}

// Compares by multiplying out, so it doesn't rely on the ratios being in lowest terms.
pub fn Ratio.differs_from(self, other: Ratio) -> Bool {
  claim result == not other.relates(@denominator.value(), @numerator.value())

  @numerator.mul(other.denominator).compare(other.numerator.mul(@denominator)) != 0
}

// Returns the numerator and the denominator, or none if one of them doesn't fit in an Int.
pub fn Ratio.to_ints(self) -> (Int, Int)? {
  claim (result is none) == (max(@numerator.value(), @denominator.value()) > Int.max_value())
  claim if result is some((top, bottom)) {
    top == @numerator.value() and bottom == @denominator.value()
  }

  (try Int.of(try @numerator.to_u64()), try Int.of(try @denominator.to_u64()))
}

fn nat(rate: Rate) -> Nat { Nat.from_u64(u64(rate)) }

// What's left of two numbers once their gcd, `common`, is divided out.
data Canceled { large: Nat, small: Rate, common: Rate }

spec fn Canceled.comes_from(self, large: Int, small: Int) -> Bool {
  @large.value() * @common == large
    and @small * @common == small
    and are_coprime(@large.value(), @small)
}

// Nat.gcd isn't proved, and after one division both numbers fit in an Int anyway.
fn cancel(large: Nat, small: Rate) -> Canceled {
  proved require large.value() > 0
  claim result.comes_from(large.value(), small)

  remainder = divide(large, small).remainder.to_u64() else panic("a remainder is below its divisor")
  common = divisors.gcd(small, Int(remainder))
  proof divisors.gcd_cancels(large.value(), small)
  Canceled { large: divide(large, common).quotient, small: small / common, common }
}

fn divide(n: Nat, divisor: Rate) -> big.NatDivision {
  n.div_rem(nat(divisor)) else panic("a rate isn't 0")
}

// Each factor of the new numerator is coprime to each factor of the new denominator.
proof fn stays_in_lowest_terms(ratio: Ratio, up: Int, down: Int, top: Canceled, bottom: Canceled) {
  require are_coprime(up, down)
  require top.comes_from(ratio.numerator.value(), down),
    bottom.comes_from(ratio.denominator.value(), up)
  claim are_coprime(top.large.value() * bottom.small, bottom.large.value() * top.small)

  divisors.coprime_factors(top.large.value(), top.common, bottom.large.value(), bottom.common)
  divisors.coprime_factors(bottom.small, bottom.common, top.small, top.common)
  divisors.coprime_factors(bottom.large.value(), 1, bottom.small, 1)
  divisors.coprime_product(top.large.value(), bottom.small, bottom.large.value())

  // So the new numerator is coprime to the other factor too,
  divisors.coprime_product(top.large.value(), bottom.small, top.small)

  // and so to their product.
  divisors.coprime_product(bottom.large.value(), top.small, top.large.value() * bottom.small)
}
