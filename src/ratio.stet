// Positive fractions of any size. A chain of rates soon multiplies past 64 bits, and whether the
// rates match mustn't depend on that.
import big { Nat }
import ./pipeline { Rate }

// It's always in lowest terms, so `==` compares values.
pub type Ratio { pub readonly numerator: Nat, pub readonly denominator: Nat }
  claim @numerator.value() > 0 and @denominator.value() > 0

pub Ratio is Equal

// `runs` is this ratio times `base`.
pub spec fn Ratio.relates(self, base: Int, runs: Int) -> Bool {
  runs * @denominator.value() == base * @numerator.value()
}

pub fn Ratio.one() -> Ratio {
  claim result.numerator.value() == 1 and result.denominator.value() == 1

  Ratio { numerator: nat(1), denominator: nat(1) }
}

// Returns this ratio times `up` and divided by `down`.
pub fn Ratio.scaled(self, up: Rate, down: Rate) -> Ratio {
  claim result.relates(@denominator.value() * down, @numerator.value() * up)

  // Canceling first means that each gcd has a small number on one side, which keeps it quick.
  (small_up, small_down) = cancel(nat(up), nat(down))
  (numerator, factor_down) = cancel(@numerator, small_down)
  (factor_up, denominator) = cancel(small_up, @denominator)
  Ratio { numerator: numerator.mul(factor_up), denominator: denominator.mul(factor_down) }
}

// Compares by multiplying out, so it doesn't rely on the ratios being in lowest terms.
pub fn Ratio.differs_from(self, other: Ratio) -> Bool {
  claim result == not other.relates(@denominator.value(), @numerator.value())

  @numerator.mul(other.denominator).compare(other.numerator.mul(@denominator)) != 0
}

// Returns the numerator and the denominator, or none if one of them doesn't fit in an Int.
pub fn Ratio.to_ints(self) -> (Int, Int)? {
  (try Int.of(try @numerator.to_u64()), try Int.of(try @denominator.to_u64()))
}

fn nat(rate: Rate) -> Nat { Nat.from_u64(u64(rate)) }

fn cancel(a: Nat, b: Nat) -> (Nat, Nat) {
  proved require a.value() > 0 and b.value() > 0
  claim result.0.value() > 0 and result.1.value() > 0
  claim result.0.value() * b.value() == result.1.value() * a.value()

  common = a.gcd(b)
  (divide_exactly(a, common), divide_exactly(b, common))
}

fn divide_exactly(n: Nat, divisor: Nat) -> Nat {
  claim result.value() * divisor.value() == n.value()

  division = n.div_rem(divisor) else panic("the gcd of positive numbers was 0")
  if not division.remainder.is_zero() { panic("a gcd didn't divide its number") }
  division.quotient
}
