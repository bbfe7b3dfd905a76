// Positive fractions of any size. A chain of rates soon multiplies past 64 bits, and whether the
// rates match mustn't depend on that.
import big { Nat }
import ./pipeline { Rate }

// It's always in lowest terms, so `==` compares values.
pub type Ratio { pub readonly numerator: Nat, pub readonly denominator: Nat }

pub Ratio is Equal

pub fn Ratio.one() -> Ratio { Ratio { numerator: nat(1), denominator: nat(1) } }

// Returns this ratio times `up` and divided by `down`.
pub fn Ratio.scaled(self, up: Rate, down: Rate) -> Ratio {
  // Canceling first means that each gcd has a small number on one side, which keeps it quick.
  (small_up, small_down) = cancel(nat(up), nat(down))
  (numerator, factor_down) = cancel(@numerator, small_down)
  (factor_up, denominator) = cancel(small_up, @denominator)
  Ratio { numerator: numerator.mul(factor_up), denominator: denominator.mul(factor_down) }
}

// Returns the numerator and the denominator, or none if one of them doesn't fit in an Int.
pub fn Ratio.to_ints(self) -> (Int, Int)? {
  (try Int.of(try @numerator.to_u64()), try Int.of(try @denominator.to_u64()))
}

fn nat(rate: Rate) -> Nat { Nat.from_u64(u64(rate)) }

fn cancel(a: Nat, b: Nat) -> (Nat, Nat) {
  common = a.gcd(b)
  (divide_exactly(a, common), divide_exactly(b, common))
}

fn divide_exactly(n: Nat, divisor: Nat) -> Nat {
  division = n.div_rem(divisor) else panic("the gcd of positive numbers was 0")
  if not division.remainder.is_zero() { panic("a gcd didn't divide its number") }
  division.quotient
}
