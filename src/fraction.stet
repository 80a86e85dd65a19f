// Exact fractions. Only reading and writing need them, since a run counts all of its translations
// over one denominator.
import ./exact { Vector }

// A fraction in lowest terms, with a positive denominator.
pub type Fraction { pub readonly numerator: Int, pub readonly denominator: Int }

pub const zero = Fraction { numerator: 0, denominator: 1 }

// The denominator has to be positive.
pub fn Fraction.new(numerator: Int, denominator: Int) -> Fraction {
  common = numerator.gcd(denominator)
  Fraction { numerator: numerator / common, denominator: denominator / common }
}

pub fn Fraction.plus(self, other: Fraction) -> Fraction {
  common = least_common_multiple(@denominator, other.denominator)
  Fraction(exact.multiply_add(1, @over(common), other.over(common)), common)
}

// Returns the numerator that this fraction has over a multiple of its denominator.
fn Fraction.over(self, denominator: Int) -> Int {
  exact.multiply(@numerator, denominator / @denominator)
}

pub fn least_common_multiple(a: Int, b: Int) -> Int { exact.multiply(a / a.gcd(b), b) }

pub type FractionVector = [Fraction; 3]

// Returns the least denominator that all of the vectors can be counted over.
pub fn common_denominator(vectors: [FractionVector]) -> Int {
  var common = 1
  for vector in vectors {
    for part in vector { common = least_common_multiple(common, part.denominator) }
  }

  common
}

// Returns the numerators that a vector has over a multiple of its denominators.
pub fn numerators_over(vector: FractionVector, denominator: Int) -> Vector {
  [vector[0].over(denominator), vector[1].over(denominator), vector[2].over(denominator)]
}

expect Fraction(1, 2).plus(Fraction(-2, 12)) == Fraction(1, 3)
expect common_denominator([[Fraction(1, 4), zero, Fraction(4, 6)]]) == 12
expect numerators_over([Fraction(1, 4), zero, Fraction(4, 6)], 12) == [3, 0, 8]
