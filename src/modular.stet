// Linear algebra modulo a prime. Arguments may be any integers, and results are in 0..prime.
import ./exact

pub type Row = List<Int>

// The integers modulo a prime.
pub data Field { prime: Int } where prime >= 2

// All the sums of `particular` and multiples of the directions, which are independent.
pub data Solutions { field: Field, particular: Row, directions: List<Row> }

// Returns the field and n, if `number` is the nth power of a prime.
pub fn prime_power(number: Int) -> (Field, Int)? {
  require number >= 2

  var prime = number
  for divisor in 2..=number.isqrt() {
    if number % divisor == 0 {
      prime = divisor
      break
    }
  }

  var rest = number, exponent = 0
  while rest % prime == 0 {
    rest /= prime
    exponent += 1
  }

  if rest == 1 { (Field { prime }, exponent) } else { none }
}

// Returns the primes that divide `number` and are at most `limit`, in ascending order.
pub fn primes_in(number: Int, limit: Int) -> List<Int> {
  require number >= 1

  var primes = List<Int>(), rest = number, divisor = 2
  while divisor <= limit and divisor <= rest / divisor {
    if rest % divisor == 0 { primes.push(divisor) }
    while rest % divisor == 0 { rest /= divisor }
    divisor += if divisor == 2 { 1 } else { 2 }
  }

  // What's left is a prime, unless it's above the limit.
  if 1 < rest <= limit { primes.push(rest) }
  primes
}

// Returns how many times the prime divides `number`.
pub fn exponent_in(number: Int, prime: Int) -> Int {
  require number >= 1, prime >= 2

  if number % prime == 0 { 1 + exponent_in(number / prime, prime) } else { 0 }
}

// Returns the powers of primes that divide `number` and are at most `limit`, in ascending order.
pub fn prime_powers_in(number: Int, limit: Int) -> List<Int> {
  primes_in(number, limit)
    .flat_map(prime => List.filled_by(exponent_in(number, prime), at => prime.pow(at + 1)))
    .filter(power => power <= limit)
    .sorted()
}

fn Field.multiply_add(self, a: Int, b: Int, c: Int) -> Int {
  exact.multiply_add(a.floor_mod(@prime), b.floor_mod(@prime), c.floor_mod(@prime)) % @prime
}

fn Field.power(self, base: Int, exponent: Int) -> Int {
  if exponent == 0 { return 1 }
  root = @power(base, exponent / 2)
  square = @multiply_add(root, root, 0)
  if exponent % 2 == 0 { square } else { @multiply_add(square, base, 0) }
}

// Returns row + factor * other.
fn Field.add_multiple(self, row: [Int], factor: Int, other: [Int]) -> Row {
  List.filled_by(row.size, at => @multiply_add(factor, other[at], row[at]))
}

pub fn Field.dot(self, row: [Int], other: [Int]) -> Int {
  var sum = 0
  for at, entry in row { sum = @multiply_add(entry, other[at], sum) }
  sum
}

// Returns the numbers whose nth power is 1, in ascending order.
pub fn Field.roots_of_unity(self, n: Int) -> List<Int> {
  // The nonzero numbers are a cyclic group, so their powers of (prime - 1) / count are the roots.
  count = n.gcd(@prime - 1)
  var roots = List<Int>(), base = 1
  while roots.size < count {
    roots.push_unique(@power(base, (@prime - 1) / count))
    base += 1
  }

  roots.sorted()
}

// Returns the position of a row's first entry that isn't zero.
pub fn pivot_of(row: [Int]) -> Int? { row.find_where(entry => entry != 0) }

// Returns independent rows that span the same space. Each one's pivot is 1, and the other rows have
// 0 in that column.
pub fn Field.echelon(self, rows: [Row]) -> List<Row> {
  var basis = List<Row>(), pivots = List<Int>()
  for given in rows {
    var row = given.map(entry => entry.floor_mod(@prime))
    for at, known in basis {
      if row[pivots[at]] != 0 { row = @add_multiple(row, -row[pivots[at]], known) }
    }

    pivot = pivot_of(row) else continue
    inverse = @power(row[pivot], @prime - 2)  // This is Fermat's little theorem.
    row = row.map(entry => @multiply_add(entry, inverse, 0))
    for edit known in basis { known = @add_multiple(known, -known[pivot], row) }
    basis.push(row)
    pivots.push(pivot)
  }

  basis
}

// Solves equations that each have the unknowns' coefficients and then a constant, and whose terms
// must add up to zero. Returns none if they contradict each other.
pub fn Field.solve(self, equations: [Row], unknowns: Int) -> Solutions? {
  // A solution with a 1 after it is in the null space. Only the last column's vector ends in a 1,
  // and there's none if that column has a pivot.
  var vectors = @null_space(equations, unknowns + 1)
  last = try vectors.pop()
  if last[unknowns] == 0 { return none }

  Solutions {
    field: self,
    particular: last[..unknowns],
    directions: vectors.map(vector => copy vector[..unknowns]),
  }
}

// Returns a basis of the vectors whose dot product with every row is zero. It has a vector for each
// column without a pivot, in order, which is 1 in that column and 0 in the other such columns.
pub fn Field.null_space(self, rows: [Row], width: Int) -> List<Row> {
  reduced = @echelon(rows)
  pivots = reduced.filter_map(row => pivot_of(row))
  var basis = List<Row>()
  for column in 0..width {
    if pivots.has(column) { continue }
    var vector = List.filled(width, 0)
    vector[column] = 1
    for at, row in reduced { vector[pivots[at]] = (-row[column]).floor_mod(@prime) }
    basis.push(vector)
  }

  basis
}

// Returns a basis of the space's vectors whose dot product with every constraint is zero. From it,
// `each_line` visits those lines just as it does from the space's own basis, and in the same order.
pub fn Field.subspace(self, basis: [Row], constraints: [Row]) -> List<Row> {
  equations = constraints.map(constraint => basis.map(vector => @dot(constraint, vector)))
  combinations = @echelon(@null_space(equations, basis.size))
  combinations
    .sorted_by(factors => pivot_of(factors) else panic("a row isn't zero"))
    .map(factors => {
      var sum = List.filled(basis[0].size, 0)
      for at, vector in basis { sum = @add_multiple(sum, factors[at], vector) }
      sum
    })
}

pub fn Solutions.each<E>(self, visit: fn(Row) fails E) {
  @field.each_sum(@particular, @directions, visit)
}

// Visits one vector on each line through the origin, in the space that has this basis.
pub fn Field.each_line<E>(self, basis: [Row], visit: fn(Row) fails E) {
  for at, leading in basis { @each_sum(leading, basis[at + 1..], visit) }
}

fn Field.each_sum<E>(self, start: Row, directions: [Row], visit: fn(Row) fails E) {
  [first, ..] = directions else return visit(start)
  for factor in 0..@prime {
    @each_sum(@add_multiple(start, factor, first), directions[1..], visit)
  }
}
