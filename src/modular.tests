type Entry = Int where -6 <= it <= 6

fn every_vector(prime: Int) -> List<Row> {
  List.filled_by(prime.pow(3), n => [n / prime / prime, n / prime % prime, n % prime])
}

expect prime_power(2) == (Field { prime: 2 }, 1)
expect prime_power(27) == (Field { prime: 3 }, 3)
expect prime_power(49) == (Field { prime: 7 }, 2)
expect prime_power(each(6, 12, 35, 100)) is none

test "the roots of unity are those that trying every value finds" {
  prime = each(2, 3, 5, 7, 11, 13, 37)
  expected = List.filled_by(prime, n => n).filter(n => n.pow(12) % prime == 1)
  expect Field { prime }.roots_of_unity(12) == expected
}

test "the solutions are those that trying every value finds, once each" (given: List<[Entry; 4]>) {
  prime = each(2, 3, 5)
  equations: List<Row> = given.map(row => [row[0], row[1], row[2], row[3]])
  expected = every_vector(prime)
    .filter(x => equations.all(e => (e[0] * x[0] + e[1] * x[1] + e[2] * x[2] + e[3]) % prime == 0))

  var found = List<Row>()
  field = Field { prime }
  if field.solve(equations, 3) is some(solutions) { solutions.each(x => found.push(x)) }
  expect found.sorted() == expected
}

test "each line is visited once" {
  var lines = List<Row>()
  field = Field { prime: 3 }
  field.each_line([[1, 0, 0], [0, 1, 0], [0, 0, 1]], line => lines.push(line))
  expect lines.sorted() == every_vector(3).filter(x => x.first_where(entry => entry != 0) == 1)
}

test "the prime powers in a number are those that trying each one finds" (number: u16, limit: u16) {
  whole = Int(number) + 1
  expected = List
    .filled_by(min(whole, limit), at => at + 1)
    .filter(divisor => divisor > 1 and whole % divisor == 0 and prime_power(divisor) is not none)
  expect prime_powers_in(whole, limit) == expected
}

expect prime_powers_in(Int.max_value(), 100) == [7, 49, 73]
