// Integer vectors and matrices in three dimensions. The input decides how large the numbers get, so
// every result is either exact or an Overflow.
import big
import ./proofs/geometry { linear, point }

pub type Vector = [Int; 3]

// A matrix is its three rows.
pub type Matrix = [Vector; 3]

// A vector whose numbers have no limit, for work that mustn't overflow.
pub type WideVector = [big.Integer; 3]

pub data Overflow {}

pub const zero: Vector = [0, 0, 0]
pub const identity: Matrix = [[1, 0, 0], [0, 1, 0], [0, 0, 1]]

// Returns a * b + c. The lowest Int counts as an overflow, so that every result can be negated.
pub fn multiply_add(a: Int, b: Int, c: Int) -> Int {
  claim if succeeds { result == a * b + c }
  claim fails == not (-Int.max_value() <= a * b + c <= Int.max_value())

  wide = i128(a) * i128(b) + i128(c)
  if wide < -Int.max_value() or wide > Int.max_value() { fail Overflow {} }
  Int(wide)
}

pub fn multiply(a: Int, b: Int) -> Int { multiply_add(a, b, 0) }

// Returns base + factor * step.
pub fn add_multiple(base: Vector, factor: Int, step: Vector) -> Vector {
  [
    multiply_add(factor, step[0], base[0]),
    multiply_add(factor, step[1], base[1]),
    multiply_add(factor, step[2], base[2]),
  ]
}

pub fn add(a: Vector, b: Vector) -> Vector { add_multiple(a, 1, b) }
pub fn subtract(a: Vector, b: Vector) -> Vector { add_multiple(a, -1, b) }
pub fn scale(factor: Int, vector: Vector) -> Vector { add_multiple(zero, factor, vector) }

pub fn scale_rows(factor: Int, matrix: Matrix) -> Matrix {
  [scale(factor, matrix[0]), scale(factor, matrix[1]), scale(factor, matrix[2])]
}

pub fn dot(a: Vector, b: Vector) -> Int {
  multiply_add(a[0], b[0], multiply_add(a[1], b[1], multiply(a[2], b[2])))
}

// Returns the matrix times a column vector.
pub fn apply(matrix: Matrix, vector: Vector) -> Vector {
  claim if succeeds { point(result) == linear(matrix).apply(point(vector)) }

  [dot(matrix[0], vector), dot(matrix[1], vector), dot(matrix[2], vector)]
}

pub fn transpose(m: Matrix) -> Matrix {
  [[m[0][0], m[1][0], m[2][0]], [m[0][1], m[1][1], m[2][1]], [m[0][2], m[1][2], m[2][2]]]
}

pub fn product(left: Matrix, right: Matrix) -> Matrix {
  claim if succeeds { linear(result) == linear(left).after(linear(right)) }

  columns = transpose(right)
  [apply(columns, left[0]), apply(columns, left[1]), apply(columns, left[2])]
}

pub fn trace_of(matrix: Matrix) -> Int {
  dot([matrix[0][0], matrix[1][1], matrix[2][2]], [1, 1, 1])
}

// The determinant as the rule of Sarrus gives it.
pub spec fn exact_determinant(m: Matrix) -> Int {
  m[0][0] * m[1][1] * m[2][2]
    + m[0][1] * m[1][2] * m[2][0]
    + m[0][2] * m[1][0] * m[2][1]
    - m[0][2] * m[1][1] * m[2][0]
    - m[0][1] * m[1][0] * m[2][2]
    - m[0][0] * m[1][2] * m[2][1]
}

pub fn determinant(m: Matrix) -> Int {
  claim if succeeds { result == exact_determinant(m) }

  dot(m[0], [minor(m, 1, 2), minor(m, 2, 0), minor(m, 0, 1)])
}

// Returns the determinant of two columns of the last two rows.
fn minor(m: Matrix, left: Int, right: Int) -> Int {
  multiply_add(m[1][left], m[2][right], -multiply(m[1][right], m[2][left]))
}

// Returns the determinant however large it is, for a cell whose edges fit where its volume doesn't.
pub fn wide_determinant(m: Matrix) -> big.Integer {
  claim result.value() == exact_determinant(m)

  wide_term(m, 0, 1, 2).add(wide_term(m, 1, 2, 0)).add(wide_term(m, 2, 0, 1))
}

// Returns an entry of the first row times its minor.
fn wide_term(m: Matrix, column: Int, left: Int, right: Int) -> big.Integer {
  down = big.Integer.from_int(m[1][left]).mul_int(m[2][right])
  up = big.Integer.from_int(m[1][right]).mul_int(m[2][left])
  down.sub(up).mul_int(m[0][column])
}

pub fn widened(vector: Vector) -> WideVector {
  [
    big.Integer.from_int(vector[0]),
    big.Integer.from_int(vector[1]),
    big.Integer.from_int(vector[2]),
  ]
}

// Returns the matrix times a column vector, however large that is.
pub fn wide_apply(matrix: Matrix, vector: WideVector) -> WideVector {
  [wide_dot(matrix[0], vector), wide_dot(matrix[1], vector), wide_dot(matrix[2], vector)]
}

fn wide_dot(row: Vector, vector: WideVector) -> big.Integer {
  var sum = big.Integer.from_int(0)
  for axis, entry in row {
    // Most of a rotation's entries need no multiplication, which is slow for wide numbers.
    match entry {
      0 => {}
      1 => sum = sum.add(vector[axis])
      -1 => sum = sum.sub(vector[axis])
      else => sum = sum.add(vector[axis].mul_int(entry))
    }
  }

  sum
}

pub fn wide_divide(number: big.Integer, divisor: Int) -> big.Division {
  number.div_rem_floor(big.Integer.from_int(divisor)) else panic("the divisor isn't zero")
}
