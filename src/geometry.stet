// Points and linear maps for claims to use. Their numbers have no limit, and none of this is built.
import ./exact { Matrix, Vector }

pub spec data Point { x: Int, y: Int, z: Int }

// A matrix, by its rows.
pub spec data Linear { a: Point, b: Point, c: Point }

pub spec fn point(vector: Vector) -> Point { Point { x: vector[0], y: vector[1], z: vector[2] } }

pub spec fn linear(matrix: Matrix) -> Linear {
  Linear { a: point(matrix[0]), b: point(matrix[1]), c: point(matrix[2]) }
}

pub spec fn origin() -> Point { Point { x: 0, y: 0, z: 0 } }

pub spec fn unchanged() -> Linear {
  Linear {
    a: Point { x: 1, y: 0, z: 0 },
    b: Point { x: 0, y: 1, z: 0 },
    c: Point { x: 0, y: 0, z: 1 },
  }
}

pub spec fn Point.plus(self, other: Point) -> Point {
  Point { x: @x + other.x, y: @y + other.y, z: @z + other.z }
}

pub spec fn Point.minus(self, other: Point) -> Point {
  Point { x: @x - other.x, y: @y - other.y, z: @z - other.z }
}

pub spec fn Point.times(self, factor: Int) -> Point {
  Point { x: factor * @x, y: factor * @y, z: factor * @z }
}

spec fn Point.dot(self, other: Point) -> Int { @x * other.x + @y * other.y + @z * other.z }

// The matrix times a column vector.
pub spec fn Linear.apply(self, to: Point) -> Point {
  opaque

  Point { x: @a.dot(to), y: @b.dot(to), z: @c.dot(to) }
}

// The sum of these multiples of the rows.
pub spec fn Linear.combination(self, multiples: Point) -> Point {
  @a.times(multiples.x).plus(@b.times(multiples.y)).plus(@c.times(multiples.z))
}

pub proof fn apply_is_linear(map: Linear, base: Point, factor: Int, step: Point) {
  claim map.apply(base.plus(step.times(factor)))
    == map.apply(base).plus(map.apply(step).times(factor))
}

pub proof fn unchanged_applies(to: Point) { claim unchanged().apply(to) == to }

pub proof fn combination_is_linear(rows: Linear, base: Point, factor: Int, step: Point) {
  claim rows.combination(base.plus(step.times(factor)))
    == rows.combination(base).plus(rows.combination(step).times(factor))
}
