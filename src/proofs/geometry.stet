// Points and linear maps for claims to use. Their numbers have no limit, and none of this is built.
import ../exact { Matrix, Vector }

pub spec data Point { x: Int, y: Int, z: Int }

// A matrix, by its rows.
pub spec data Linear { a: Point, b: Point, c: Point }

pub spec fn point(vector: Vector) -> Point { Point { x: vector[0], y: vector[1], z: vector[2] } }

pub spec fn linear(matrix: Matrix) -> Linear {
  Linear { a: point(matrix[0]), b: point(matrix[1]), c: point(matrix[2]) }
}

pub spec fn origin() -> Point { Point { x: 0, y: 0, z: 0 } }

pub spec fn unchanged() -> Linear {
  Linear {
    a: Point { x: 1, y: 0, z: 0 },
    b: Point { x: 0, y: 1, z: 0 },
    c: Point { x: 0, y: 0, z: 1 },
  }
}

pub spec fn Point.plus(self, other: Point) -> Point {
  Point { x: @x + other.x, y: @y + other.y, z: @z + other.z }
}

pub spec fn Point.minus(self, other: Point) -> Point {
  Point { x: @x - other.x, y: @y - other.y, z: @z - other.z }
}

pub spec fn Point.times(self, factor: Int) -> Point {
  Point { x: factor * @x, y: factor * @y, z: factor * @z }
}

spec fn Point.dot(self, other: Point) -> Int { @x * other.x + @y * other.y + @z * other.z }

// The matrix times a column vector.
pub spec fn Linear.apply(self, to: Point) -> Point {
  opaque

  Point { x: @a.dot(to), y: @b.dot(to), z: @c.dot(to) }
}

// The sum of these multiples of the rows.
pub spec fn Linear.combination(self, multiples: Point) -> Point {
  @a.times(multiples.x).plus(@b.times(multiples.y)).plus(@c.times(multiples.z))
}

pub proof fn apply_is_linear(map: Linear, base: Point, factor: Int, step: Point) {
  claim map.apply(base.plus(step.times(factor)))
    == map.apply(base).plus(map.apply(step).times(factor))
}

pub proof fn unchanged_applies(to: Point) { claim unchanged().apply(to) == to }

pub proof fn combination_is_linear(rows: Linear, base: Point, factor: Int, step: Point) {
  claim rows.combination(base.plus(step.times(factor)))
    == rows.combination(base).plus(rows.combination(step).times(factor))
}

// The map that applies `first`, and then this one.
pub spec fn Linear.after(self, first: Linear) -> Linear {
  opaque

  Linear { a: first.combination(@a), b: first.combination(@b), c: first.combination(@c) }
}

proof fn after_applies_both(second: Linear, first: Linear, to: Point) {
  claim second.after(first).apply(to) == second.apply(first.apply(to))
}

proof fn after_combines_both(second: Linear, first: Linear, multiples: Point) {
  claim second.after(first).combination(multiples)
    == first.combination(second.combination(multiples))
}

proof fn linear_is_associative(third: Linear, second: Linear, first: Linear) {
  claim third.after(second).after(first) == third.after(second.after(first))

  // It holds row by row.
  after_combines_both(second, first, third.a)
  after_combines_both(second, first, third.b)
  after_combines_both(second, first, third.c)
}

// A symmetry operation, which takes a point x to map * x + shift.
pub spec data Motion { map: Linear, shift: Point }

pub spec fn translation(shift: Point) -> Motion { Motion { map: unchanged(), shift } }

pub spec fn Motion.after(self, first: Motion) -> Motion {
  Motion { map: @map.after(first.map), shift: @map.apply(first.shift).plus(@shift) }
}

pub proof fn after_is_associative(third: Motion, second: Motion, first: Motion) {
  claim third.after(second).after(first) == third.after(second.after(first))

  linear_is_associative(third.map, second.map, first.map)
  after_applies_both(third.map, second.map, first.shift)
  apply_is_linear(third.map, second.map.apply(first.shift), 1, second.shift)
}

pub proof fn unchanged_is_neutral(map: Linear) {
  claim map.after(unchanged()) == map and unchanged().after(map) == map
  claim map.apply(origin()) == origin()
}
