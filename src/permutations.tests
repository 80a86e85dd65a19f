// A slow model that knows nothing of the two kinds of subgroup, or of linear algebra. A maximal
// subgroup of index n is what fixes a point when the group permutes n points primitively, so it
// tries every way to assign permutations to the generators.
//
// To make the group finite, it counts translations modulo a larger cell.
import ./closure { Generators }
import ./exact { Matrix, Vector }
import ./operation { Operation }

type Permutation = List<Int>

// `products[e][g]` is the position of element e times generator g. The identity comes first.
pub data FiniteGroup { elements: List<Operation>, products: List<List<Int>> }

// Lists the lattice's basis among the operations.
pub fn listed(generators: Generators) -> List<Operation> {
  generators.operations + generators.lattice.basis.map(translation => Operation {
    rotation: exact.identity,
    translation,
  })
}

// Multiplies the generators out. `period` is in the same units as their translations.
pub fn FiniteGroup.of(generators: [Operation], period: Int) -> FiniteGroup {
  FiniteGroup.modulo(generators, [[period, 0, 0], [0, period, 0], [0, 0, period]])
}

// The same, modulo a cell whose basis is triangular, and whose lattice the rotations keep.
pub fn FiniteGroup.modulo(generators: [Operation], cell: Matrix) -> FiniteGroup {
  one = Operation { rotation: [[1, 0, 0], [0, 1, 0], [0, 0, 1]], translation: [0, 0, 0] }
  var group = FiniteGroup { elements: [one], products: [] }, positions = Map.of_pairs([(one, 0)])
  while group.products.size < group.elements.size {
    var row = List<Int>()
    for generator in generators {
      product = times(group.elements[group.products.size], generator, cell)
      if not positions.has(product) {
        positions[product] = group.elements.size
        group.elements.push(product)
      }

      row.push(positions.get(product) else panic("it was just added"))
    }

    group.products.push(row)
  }

  group
}

pub fn times(a: Operation, b: Operation, cell: Matrix) -> Operation {
  var product = Operation { rotation: [[0; 3]; 3], translation: a.translation }
  for i in 0..3 {
    for j in 0..3 {
      product.translation[i] += a.rotation[i][j] * b.translation[j]
      for k in 0..3 {
        product.rotation[i][k] += a.rotation[i][j] * b.rotation[j][k]
      }
    }
  }

  Operation { ..product, translation: wrapped(product.translation, cell) }
}

// Moves a point into the cell, a basis vector at a time.
pub fn wrapped(point: Vector, cell: Matrix) -> Vector {
  var inside = point
  for axis in reverse 0..3 {
    cells = inside[axis].floor_div(cell[axis][axis])
    for i in 0..3 { inside[i] -= cells * cell[axis][i] }
  }

  inside
}

// Returns the elements of each maximal subgroup that has this index.
pub fn FiniteGroup.maximal_subgroups(self, index: Int) -> List<Set<Operation>> {
  require 2 <= index <= 5

  var assignments: List<List<Permutation>> = [[]]
  for _ in @products[0] {
    assignments = assignments
      .flat_map(known => permutations(index).map(next => copy known + [next]))
      .filter(assigned => @images(assigned, index) is not none)
  }

  var subgroups = List<Set<Operation>>()
  for assigned in assignments {
    images = @images(assigned, index) else panic("only those that work were kept")
    if not is_primitive(images.values(), index) { continue }
    subgroups.push_unique(Set.of(images.filter_map((at, image) => if image[0] == 0 {
      @elements[at]
    } else {
      none
    })))
  }

  subgroups
}

// Extends the first few generators' permutations to their products, or returns none if one element
// would get two.
fn FiniteGroup.images(self, assigned: [Permutation], points: Int) -> Map<Int, Permutation>? {
  var images = Map.of_pairs([(0, List.filled_by(points, point => point))])
  var reached: List<Int> = [0], done = 0
  while done < reached.size {
    element = reached[done]
    for which, permutation in assigned {
      before = images.get(element) else panic("it was reached")
      image = permutation.map(point => before[point])
      product = @products[element][which]
      if images.get(product) is some(known) {
        if known != image { return none }
      } else {
        images[product] = image
        reached.push(product)
      }
    }

    done += 1
  }

  images
}

fn permutations(points: Int) -> List<Permutation> {
  if points == 0 { return [[]] }
  permutations(points - 1)
    .flat_map(shorter => List.filled_by(points, at => shorter[..at] + [points - 1] + shorter[at..]))
}

// A transitive group on a prime number of points is primitive. On four, it has to have a 3-cycle.
fn is_primitive(group: [Permutation], points: Int) -> Bool {
  is_transitive = Set.of(group.map(permutation => permutation[0])).size == points
  is_transitive and (points != 4 or group.has([0, 2, 3, 1]))
}
