// Finds the maximal sublattices that a point group keeps.
//
// Each one has p times the lattice in it, for some prime p. So it's where 1, 2 or 3 linear forms in
// the lattice's coordinates vanish modulo p, and its index is p, p^2 or p^3. The rotations keep it
// if they keep the space that those forms span, and it's maximal if they keep no smaller such
// space.
import ./exact { Matrix, Vector }
import ./lattice { Lattice }
import ./modular { Field, Row }

// Every rotation's order divides this, so its eigenvalues are roots of unity of this order.
const common_order = 12

// The forms are in echelon form.
pub data Sublattice { lattice: Lattice, field: Field, forms: List<Row> }

// How a point group's generators act on a lattice, in the lattice's own basis. `kept` is the
// vectors that every sublattice has to have, in that basis too.
pub type Action {
  lattice: Lattice,
  on_forms: List<Matrix>,
  on_vectors: List<Matrix>,
  kept: List<Row>,
}

pub fn Action.of(lattice: Lattice, rotations: [Matrix], kept: [Vector] = []) -> Action {
  on_forms = rotations.map(rotation => {
    images = exact.product(lattice.basis, exact.transpose(rotation))
    lattice.coordinates_of_rows(images) else panic("a group's rotations keep its lattice")
  })

  Action {
    lattice,
    on_forms,
    on_vectors: on_forms.map(exact.transpose),
    kept: kept.map(vector => copy vector[..]),
  }
}

// Visits each maximal sublattice that has this index and the kept vectors. The time that it takes
// doesn't grow with the number of those that lack them.
pub fn Action.each_maximal<E>(self, index: Int, visit: fn(Sublattice) fails E) {
  (field, dimension) = modular.prime_power(index) else return
  match dimension {
    1 => for space in eigenspaces(field, @on_forms) {
      forms = if @kept.is_empty() { space } else { field.subspace(space, @kept) }
      field.each_line(forms, form => visit(@sublattice(field, [form])))
    }
    // A plane of forms is kept if the line of vectors on which they vanish is. If that line isn't
    // its whole eigenspace, then a plane of vectors is kept as well, so the sublattice isn't
    // maximal.
    2 => for space in eigenspaces(field, @on_vectors) {
      if space.size == 1 and eigenspaces(field, @on_forms, space).is_empty() {
        @visit_if_kept(field, field.null_space(space, 3), visit)
      }
    }
    3 => if eigenspaces(field, @on_forms).is_empty()
        and eigenspaces(field, @on_vectors).is_empty() {
      @visit_if_kept(field, field.null_space([], 3), visit)
    }
    else => {}
  }
}

fn Action.visit_if_kept<E>(self, field: Field, forms: [Row], visit: fn(Sublattice) fails E) {
  if forms.all(form => @kept.all(vector => field.dot(form, vector) == 0)) {
    visit(@sublattice(field, forms))
  }
}

fn Action.sublattice(self, field: Field, forms: [Row]) -> Sublattice {
  var lattice = @lattice.scaled(field.prime)
  for row in field.null_space(forms, 3) {
    lattice = lattice.including(@lattice.vector_at(vector_of(row)))
  }

  Sublattice { lattice, field, forms: field.echelon(forms) }
}

pub fn vector_of(row: [Int]) -> Vector { [row[0], row[1], row[2]] }

// Returns a basis for each common eigenspace of the matrices, among the vectors whose dot product
// with every constraint is zero. A line is kept by all the matrices just if it's in one of them.
fn eigenspaces(field: Field, matrices: [Matrix], constraints: [Row] = []) -> List<List<Row>> {
  space = field.null_space(constraints, 3)
  if space.is_empty() { return [] }
  [matrix, ..] = matrices else return [space]

  field.roots_of_unity(common_order).flat_map(eigenvalue => {
    var narrower = copy constraints
    for axis, row in matrix {
      narrower.push(copy exact.add_multiple(row, -eigenvalue, exact.identity[axis])[..])
    }

    eigenspaces(field, matrices[1..], narrower)
  })
}
