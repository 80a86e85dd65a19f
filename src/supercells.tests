// A slow model of the klassengleiche steps, for the indexes that are too large to try permutations
// for. It knows nothing of primes, eigenvalues or equations. It tries every larger cell, and every
// way to shift the generators inside that cell.
import ./closure { Generators }
import ./exact { Matrix, Vector }
import ./operation { Operation }
import ./permutations { times, wrapped }

// The group that the operations generate together with the translations of the cell.
pub data Subgroup { cell: Matrix, operations: List<Operation> }

// Returns each maximal subgroup that has the group's rotations, and a cell `index` times as large.
// The generators' lattice has to be all of their group's translations.
pub fn maximal_subgroups(group: Generators, index: Int) -> List<Subgroup> {
  var between = List<Matrix>()
  for divisor in 2..index {
    if index % divisor == 0 { between.append(kept_cells(group, divisor)) }
  }

  kept_cells(group, index)
    .filter(cell => not between.any(smaller => cell.all(edge => repeats_by(smaller, edge))))
    .flat_map(cell => subgroups_with(group, cell))
}

fn repeats_by(cell: Matrix, shift: Vector) -> Bool { wrapped(shift, cell) == [0, 0, 0] }

// Returns a cell for each sublattice of this index that the group's rotations keep.
fn kept_cells(group: Generators, index: Int) -> List<Matrix> {
  transformations(index)
    .map(rows => exact.product(rows, group.lattice.basis))
    .filter(
      cell => group.operations.all(
        operation => cell.all(edge => repeats_by(cell, exact.apply(operation.rotation, edge)))
      )
    )
}

// Returns the matrices in Hermite normal form that have this determinant.
fn transformations(index: Int) -> List<Matrix> {
  var found = List<Matrix>()
  for p in 1..=index {
    for q in 1..=index {
      if index % (p * q) != 0 { continue }
      for n in 0..p * p * q {
        found.push([[p, 0, 0], [n % p, q, 0], [n / p % p, n / p / p, index / p / q]])
      }
    }
  }

  found
}

fn subgroups_with(group: Generators, cell: Matrix) -> List<Subgroup> {
  translations =
    group.lattice.basis.map(translation => Operation { rotation: exact.identity, translation })
  shifts = permutations.FiniteGroup.modulo(translations, cell).elements

  var choices: List<List<Operation>> = [[]]
  for operation in group.operations {
    choices = choices
      .flat_map(chosen => shifts.map(shift => copy chosen + [times(shift, operation, cell)]))
      .filter(chosen => keeps_cell(chosen, cell))
  }

  choices.map(operations => Subgroup { cell, operations })
}

// Returns false if two products differ by just a translation, which would make the cell smaller.
fn keeps_cell(generators: [Operation], cell: Matrix) -> Bool {
  var reached: List<Operation> = [Operation { rotation: exact.identity, translation: [0, 0, 0] }]
  var done = 0
  while done < reached.size {
    for generator in generators {
      product = times(reached[done], generator, cell)
      match reached.find_where(known => known.rotation == product.rotation) {
        some(at) => if reached[at] != product { return false }
        none => reached.push(product)
      }
    }

    done += 1
  }

  true
}

// The number of sublattices of each index is the sequence A001001.
expect [1, 2, 3, 4, 5, 6, 7, 8].map(index => transformations(index).size)
  == [1, 7, 13, 35, 31, 91, 57, 155]
