// A cell as the user gave it, and the lattice that it stands for.
import ./centering { Centering }
import ./exact { Matrix }
import ./fraction { FractionVector }
import ./lattice { Lattice }

// Three vectors that have a volume. They're the rows, over their least common denominator.
pub type Cell { pub readonly edges: Matrix, pub readonly denominator: Int }

pub data CenteredCell { centering: Centering, cell: Cell }

pub const unit_cell = Cell { edges: exact.identity, denominator: 1 }

// Returns none if the vectors lie in one plane.
pub fn Cell.of(vectors: [FractionVector; 3]) -> Cell? {
  denominator = fraction.common_denominator(vectors)
  edges = [
    fraction.numerators_over(vectors[0], denominator),
    fraction.numerators_over(vectors[1], denominator),
    fraction.numerators_over(vectors[2], denominator),
  ]

  if exact.wide_determinant(edges).is_zero() { none } else { Cell { edges, denominator } }
}

// Returns the edges, counted over a multiple of the cell's own denominator.
pub fn Cell.edges_over(self, denominator: Int) -> Matrix {
  exact.scale_rows(denominator / @denominator, @edges)
}

// Returns the lattice of the cell's edges and its centering, counted over this denominator. Returns
// none if some translation of it isn't a whole number of those parts.
pub fn CenteredCell.lattice_over(self, denominator: Int) -> Lattice? {
  if denominator % @cell.denominator != 0 { return none }

  edges = @cell.edges_over(denominator)
  var lattice = Lattice.with_basis(edges)
  for sixths in @centering.sixths {
    [x, y, z] = exact.apply(exact.transpose(edges), sixths)
    if x % 6 != 0 or y % 6 != 0 or z % 6 != 0 { return none }
    lattice = lattice.including([x / 6, y / 6, z / 6])
  }

  lattice
}
