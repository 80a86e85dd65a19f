// Counts the steps that a subgroup has to be below a group, from their point groups and lattices.
// The count that goes by their types is in type_graph.
import ./closure { Closure }
import ./lattice { Lattice }
import ./modular
import ./point_group { Family }

// Returns the primes up to `limit` by which a cell grows on the way to a lattice inside its own.
pub fn primes_between(lattice: Lattice, final: Lattice, limit: Int) -> List<Int> {
  Set.of(lattice.edge_factors_to(final).flat_map(factor => modular.primes_in(factor, limit))).keys()
}

// No chain from the group to a subgroup that has this point-group order and lattice is shorter than
// the result. Of the k steps, it counts those whose index is a power of one of the primes, which
// the caller finds once since that can be slow.
pub fn fewest_steps(group: Closure, final_order: Int, final: Lattice, primes: [Int]) -> Int {
  family = point_group.family(group.rotations())

  // A t step's index is 2 or 3, or else 4 in a cubic group.
  point_ratio = group.order() / final_order
  twos = modular.exponent_in(point_ratio, 2)
  t_steps = modular.exponent_in(point_ratio, 3)
    + if family is :cubic { twos.ceil_div(2) } else { twos }

  // A k step keeps p times each translation, so it makes no edge more than p times as long.
  factors = group.lattice.edge_factors_to(final)
  t_steps + primes.sum(prime => {
    a = modular.exponent_in(factors[0], prime)
    b = modular.exponent_in(factors[1], prime)
    c = modular.exponent_in(factors[2], prime)
    max(max(a, max(b, c)), (a + b + c).ceil_div(most_edges(family, prime)))
  })
}

// Returns whether the cell grows by a power of 2, in which case no step's index is above 4.
pub fn only_doubles(lattice: Lattice, final: Lattice) -> Bool {
  lattice.edge_factors_to(final).all(factor => (factor & (factor - 1)) == 0)
}

// How many edges one k step can multiply by the prime, in any group of the family or below one.
// Edges only have to grow together where a rotation turns one into another.
table most_edges(family: Family, prime: Int) -> Int {
  :cubic      | 2 => 2
  :cubic      | _ => 3
  :hexagonal  | 3 => 1
  :hexagonal  | _ => 2
  :tetragonal | 2 => 1
  :tetragonal | _ => 2
  :lower      | _ => 1
}
