// Finds a space group's maximal subgroups. By Hermann's theorem, each of them keeps either the
// lattice or the point group.
import ./closure { Closure, Generators }
import ./point_group { Catalog }
import ./step { Step }

// Visits a step to each maximal subgroup whose index is at most `max_index`. `key` is the group's
// canonical generators, and each step has the subgroup's.
pub fn each_step<E>(
  group: Closure,
  key: Generators,
  catalog: Catalog,
  max_index: Int,
  visit: fn(Step) fails E,
) {
  rotations = key.operations.map(operation => operation.rotation)
  for subgroup in catalog.maximal_subgroups(rotations) {
    point_ratio = group.order() / subgroup.rotations.size
    if point_ratio <= max_index {
      visit(Step.keeping_lattice(group.generators_over(subgroup.generators), point_ratio))
    }
  }
}
