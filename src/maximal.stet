// Finds a space group's maximal subgroups. By Hermann's theorem, each of them keeps either the
// lattice or the point group.
import ./closure { Closure, Generators }
import ./complement { Presentation }
import ./point_group { Catalog }
import ./step { Step }
import ./sublattice { Action }

// Visits a step to each maximal subgroup whose index is at most `max_index`. `key` is the group's
// canonical generators, and each step has the subgroup's. The translationengleiche steps come
// first, and each kind is in order of index.
pub fn each_step<E>(
  group: Closure,
  key: Generators,
  catalog: Catalog,
  max_index: Int,
  visit: fn(Step) fails E,
) {
  if max_index < 2 { return }

  rotations = key.operations.map(operation => operation.rotation)
  for subgroup in catalog.maximal_subgroups(rotations) {
    point_ratio = group.order() / subgroup.rotations.size
    if point_ratio <= max_index {
      visit(Step.keeping_lattice(group.generators_over(subgroup.generators), point_ratio))
    }
  }

  action = Action.of(key.lattice, rotations)
  presentation = Presentation.of(key)
  for enlargement in 2..=max_index {
    action.each_maximal(enlargement, sublattice => {
      presentation.each_subgroup(sublattice, subgroup => {
        visit(Step.keeping_point_group(subgroup, enlargement))
      })
    })
  }
}
