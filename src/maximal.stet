// Finds a space group's maximal subgroups. By Hermann's theorem, each of them keeps either the
// lattice or the point group.
import ./closure { Closure, Generators }
import ./complement { Presentation }
import ./exact
import ./lattice { Lattice }
import ./modular
import ./point_group { Catalog }
import ./step { Step }
import ./sublattice { Action }

// Visits a step to each maximal subgroup whose index is at most `max_index`. `key` is the group's
// canonical generators, and each step has the subgroup's. The translationengleiche steps come
// first, and each kind is in order of index.
//
// `kept` is a lattice inside the group's. No subgroup that lacks any of it is visited, or even
// worked out.
pub fn each_step<E>(
  group: Closure,
  key: Generators,
  catalog: Catalog,
  max_index: Int,
  kept: Lattice?,
  visit: fn(Step) fails E,
) {
  if max_index < 2 { return }

  rotations = key.operations.map(operation => operation.rotation)
  for subgroup in catalog.maximal_subgroups(rotations) {
    point_ratio = group.order() / subgroup.rotations.size
    if point_ratio <= max_index {
      visit(Step.keeping_lattice(group.generators_over(subgroup.generators), point_ratio))
    }
  }

  if kept is some(lattice) {
    if lattice == key.lattice { return }

    basis = key.lattice.transformation_to(lattice) else panic("the group has the kept lattice")
    action = Action.of(key.lattice, rotations, basis)
    presentation = Presentation.of(key)
    for enlargement in modular.prime_powers_in(exact.determinant(basis), max_index) {
      each_enlargement(action, presentation, enlargement, visit)
    }
  } else {
    action = Action.of(key.lattice, rotations)
    presentation = Presentation.of(key)
    for enlargement in 2..=max_index { each_enlargement(action, presentation, enlargement, visit) }
  }
}

data StepFound { step: Step }

// Returns the first step that's wanted, of those that `each_step` visits. None of the later ones is
// worked out.
pub fn first_step<E>(
  group: Closure,
  key: Generators,
  catalog: Catalog,
  max_index: Int,
  kept: Lattice?,
  is_wanted: fn(Step) -> Bool fails E,
) -> Step? {
  // A visitor can only stop the loops that call it by failing, so it fails with the step.
  each_step(group, key, catalog, max_index, kept, step => {
    if is_wanted(step) { fail StepFound { step } }
  }) catch StepFound(found) {
    return found.step
  }

  none
}

fn each_enlargement<E>(
  action: Action,
  presentation: Presentation,
  enlargement: Int,
  visit: fn(Step) fails E,
) {
  action.each_maximal(enlargement, sublattice => {
    presentation.each_subgroup(sublattice, subgroup => {
      visit(Step.keeping_point_group(subgroup, enlargement))
    })
  })
}
