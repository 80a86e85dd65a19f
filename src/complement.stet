// Finds the subgroups that have a group's whole point group, and a given sublattice.
//
// Such a subgroup has the group's generators, each shifted by some translation of the lattice. The
// shifts have to leave every pure translation among their products in the sublattice. Those
// translations are linear in the shifts, so that's a system of equations modulo a prime.
import ./closure { Generators }
import ./exact { Vector }
import ./modular { Row }
import ./operation { Operation }
import ./sublattice { Sublattice, vector_of }

// One pure translation among the generators' products, in the lattice's coordinates. It's `offset`
// if no generator is shifted, and changes by `effects[g][axis]` if generator g is shifted by that
// basis vector.
data Relation { offset: Vector, effects: List<[Vector; 3]> }

pub type Presentation { generators: Generators, relations: List<Relation> }

// The generators' lattice has to be all of their group's translations, as it is in a key.
pub fn Presentation.of(generators: Generators) -> Presentation {
  offsets = offsets_of(generators)
  var relations = offsets.map(offset => Relation { offset, effects: [] })
  for which, operation in generators.operations {
    moved = generators.lattice.basis.map(shift => {
      var shifted = copy generators
      shifted.operations[which] = operation.shifted(shift)
      offsets_of(shifted)
    })

    for at, offset in offsets {
      change = moved.map(after => exact.subtract(after[at], offset))
      relations[at].effects.push([change[0], change[1], change[2]])
    }
  }

  Presentation { generators, relations: Set.of(relations).keys() }
}

fn offsets_of(generators: Generators) -> List<Vector> {
  closure.products_of(generators.operations).offsets.map(
    offset => generators.lattice.coordinates(offset)
      else panic("the lattice has all of the translations")
  )
}

// Visits generators for each of the subgroups, once. They're reduced by the sublattice, so they're
// canonical if the group's were.
pub fn Presentation.each_subgroup<E>(self, sublattice: Sublattice, visit: fn(Generators) fails E) {
  // Multiples of the basis vectors at the forms' pivots reach each coset of the sublattice once.
  axes = sublattice.forms.map(form => modular.pivot_of(form) else panic("a form isn't zero"))
  equations = @relations.flat_map(
    relation => sublattice.forms.map(form => relation.equation(vector_of(form), axes))
  )
  solutions = sublattice.field.solve(equations, @generators.operations.size * axes.size) else return

  solutions.each(shifts => {
    var operations = List<Operation>()
    for which, operation in @generators.operations {
      var translation = operation.translation
      for at, axis in axes {
        shift = shifts[which * axes.size + at]
        translation = exact.add_multiple(translation, shift, @generators.lattice.basis[axis])
      }

      operations.push(Operation {
        ..operation,
        translation: sublattice.lattice.reduce(translation),
      })
    }

    visit(Generators { lattice: sublattice.lattice, operations })
  })
}

// Says that the form vanishes on the translation. The unknowns are each generator's shifts along
// the axes.
fn Relation.equation(self, form: Vector, axes: [Int]) -> Row {
  coefficients = @effects.flat_map(effect => axes.map(axis => exact.dot(form, effect[axis])))
  coefficients + [exact.dot(form, @offset)]
}
