// Works out a whole space group from its generators.
import ./exact { Matrix, Vector }
import ./lattice { Lattice }
import ./operation { Operation }
import ./point_group

// The order of m-3m. No finite group of integer matrices in three dimensions is larger.
const max_order = 48

// Stands for the group that the lattice's translations and the operations generate together.
pub data Generators { lattice: Lattice, operations: List<Operation> }

// A space group: all of its translations, and one operation for each rotation. The operations are
// sorted and reduced by the lattice, so two closures are equal just if they're the same group.
pub type Closure { pub readonly lattice: Lattice, pub readonly operations: List<Operation> }

Closure is Equal

// The generators' rotations have infinitely many products, so they aren't a space group's.
pub data InfinitePointGroup {}

// What's found by multiplying some operations together in every way.
pub data Products {
  // The translation of the first product that had each rotation.
  translations: Map<Matrix, Vector>,

  // How far each later product was from that first one. By Schreier's lemma, these generate all the
  // pure translations among the products. Their number and order depend only on the rotations.
  offsets: List<Vector>,
}

pub fn products_of(operations: [Operation]) -> Products {
  var found = Products { translations: Map.of_pairs([(exact.identity, exact.zero)]), offsets: [] }
  var pending = Deque<Operation>()
  pending.push_back(Operation { rotation: exact.identity, translation: exact.zero })
  while pending.pop_front() is some(known) {
    for operation in operations {
      product = known.after(operation)
      if found.translations.get(product.rotation) is some(first) {
        found.offsets.push(exact.subtract(product.translation, first))
        continue
      }

      // The trace gives away a matrix whose powers grow quickly, before they can overflow.
      if found.translations.size == max_order or exact.trace_of(product.rotation).abs() > 3 {
        fail InfinitePointGroup {}
      }

      found.translations[product.rotation] = product.translation
      pending.push_back(product)
    }
  }

  found
}

pub fn Closure.of(generators: Generators) -> Closure {
  products = products_of(generators.operations)
  var lattice = generators.lattice
  for offset in products.offsets { lattice = lattice.including(offset) }
  for rotation, _ in products.translations {
    for vector in generators.lattice.basis {
      lattice = lattice.including(exact.apply(rotation, vector))
    }
  }

  operations = products.translations.map((rotation, translation) => Operation {
    rotation,
    translation: lattice.reduce(translation),
  })

  Closure { lattice, operations: operations.sorted_by(operation => operation.rotation) }
}

// Returns the order of the point group, which is the number of operations in a primitive cell.
pub fn Closure.order(self) -> Int { @operations.size }

pub fn Closure.rotations(self) -> List<Matrix> { @operations.map(operation => operation.rotation) }

pub fn Closure.operation_with(self, rotation: Matrix) -> Operation? {
  found = try @operations.first_where(operation => operation.rotation == rotation)
  found
}

pub fn Closure.has(self, operation: Operation) -> Bool {
  own = @operation_with(operation.rotation) else return false
  @lattice.reduce(operation.translation) == own.translation
}

// Returns whether the generators' whole group is inside this one.
pub fn Closure.has_all(self, generators: Generators) -> Bool {
  generators.lattice.basis.all(vector => @lattice.has(vector))
    and generators.operations.all(operation => @has(operation))
}

// Returns the group's canonical generators: its lattice, and its operations for the point group's
// canonical generators. All sets of generators of one group lead to the same ones.
pub fn Closure.key(self) -> Generators {
  @generators_over(point_group.canonical_generators(@rotations()))
}

// Returns generators for the subgroup that has the whole lattice, and the point group that some of
// this group's rotations generate.
pub fn Closure.generators_over(self, rotations: [Matrix]) -> Generators {
  operations = rotations.map(
    rotation => @operation_with(rotation) else panic("the rotation is one of the group's")
  )
  Generators { lattice: @lattice, operations }
}
