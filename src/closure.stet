// Works out a whole space group from its generators.
part proofs/closure, proofs/key

import ./exact { Matrix, Vector }
import ./lattice { Lattice }
import ./operation { Operation }
import ./point_group
import ./proofs/cosets { Cosets }
import ./proofs/geometry { Motion, Point, linear, origin, point, translation }

// The order of m-3m. No finite group of integer matrices in three dimensions is larger.
const max_order = 48

// Stands for the group that the lattice's translations and the operations generate together.
pub data Generators { lattice: Lattice, operations: List<Operation> }

// A space group: all of its translations, and one operation for each rotation. The operations are
// sorted and reduced by the lattice, so two closures are equal just if they're the same group.
pub type Closure { pub readonly lattice: Lattice, pub readonly operations: List<Operation> }
  claim is_tidy(@lattice, @operations)
  claim Cosets { lattice: @lattice, operations: @operations }.is_closed()

spec fn is_tidy(lattice: Lattice, operations: [Operation]) -> Bool {
  opaque

  operations.strictly_sorted((a, b) => a.rotation < b.rotation)
    and every operation in operations { lattice.is_reduced(operation.translation) }
}

pub spec fn Closure.members(self) -> Cosets {
  Cosets { lattice: @lattice, operations: @operations }
}

// Whether every member of the other group is one of this one's.
pub spec fn Closure.includes(self, other: Closure) -> Bool {
  opaque

  every motion: Motion {
    if other.members().contains(motion) { @members().contains(motion) }
  }
}

// Whether all of the generators are members.
pub spec fn Closure.contains_all(self, generators: Generators) -> Bool {
  @lattice.includes(generators.lattice)
    and every operation in generators.operations { @members().contains(operation.motion()) }
}

// Whether it's the smallest group that has the generators.
pub spec fn Closure.is_generated_by(self, generators: Generators) -> Bool {
  @contains_all(generators) and every other: Closure {
    if other.contains_all(generators) { other.includes(self) }
  }
}

Closure is Equal

// The generators' rotations have infinitely many products, so they aren't a space group's.
pub data InfinitePointGroup {}

// What's found by multiplying some operations together in every way.
pub data Products {
  // The translation of the first product that had each rotation.
  translations: Map<Matrix, Vector>,

  // How far each later product was from that first one. By Schreier's lemma, these generate all the
  // pure translations among the products. Their number and order depend only on the rotations.
  offsets: List<Vector>,
}

pub fn products_of(operations: [Operation]) -> Products {
  claim if succeeds { result.are_all_of(operations) }

  var found = Products { translations: Map.of_pairs([(exact.identity, exact.zero)]), offsets: [] }
  var pending = Deque<Operation>()
  pending.push_back(Operation { rotation: exact.identity, translation: exact.zero })
  proof implies_identity(operations)
  while pending.pop_front() is some(known) {
    invariant every waiting in pending.items() { implies(operations, waiting.motion()) }
    invariant every rotation, translation in found.translations {
      pending.items().has(Operation { rotation, translation })
        or found.covers_next(motion_of(rotation, translation), operations)
    }

    for at, operation in operations {
      invariant found.translations.get(exact.identity) == exact.zero
        and found.is_implied_by(operations)
      invariant found.covers_next(known.motion(), operations[..at])
      invariant every rotation, translation in found.translations {
        Operation { rotation, translation } == known
          or pending.items().has(Operation { rotation, translation })
          or found.covers_next(motion_of(rotation, translation), operations)
      }

      product = known.after(operation)
      proof implies_product(operations, known.motion(), operation)
      spec before = found
      is_new = found.add(product)
      proof stays_implied(operations, before, product, found)
      if is_new { pending.push_back(product) }
    }
  }

  found
}

// Returns true if the product is the first with its rotation.
fn Products.add(edit self, product: Operation) -> Bool {
  claim if succeeds {
    result == not (old @translations).has(product.rotation) and is_added(old self, product, self)
  }

  claim if succeeds { @covers(product.motion()) }
  claim if succeeds {
    every motion: Motion {
      if (old self).covers(motion) { @covers(motion) }
    }
  }

  if @translations.get(product.rotation) is some(first) {
    @offsets.push(exact.subtract(product.translation, first))
    return false
  }

  // The trace gives away a matrix whose powers grow quickly, before they can overflow.
  if @translations.size == max_order or exact.trace_of(product.rotation).abs() > 3 {
    fail InfinitePointGroup {}
  }

  @translations[product.rotation] = product.translation
  true
}

pub fn Closure.of(generators: Generators) -> Closure {
  claim if succeeds { result.is_generated_by(generators) }

  products = products_of(generators.operations)
  lattice = products.lattice_with(generators)
  operations = products.reduced_by(lattice)
  spec members = Cosets { lattice, operations }
  proof is_generated(generators, products, members)
  group = Closure { lattice, operations }
  proof is_smallest(generators, group)
  group
}

// Returns the lattice of the whole group. The products have to be the generators'.
fn Products.lattice_with(self, generators: Generators) -> Lattice {
  proved require @is_implied_by(generators.operations)
  claim if succeeds {
    generators.imply_lattice(result) and @fit(generators.lattice, result)
  }

  var lattice = generators.lattice
  for offset in @offsets {
    invariant generators.imply_lattice(lattice)

    lattice = lattice.including(offset)
    proof implies_offset(generators, point(offset))
  }

  for rotation, first in @translations {
    invariant every offset in @offsets { lattice.contains(point(offset)) }
    invariant every done, _ in @translations {
      _rest.has(done) or has_images(lattice, done, generators.lattice.basis, 3)
    }

    spec earlier = lattice
    for at, vector in generators.lattice.basis {
      invariant every known: Point {
        if earlier.contains(known) { lattice.contains(known) }
      }

      invariant has_images(lattice, rotation, generators.lattice.basis, at)

      spec before = lattice
      image = exact.apply(rotation, vector)
      lattice = lattice.including(image)
      proof implies_image(generators, motion_of(rotation, first), point(vector))
      proof grows(generators, before, point(image), lattice)
    }
  }

  lattice
}

// Returns one operation for each rotation, in order.
fn Products.reduced_by(self, lattice: Lattice) -> List<Operation> {
  claim if succeeds { is_tidy(lattice, result) and @are_listed(lattice, result) }

  operations = @translations.map((rotation, translation) => Operation {
    rotation,
    translation: lattice.reduce(translation),
  })

  prove every at, entry in @translations.entry_list() {
    operations[at].rotation == entry.key
      and lattice.is_reduced(operations[at].translation)
      and lattice.contains(point(operations[at].translation).minus(point(entry.value)))
  }

  in_order(operations)
}

fn in_order(operations: [Operation]) -> List<Operation> {
  claim is_permutation(result, operations)
  claim result.sorted((a, b) => a.rotation < b.rotation)

  operations.sorted_by(operation => operation.rotation)
}

// Returns the order of the point group, which is the number of operations in a primitive cell.
pub fn Closure.order(self) -> Int { @operations.size }

pub fn Closure.rotations(self) -> List<Matrix> { @operations.map(operation => operation.rotation) }

pub fn Closure.operation_with(self, rotation: Matrix) -> Operation? {
  claim if result is some(found) {
    found.rotation == rotation and @operations.has(found)
  } else {
    every operation in @operations { operation.rotation != rotation }
  }

  found = try @operations.first_where(operation => operation.rotation == rotation)
  found
}

pub fn Closure.has(self, operation: Operation) -> Bool {
  claim if succeeds { result == @members().contains(operation.motion()) }

  proof finds_rotation(self, operation.rotation)
  own = @operation_with(operation.rotation) else return false
  reduced = @lattice.reduce(operation.translation)
  proof is_member_if_same(self, own, operation, reduced)
  reduced == own.translation
}

// Returns whether the generators' whole group is inside this one.
pub fn Closure.has_all(self, generators: Generators) -> Bool {
  claim if succeeds { result == @contains_all(generators) }

  generators.lattice.basis.all(vector => @lattice.has(vector))
    and generators.operations.all(operation => @has(operation))
}

// Returns the group's canonical generators: its lattice, and its operations for the point group's
// canonical generators. All sets of generators of one group lead to the same ones.
pub fn Closure.key(self) -> Generators {
  claim if succeeds { @is_generated_by(result) }

  rotations = point_group.canonical_generators(@rotations())
  key = @generators_over(rotations)
  proof is_generated_by_key(self, rotations, key)
  key
}

// Returns generators for the subgroup that has the whole lattice, and the point group that some of
// this group's rotations generate.
pub fn Closure.generators_over(self, rotations: [Matrix]) -> Generators {
  claim result.lattice == @lattice and result.operations.size == rotations.size
  claim every at, operation in result.operations {
    operation.rotation == rotations[at] and @operations.has(operation)
  }

  operations = rotations.map(
    rotation => @operation_with(rotation) else panic("the rotation is one of the group's")
  )
  Generators { lattice: @lattice, operations }
}

// Two lists of generators have the same key if each is inside the other's group.
pub proof fn group_has_one_key(first: Generators, second: Generators) {
  claim if Closure.of(first) returns a and Closure.of(second) returns b and a.key() returns key {
    if a.contains_all(second) and b.contains_all(first) { b.key() == key }
  }

  closures_go_by_members()
}

// In particular, neither their order nor any repeats matter.
pub proof fn listing_is_ignored(first: Generators, second: Generators) {
  require first.lattice == second.lattice
  require every operation in first.operations { second.operations.has(operation) }
  require every operation in second.operations { first.operations.has(operation) }
  claim if Closure.of(first) returns a and Closure.of(second) returns b and a.key() returns key {
    b.key() == key
  }

  group_has_one_key(first, second)
}

// A key leads back to its own group.
pub proof fn key_gives_group_back(group: Closure) {
  claim if group.key() returns key and Closure.of(key) returns again { again == group }

  closures_go_by_members()
}

pub proof fn no_other_group_has_key(first: Closure, second: Closure) {
  claim if first.key() returns a and second.key() returns b and a == b { first == second }

  closures_go_by_members()
}
