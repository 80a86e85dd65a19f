// Why a closure is the group that its generators generate.
//
// All that the code finds is implied by the generators: any set that absorbs them absorbs it too.
// And the code only stops once the set that it has found absorbs the generators. So that set
// absorbs its own members, which makes it a group, and any other group that has the generators has
// all of it.
part of closure

// Whether the motion is one of the first products, or is one of the offsets away from it.
spec fn Products.covers(self, motion: Motion) -> Bool {
  opaque

  any rotation, first in @translations {
    linear(rotation) == motion.map
      and (point(first) == motion.shift
        or any offset in @offsets { point(offset) == motion.shift.minus(point(first)) })
  }
}

spec fn Products.covers_next(self, known: Motion, operations: [Operation]) -> Bool {
  every operation in operations { @covers(known.after(operation.motion())) }
}

spec fn Products.is_implied_by(self, operations: [Operation]) -> Bool {
  (every rotation, first in @translations { implies(operations, motion_of(rotation, first)) })
    and every offset in @offsets { implies(operations, translation(point(offset))) }
}

spec fn motion_of(rotation: Matrix, shift: Vector) -> Motion {
  Motion { map: linear(rotation), shift: point(shift) }
}

// Whether the motion is in the group that the operations generate.
spec fn implies(operations: [Operation], motion: Motion) -> Bool {
  opaque

  every set: Cosets {
    if set.absorbs_all(operations) { set.absorbs(motion) }
  }
}

// What `Products.add` does.
spec fn is_added(before: Products, product: Operation, after: Products) -> Bool {
  if before.translations.get(product.rotation) is some(first) {
    identical(after.translations, before.translations)
      and after.offsets.size == before.offsets.size + 1
      and after.offsets[..before.offsets.size] == before.offsets
      and point(after.offsets[before.offsets.size])
        == point(product.translation).minus(point(first))
  } else {
    after.offsets == before.offsets
      and after.translations.get(product.rotation) == product.translation
      and every rotation: Matrix {
        rotation == product.rotation
          or after.translations.get(rotation) == before.translations.get(rotation)
      }
  }
}

proof fn implies_identity(operations: [Operation]) {
  claim implies(operations, motion_of(exact.identity, exact.zero))
}

proof fn implies_product(operations: [Operation], known: Motion, operation: Operation) {
  require implies(operations, known), operations.has(operation)
  claim implies(operations, known.after(operation.motion()))

  prove every set: Cosets {
    if set.absorbs_all(operations) { set.absorbs(known.after(operation.motion())) }
  } by {
    cosets.absorbs_product(set, known, operation.motion())
  }
}

proof fn implies_difference(operations: [Operation], first: Motion, second: Motion) {
  require implies(operations, first), implies(operations, second), first.map == second.map
  claim implies(operations, translation(first.shift.minus(second.shift)))

  prove every set: Cosets {
    if set.absorbs_all(operations) { set.absorbs(translation(first.shift.minus(second.shift))) }
  } by {
    cosets.absorbs_difference(set, first, second)
  }
}

proof fn stays_implied(
  operations: [Operation],
  before: Products,
  product: Operation,
  after: Products,
) {
  require before.is_implied_by(operations), implies(operations, product.motion())
  require is_added(before, product, after)
  claim after.is_implied_by(operations)

  if before.translations.get(product.rotation) is some(first) {
    implies_difference(operations, product.motion(), motion_of(product.rotation, first))
  }
}

spec fn Products.are_all_of(self, operations: [Operation]) -> Bool {
  @translations.get(exact.identity) == exact.zero
    and @is_implied_by(operations)
    and every rotation, first in @translations {
      @covers_next(motion_of(rotation, first), operations)
    }
}

// Whether multiplying a member of the set by any of the generators gives a member.
spec fn Generators.keep(self, set: Cosets) -> Bool {
  set.absorbs_lattice(@lattice) and set.absorbs_all(@operations)
}

// Whether the motion is in the group that the generators generate.
spec fn Generators.imply(self, motion: Motion) -> Bool {
  opaque

  every set: Cosets {
    if @keep(set) { set.absorbs(motion) }
  }
}

spec fn Generators.imply_lattice(self, vectors: Lattice) -> Bool {
  opaque

  every set: Cosets {
    if @keep(set) { set.absorbs_lattice(vectors) }
  }
}

// Whether the lattice has the rotation's images of the first `count` rows.
spec fn has_images(vectors: Lattice, rotation: Matrix, rows: Matrix, count: Int) -> Bool {
  (count < 1 or vectors.contains(linear(rotation).apply(point(rows[0]))))
    and (count < 2 or vectors.contains(linear(rotation).apply(point(rows[1]))))
    and (count < 3 or vectors.contains(linear(rotation).apply(point(rows[2]))))
}

// Whether `whole` has the offsets, and each rotation's image of `given`.
spec fn Products.fit(self, given: Lattice, whole: Lattice) -> Bool {
  (every offset in @offsets { whole.contains(point(offset)) })
    and every rotation, _ in @translations { has_images(whole, rotation, given.basis, 3) }
}

// Whether the operations are the first products, give or take vectors of the lattice.
spec fn Products.are_listed(self, vectors: Lattice, operations: [Operation]) -> Bool {
  (every operation in operations {
    @translations.get(operation.rotation) is some(first)
      and vectors.contains(point(operation.translation).minus(point(first)))
  })
    and every rotation, _ in @translations {
      any operation in operations { operation.rotation == rotation }
    }
}

proof fn implies_offset(generators: Generators, offset: Point) {
  require implies(generators.operations, translation(offset))
  claim generators.imply(translation(offset))
}

proof fn implies_image(generators: Generators, known: Motion, vector: Point) {
  require implies(generators.operations, known)
  require any row in generators.lattice.basis { point(row) == vector }
  claim generators.imply(translation(known.map.apply(vector)))

  prove every set: Cosets {
    if generators.keep(set) { set.absorbs(translation(known.map.apply(vector))) }
  } by {
    cosets.absorbs_product(set, known, translation(vector))
    cosets.absorbs_difference(set, known.after(translation(vector)), known)
  }
}

proof fn grows(generators: Generators, smaller: Lattice, vector: Point, larger: Lattice) {
  require generators.imply_lattice(smaller), generators.imply(translation(vector))
  require larger.is_spanned_by(smaller, vector), larger.includes(smaller)
  claim generators.imply_lattice(larger)
  claim every known: Point {
    if smaller.contains(known) { larger.contains(known) }
  } by {
    lattice.includes_all(larger, smaller, known)
  }

  prove every set: Cosets {
    if generators.keep(set) { set.absorbs_lattice(larger) }
  } by {
    cosets.absorbs_larger(set, smaller, vector, larger)
  }
}

proof fn has_first_product(products: Products, members: Cosets, rotation: Matrix, first: Vector) {
  require products.are_listed(members.lattice, members.operations)
  require products.translations.get(rotation) == first
  claim members.contains(motion_of(rotation, first))

  prove members.shift_with(linear(rotation)) is some(shift)
    and members.lattice.contains(shift.minus(point(first)))

  if members.shift_with(linear(rotation)) is some(shift) {
    lattice.contains_sum(members.lattice, origin(), -1, shift.minus(point(first)))
  }
}

// To prove something of every member, it's enough to name the first product with its rotation.
proof fn has_rotation_of(products: Products, members: Cosets, member: Motion) {
  require products.are_listed(members.lattice, members.operations), members.contains(member)
  claim any rotation, _ in products.translations { linear(rotation) == member.map }
}

proof fn has_covered(products: Products, members: Cosets, motion: Motion) {
  require products.are_listed(members.lattice, members.operations), products.covers(motion)
  require every offset in products.offsets { members.lattice.contains(point(offset)) }
  claim members.contains(motion)

  prove every rotation, first in products.translations {
    if linear(rotation) == motion.map
        and (point(first) == motion.shift
          or members.lattice.contains(motion.shift.minus(point(first)))) {
      members.contains(motion)
    }
  } by {
    has_first_product(products, members, rotation, first)
    cosets.members_differ(members, motion_of(rotation, first), motion)
  }
}

// If the first products stay inside when they're multiplied by a motion, then all members do.
proof fn absorbs_by_products(products: Products, members: Cosets, motion: Motion) {
  require products.are_listed(members.lattice, members.operations)
  require every rotation, first in products.translations {
    members.contains(motion_of(rotation, first).after(motion))
  }

  claim members.absorbs(motion)

  prove every member: Motion {
    if members.contains(member) { members.contains(member.after(motion)) }
  } by {
    has_rotation_of(products, members, member)
    prove every rotation, first in products.translations {
      if linear(rotation) == member.map { members.contains(member.after(motion)) }
    } by {
      has_first_product(products, members, rotation, first)
      cosets.members_differ(members, motion_of(rotation, first), member)
      cosets.members_differ(members, motion_of(rotation, first).after(motion), member.after(motion))
    }
  }
}

proof fn absorbs_given_vector(products: Products, members: Cosets, vector: Point) {
  require products.are_listed(members.lattice, members.operations)
  require every rotation, _ in products.translations {
    members.lattice.contains(linear(rotation).apply(vector))
  }

  claim members.absorbs(translation(vector))

  prove every rotation, first in products.translations {
    members.contains(motion_of(rotation, first).after(translation(vector)))
  } by {
    has_first_product(products, members, rotation, first)
    known = motion_of(rotation, first)
    cosets.members_differ(members, known, known.after(translation(vector)))
  }

  absorbs_by_products(products, members, translation(vector))
}

proof fn is_kept(generators: Generators, products: Products, members: Cosets) {
  require products.are_all_of(generators.operations),
    products.fit(generators.lattice, members.lattice)
  require products.are_listed(members.lattice, members.operations)
  claim generators.keep(members)

  rows = linear(generators.lattice.basis)
  absorbs_given_vector(products, members, rows.a)
  absorbs_given_vector(products, members, rows.b)
  absorbs_given_vector(products, members, rows.c)
  prove every operation in generators.operations { members.absorbs(operation.motion()) } by {
    prove every rotation, first in products.translations {
      members.contains(motion_of(rotation, first).after(operation.motion()))
    } by {
      has_covered(products, members, motion_of(rotation, first).after(operation.motion()))
    }

    absorbs_by_products(products, members, operation.motion())
  }
}

proof fn implies_member(
  generators: Generators,
  products: Products,
  members: Cosets,
  member: Motion,
) {
  require products.is_implied_by(generators.operations), generators.imply_lattice(members.lattice)
  require products.are_listed(members.lattice, members.operations), members.contains(member)
  claim generators.imply(member)

  has_rotation_of(products, members, member)
  prove every rotation, first in products.translations {
    if linear(rotation) == member.map { generators.imply(member) }
  } by {
    known = motion_of(rotation, first)
    shift = member.shift.minus(known.shift)
    has_first_product(products, members, rotation, first)
    cosets.members_differ(members, known, member)
    geometry.unchanged_is_neutral(known.map)
    geometry.unchanged_applies(known.shift)
    prove every set: Cosets {
      if generators.keep(set) { set.absorbs(member) }
    } by {
      cosets.absorbs_translation(set, members.lattice, shift)
      cosets.absorbs_product(set, translation(shift), known)
    }
  }
}

spec fn Generators.imply_all(self, members: Cosets) -> Bool {
  every member: Motion {
    if members.contains(member) { @imply(member) }
  }
}

// The generators keep the members, and imply each of them. So the members keep one another.
proof fn is_generated(generators: Generators, products: Products, members: Cosets) {
  require products.are_all_of(generators.operations),
    products.fit(generators.lattice, members.lattice)
  require generators.imply_lattice(members.lattice)
  require products.are_listed(members.lattice, members.operations)
  claim members.is_closed() and generators.keep(members) and generators.imply_all(members)

  is_kept(generators, products, members)
  has_first_product(products, members, exact.identity, exact.zero)
  prove generators.imply_all(members) by {
    prove every member: Motion {
      if members.contains(member) { generators.imply(member) }
    } by {
      implies_member(generators, products, members, member)
    }
  }
}

// A group's pure translations are its lattice.
proof fn has_translation(group: Closure, vector: Point) {
  claim group.members().contains(translation(vector)) == group.lattice.contains(vector)

  cosets.members_differ(group.members(), translation(origin()), translation(vector))
}

proof fn is_kept_by_members(group: Closure, generators: Generators) {
  claim generators.keep(group.members()) == group.contains_all(generators)

  rows = linear(generators.lattice.basis)

  // The lattice counts through its three basis vectors.
  has_translation(group, rows.a)
  has_translation(group, rows.b)
  has_translation(group, rows.c)
  prove every motion: Motion {
    group.members().absorbs(motion) == group.members().contains(motion)
  } by {
    cosets.closed_absorbs_members(group.members(), motion)
  }
}

proof fn is_smallest(generators: Generators, group: Closure) {
  require generators.keep(group.members()), generators.imply_all(group.members())
  claim group.contains_all(generators)
  claim every other: Closure {
    if other.contains_all(generators) { other.includes(group) }
  } by {
    is_kept_by_members(other, generators)
    prove every motion: Motion {
      if group.members().contains(motion) { other.members().contains(motion) }
    } by {
      cosets.closed_absorbs_members(other.members(), motion)
    }
  }
}
