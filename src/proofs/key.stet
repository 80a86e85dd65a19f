// Why a group has one key, and a key one group.
part of closure

proof fn finds_rotation(group: Closure, rotation: Matrix) {
  claim if every operation in group.operations { operation.rotation != rotation } {
    every shift: Point {
      not group.members().contains(Motion { map: linear(rotation), shift })
    }
  }

  unfold group.members().shift_with(linear(rotation))
}

proof fn has_own(group: Closure, own: Operation) {
  require group.operations.has(own)
  claim group.members().contains(own.motion()) and group.lattice.is_reduced(own.translation)

  unfold is_tidy(group.lattice, group.operations)
  unfold group.members().shift_with(linear(own.rotation))
  prove group.members().shift_with(linear(own.rotation)) == point(own.translation)
  lattice.contains_basis(group.lattice)
}

proof fn is_member_if_same(group: Closure, own: Operation, other: Operation, reduced: Vector) {
  require group.operations.has(own), own.rotation == other.rotation
  require group.lattice.is_reduced(reduced)
  require group.lattice.contains(point(reduced).minus(point(other.translation)))
  claim (reduced == own.translation) == group.members().contains(other.motion())

  has_own(group, own)
  cosets.members_differ(group.members(), own.motion(), other.motion())
  there = point(own.translation).minus(point(other.translation))
  lattice.contains_opposite(group.lattice, there)
  lattice.has_one_remainder(group.lattice, point(other.translation), reduced, own.translation)
}

proof fn includes_lattice(larger: Closure, smaller: Closure) {
  require larger.includes(smaller)
  claim larger.lattice.includes(smaller.lattice)

  lattice.contains_basis(smaller.lattice)
  prove every vector: Point {
    if smaller.lattice.contains(vector) { larger.lattice.contains(vector) }
  } by {
    has_translation(smaller, vector)
    has_translation(larger, vector)
  }
}

proof fn lists_operation(larger: Closure, smaller: Closure, operation: Operation) {
  require larger.includes(smaller), larger.lattice == smaller.lattice
  require smaller.operations.has(operation)
  claim larger.operations.has(operation)

  has_own(smaller, operation)
  finds_rotation(larger, operation.rotation)
  prove larger.members().contains(operation.motion())
  lattice.contains_basis(larger.lattice)
  prove every own in larger.operations {
    if own.rotation == operation.rotation { own == operation }
  } by {
    is_member_if_same(larger, own, operation, operation.translation)
  }
}

// Two closures that have the same members are equal.
proof fn has_one_closure(first: Closure, second: Closure) {
  require first.includes(second), second.includes(first)
  claim first == second

  includes_lattice(first, second)
  includes_lattice(second, first)
  lattice.has_one_basis(first.lattice, second.lattice)
  prove every operation in first.operations { second.operations.has(operation) } by {
    lists_operation(second, first, operation)
  }

  prove every operation in second.operations { first.operations.has(operation) } by {
    lists_operation(first, second, operation)
  }

  unfold is_tidy(first.lattice, first.operations)
  unfold is_tidy(second.lattice, second.operations)
  same_members_sorted(first.operations, second.operations, (a, b) => a.rotation < b.rotation)
}

proof fn closures_go_by_members() {
  claim every first: Closure {
    every second: Closure {
      if first.includes(second) and second.includes(first) { first == second }
    }
  } by {
    has_one_closure(first, second)
  }
}
