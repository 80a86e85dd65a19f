// Why a group has one key, and a key one group.
part of closure

proof fn finds_rotation(group: Closure, rotation: Matrix) {
  claim if every operation in group.operations { operation.rotation != rotation } {
    every shift: Point {
      not group.members().contains(Motion { map: linear(rotation), shift })
    }
  }

  unfold group.members().shift_with(linear(rotation))
}

proof fn has_own(group: Closure, own: Operation) {
  require group.operations.has(own)
  claim group.members().contains(own.motion()) and group.lattice.is_reduced(own.translation)

  unfold is_tidy(group.lattice, group.operations)
  prove group.members().shift_with(linear(own.rotation)) == point(own.translation)
  lattice.contains_basis(group.lattice)
}

proof fn is_member_if_same(group: Closure, own: Operation, other: Operation, reduced: Vector) {
  require group.operations.has(own), own.rotation == other.rotation
  require group.lattice.is_reduced(reduced)
  require group.lattice.contains(point(reduced).minus(point(other.translation)))
  claim (reduced == own.translation) == group.members().contains(other.motion())

  has_own(group, own)
  cosets.members_differ(group.members(), own.motion(), other.motion())
  there = point(own.translation).minus(point(other.translation))
  lattice.contains_opposite(group.lattice, there)
  lattice.has_one_remainder(group.lattice, point(other.translation), reduced, own.translation)
}

proof fn includes_lattice(larger: Closure, smaller: Closure) {
  require larger.includes(smaller)
  claim larger.lattice.includes(smaller.lattice)

  lattice.contains_basis(smaller.lattice)
  prove every vector: Point {
    if smaller.lattice.contains(vector) { larger.lattice.contains(vector) }
  } by {
    has_translation(smaller, vector)
  }
}

proof fn lists_operation(larger: Closure, smaller: Closure, operation: Operation) {
  require larger.includes(smaller), larger.lattice == smaller.lattice
  require smaller.operations.has(operation)
  claim larger.operations.has(operation)

  has_own(smaller, operation)
  finds_rotation(larger, operation.rotation)
  prove every own in larger.operations {
    if own.rotation == operation.rotation { own == operation }
  } by {
    is_member_if_same(larger, own, operation, operation.translation)
  }
}

// Two closures that have the same members are equal.
proof fn has_one_closure(first: Closure, second: Closure) {
  require first.includes(second), second.includes(first)
  claim first == second

  // They have the same translations, and so the same basis.
  includes_lattice(first, second)
  includes_lattice(second, first)
  lattice.has_one_basis(first.lattice, second.lattice)

  // So they list the same reduced operations, and those have only one order.
  prove every operation in first.operations { second.operations.has(operation) } by {
    lists_operation(second, first, operation)
  }

  prove every operation in second.operations { first.operations.has(operation) } by {
    lists_operation(first, second, operation)
  }

  same_members_sorted(first.operations, second.operations, (a, b) => a.rotation < b.rotation)
}

pub proof fn closures_go_by_members() {
  claim every first: Closure {
    every second: Closure {
      if first.includes(second) and second.includes(first) { first == second }
    }
  } by {
    has_one_closure(first, second)
  }
}

proof fn lists_rotation(group: Closure, member: Motion) {
  require group.members().contains(member)
  claim any own in group.operations { linear(own.rotation) == member.map }
}

proof fn has_product(group: Closure, second: Motion, first: Motion) {
  require group.members().contains(second), group.members().contains(first)
  claim group.members().contains(second.after(first))
}

// If the other group has the lattice and one member, it has all the members with that rotation.
proof fn shares_coset(group: Closure, other: Closure, shared: Motion, member: Motion) {
  require other.lattice.includes(group.lattice)
  require group.members().contains(shared), other.members().contains(shared)
  require group.members().contains(member), member.map == shared.map
  claim other.members().contains(member)

  cosets.members_differ(group.members(), shared, member)
  lattice.includes_all(other.lattice, group.lattice, member.shift.minus(shared.shift))
}

// The rotations of the group's operations that the other group has too.
spec fn shared_rotations(group: Closure, other: Closure) -> [Matrix] {
  opaque

  claim result.size <= group.operations.size
  claim every rotation in result {
    any own in group.operations {
      own.rotation == rotation and other.members().contains(own.motion())
    }
  }

  claim every own in group.operations {
    if other.members().contains(own.motion()) { result.has(own.rotation) }
  }

  group.operations.filter(own => other.members().contains(own.motion())).map(own => own.rotation)
}

proof fn shares_rotation(group: Closure, other: Closure, shared: Motion) {
  require other.lattice.includes(group.lattice)
  require group.members().contains(shared), other.members().contains(shared)
  claim any rotation in shared_rotations(group, other) { linear(rotation) == shared.map }

  lists_rotation(group, shared)
  prove every own in group.operations {
    if linear(own.rotation) == shared.map { shared_rotations(group, other).has(own.rotation) }
  } by {
    has_own(group, own)
    shares_coset(group, other, shared, own.motion())
  }
}

proof fn shared_rotations_are_closed(group: Closure, other: Closure) {
  require other.lattice.includes(group.lattice)
  claim point_group.is_closed(shared_rotations(group, other))

  rotations = shared_rotations(group, other)
  shares_rotation(group, other, translation(origin()))
  prove every left in group.operations {
    every right in group.operations {
      if other.members().contains(left.motion()) and other.members().contains(right.motion()) {
        any product in rotations {
          linear(product) == linear(left.rotation).after(linear(right.rotation))
        }
      }
    }
  } by {
    has_own(group, left)
    has_own(group, right)
    has_product(group, left.motion(), right.motion())
    has_product(other, left.motion(), right.motion())
  }
}

// Whether the key has the group's lattice, and its operations for rotations that generate the rest.
spec fn is_key_over(group: Closure, rotations: [Matrix], key: Generators) -> Bool {
  key.lattice == group.lattice
    and key.operations.size == rotations.size
    and (every at, own in key.operations {
      own.rotation == rotations[at] and group.operations.has(own)
    })
    and every own in group.operations { point_group.generates(rotations, own.rotation) }
}

// The shared rotations are a point group that has the key's, so they're all of the group's.
proof fn key_brings_group(group: Closure, rotations: [Matrix], key: Generators, other: Closure) {
  require is_key_over(group, rotations, key), other.contains_all(key)
  claim other.includes(group)

  shared = shared_rotations(group, other)
  shared_rotations_are_closed(group, other)
  prove every at, rotation in rotations { shared.has(rotation) } by {
    prove other.members().contains(key.operations[at].motion())
  }

  prove every own in group.operations { shared.has(own.rotation) }

  prove every member: Motion {
    if group.members().contains(member) { other.members().contains(member) }
  } by {
    lists_rotation(group, member)
    prove every own in group.operations {
      if linear(own.rotation) == member.map and other.members().contains(own.motion()) {
        other.members().contains(member)
      }
    } by {
      has_own(group, own)
      shares_coset(group, other, own.motion(), member)
    }
  }
}

proof fn is_generated_by_key(group: Closure, rotations: [Matrix], key: Generators) {
  require is_key_over(group, rotations, key)
  claim group.contains_all(key)
  claim every other: Closure {
    if other.contains_all(key) { other.includes(group) }
  } by {
    key_brings_group(group, rotations, key, other)
  }

  lattice.contains_basis(group.lattice)
  prove every own in key.operations { group.members().contains(own.motion()) } by {
    has_own(group, own)
  }
}
