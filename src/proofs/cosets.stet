// Infinite sets of symmetry operations, for claims to use, and what it means for one to be closed.
import ../lattice { Lattice, Preimage }
import ../operation { Operation }
import ./geometry { Linear, Motion, Point, linear, origin, point, translation }

// Stands for each of the operations followed by each translation of the lattice. It needn't be a
// group. If two operations have one rotation, only the first counts.
pub spec data Cosets { lattice: Lattice, operations: List<Operation> }

pub spec fn Cosets.shift_with(self, map: Linear) -> Point? {
  opaque

  at = try @operations.find_where(operation => linear(operation.rotation) == map)
  point(@operations[at].translation)
}

pub spec fn Cosets.contains(self, motion: Motion) -> Bool {
  opaque

  @shift_with(motion.map) is some(shift) and @lattice.contains(motion.shift.minus(shift))
}

// Whether multiplying a member by this motion always gives a member.
pub spec fn Cosets.absorbs(self, motion: Motion) -> Bool {
  opaque

  every member: Motion {
    if @contains(member) { @contains(member.after(motion)) }
  }
}

pub spec fn Cosets.absorbs_all(self, operations: [Operation]) -> Bool {
  opaque

  every operation in operations { @absorbs(operation.motion()) }
}

pub spec fn Cosets.absorbs_lattice(self, lattice: Lattice) -> Bool {
  rows = linear(lattice.basis)
  @absorbs(translation(rows.a)) and @absorbs(translation(rows.b)) and @absorbs(translation(rows.c))
}

// Whether it has the identity, and the product of any two members.
pub spec fn Cosets.is_closed(self) -> Bool {
  opaque

  @contains(translation(origin())) and every member: Motion {
    if @contains(member) { @absorbs(member) }
  }
}

// Of the motions with one rotation, the members are those that differ by a vector of the lattice.
pub proof fn members_differ(set: Cosets, member: Motion, other: Motion) {
  require set.contains(member), other.map == member.map
  claim set.contains(other) == set.lattice.contains(other.shift.minus(member.shift))

  if set.shift_with(member.map) is some(shift) {
    if set.contains(other) {
      lattice.contains_sum(set.lattice, other.shift.minus(shift), -1, member.shift.minus(shift))
    }

    if set.lattice.contains(other.shift.minus(member.shift)) {
      lattice.contains_sum(
        set.lattice,
        other.shift.minus(member.shift),
        1,
        member.shift.minus(shift),
      )
    }
  }
}

pub proof fn absorbs_product(set: Cosets, second: Motion, first: Motion) {
  require set.absorbs(second), set.absorbs(first)
  claim set.absorbs(second.after(first))

  prove every member: Motion {
    if set.contains(member) { set.contains(member.after(second.after(first))) }
  } by {
    geometry.after_is_associative(member, second, first)
  }
}

proof fn member_absorbs_shift(set: Cosets, member: Motion, shift: Point) {
  require set.contains(member)
  claim set.contains(member.after(translation(shift)))
    == Preimage { map: member.map, lattice: set.lattice }.has(shift)

  members_differ(set, member, member.after(translation(shift)))
}

pub proof fn absorbs_difference(set: Cosets, first: Motion, second: Motion) {
  require set.absorbs(first), set.absorbs(second), first.map == second.map
  claim set.absorbs(translation(first.shift.minus(second.shift)))

  difference = first.shift.minus(second.shift)
  prove every member: Motion {
    if set.contains(member) { set.contains(member.after(translation(difference))) }
  } by {
    members_differ(set, member.after(second), member.after(first))
    geometry.apply_is_linear(member.map, first.shift, -1, second.shift)
    member_absorbs_shift(set, member, difference)
  }
}

pub proof fn absorbs_translation(set: Cosets, vectors: Lattice, shift: Point) {
  require set.absorbs_lattice(vectors), vectors.contains(shift)
  claim set.absorbs(translation(shift))

  rows = linear(vectors.basis)
  prove every member: Motion {
    if set.contains(member) { set.contains(member.after(translation(shift))) }
  } by {
    // The shifts that a member absorbs are a preimage, which has the rows, and so their sums.
    member_absorbs_shift(set, member, rows.a)
    member_absorbs_shift(set, member, rows.b)
    member_absorbs_shift(set, member, rows.c)
    member_absorbs_shift(set, member, shift)
    lattice.preimage_of_lattice(Preimage { map: member.map, lattice: set.lattice }, vectors, shift)
  }
}

// `larger` is what `Lattice.including` gives.
pub proof fn absorbs_larger(set: Cosets, smaller: Lattice, shift: Point, larger: Lattice) {
  require set.absorbs_lattice(smaller), set.absorbs(translation(shift))
  require larger.is_spanned_by(smaller, shift)
  claim set.absorbs_lattice(larger)

  before = linear(smaller.basis)
  rows = linear(larger.basis)
  prove every member: Motion {
    if set.contains(member) {
      set.contains(member.after(translation(rows.a)))
        and set.contains(member.after(translation(rows.b)))
        and set.contains(member.after(translation(rows.c)))
    }
  } by {
    // The shifts that a member absorbs are a preimage, which has all that spans the new rows.
    member_absorbs_shift(set, member, before.a)
    member_absorbs_shift(set, member, before.b)
    member_absorbs_shift(set, member, before.c)
    member_absorbs_shift(set, member, shift)
    member_absorbs_shift(set, member, rows.a)
    member_absorbs_shift(set, member, rows.b)
    member_absorbs_shift(set, member, rows.c)
  }
}

// A closed set absorbs just its own members.
pub proof fn closed_absorbs_members(set: Cosets, motion: Motion) {
  require set.is_closed()
  claim set.absorbs(motion) == set.contains(motion)

  geometry.unchanged_is_neutral(motion.map)
  geometry.unchanged_applies(motion.shift)
}
