// What a search is looking for.
part proofs/target

import ./cell { CenteredCell }
import ./chain { TypedChain }
import ./closure { Closure }
import ./exact
import ./fingerprint
import ./group_type { GroupType }
import ./lattice { Lattice }
import ./point_group

// A target as the user gave it, before the first group is known. `distinct` asks for repeated
// matches to be marked.
pub data Request {
  group_type: GroupType? = none,
  cell: CenteredCell? = none,
  distinct: Bool = false,
}

// A match may have any type if none is given, and any lattice if none is. The lattice is in the
// run's units, and is inside the first group's.
pub data Target { group_type: GroupType?, lattice: Lattice? }

// The cell that was asked for has a translation that the first group lacks.
pub data CellOutsideGroup {}

// `top` is the first group, whose translations are counted over `denominator`.
pub fn Request.target(self, top: Closure, denominator: Int) -> Target {
  claim if succeeds {
    result.group_type == @group_type
      and (result.lattice is none) == (@cell is none)
      and if result.lattice is some(lattice) { top.lattice.includes(lattice) }
  }

  cell = @cell else return Target { group_type: @group_type, lattice: none }

  lattice = cell.lattice_over(denominator) else fail CellOutsideGroup {}
  if not lattice.basis.all(vector => top.lattice.has(vector)) { fail CellOutsideGroup {} }
  Target { group_type: @group_type, lattice }
}

// Returns whether the chain ends at a group that has the type and the lattice.
pub fn Target.is_met_by(self, typed: TypedChain) -> Bool {
  (@lattice is none or @lattice == typed.chain.last.lattice)
    and (@group_type is none or @group_type == typed.group_type)
}

// A match's rotations keep its lattice. So it's inside the subgroup that has just those of the
// group's rotations that keep the target's, and this returns that subgroup's type.
pub fn Target.enclosing_type(self, group: Closure) -> GroupType {
  lattice = @lattice else group.lattice
  rotations = group.rotations().filter(rotation => lattice.is_kept_by(rotation))
  key = group.generators_over(point_group.canonical_generators(rotations))

  // The whole group encloses a match too, and looking ahead mustn't cost the user an answer.
  subgroup = Closure.of(key) catch exact.Overflow(_) {
    return fingerprint.type_of(group, group.key())
  }

  fingerprint.type_of(subgroup, key)
}

// Takes a group's point-group order, and returns the largest that a match below it could have.
pub fn Target.final_order(self, order: Int) -> Int {
  if @group_type is some(wanted) { fingerprint.order_of(wanted) } else { order }
}

// Takes a group's point-group order and its lattice, which has to include the target's. Returns
// false only if none of its subgroups is a match, of those whose index in it is at most any
// `max_index`.
pub fn Target.may_be_in(self, order: Int, lattice: Lattice, max_index: Int?) -> Bool {
  // It's true whenever a match could have some point-group ratio and enlargement within the limit.
  claim every ratio: Int, enlargement: Int {
    if ratio >= 1
        and enlargement >= 1
        and order >= 1
        and (if @group_type is some(wanted) { order == ratio * fingerprint.order_of(wanted) })
        and (if @lattice is some(final) {
          final.exact_volume() == enlargement * lattice.exact_volume()
        })
        and (if max_index is some(limit) { ratio * enlargement <= limit }) {
      result
    }
  }

  // By Lagrange's theorem, a subgroup's point group has an order that divides the group's.
  final_order = @final_order(order)
  if order % final_order != 0 { return false }

  // A match's index is the point-group ratio times the enlargement. Dividing by each factor in
  // turn can't overflow.
  limit = max_index else return true
  point_ratio = order / final_order
  final = @lattice else return limit / point_ratio >= 1
  [a, b, c] = lattice.edge_factors_to(final)
  proof is_within_enlargement(lattice, final, a, b, c)
  proof divides_in_turn(limit, point_ratio, a, b, c)
  limit / point_ratio / a / b / c >= 1
}
