// What a search is looking for.
import ./closure { Closure, Generators }
import ./fingerprint
import ./group_type { GroupType }

pub data Target { group_type: GroupType }

// `key` is the group's canonical generators.
pub fn Target.is_met_by(self, group: Closure, key: Generators) -> Bool {
  fingerprint.type_of(group, key) == @group_type
}

// Returns false only if no subgroup of the group is a match, among those whose index in it is at
// most `max_index`, if there is one.
pub fn Target.may_be_in(self, group: Closure, max_index: Int?) -> Bool {
  // By Lagrange's theorem, a subgroup's point group has an order that divides the group's.
  order = fingerprint.order_of(@group_type)
  if group.order() % order != 0 { return false }

  limit = max_index else return true
  group.order() / order <= limit
}
