// What a search is looking for.
import ./closure { Closure, Generators }
import ./fingerprint
import ./group_type { GroupType }

pub data Target { group_type: GroupType }

// `key` is the group's canonical generators.
pub fn Target.is_met_by(self, group: Closure, key: Generators) -> Bool {
  fingerprint.type_of(group, key) == @group_type
}
