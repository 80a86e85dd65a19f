// Keeps closures by their canonical generators, since many chains reach the same subgroup.
import bytes
import lru
import ./closure { Closure, Generators }

// What the Lru's own tables take for each entry.
const entry_overhead_bytes = 160

pub type Cache {
  closures: lru.Lru<Generators, Frozen<Closure>>,
  pub readonly computed: Int = 0,
  pub readonly reused: Int = 0,
}
  claim lru.is_well_formed(@closures) and lru.is_within_limits(@closures)
  // No key ever has another group's closure.
  claim every key: Generators {
    if lru.value_of(@closures, key) is some(kept) { computed_closure(key) == some(kept) }
  }

// What a lookup would give if there were no cache, or none if that would fail.
fn computed_closure(key: Generators) -> Frozen<Closure>? {
  Frozen.of(Closure.of(key) catch _ { return none })
}

// The entries get a third of the limit. The room that a dropped closure leaves can't always be used
// for one of another size, so the gaps can outgrow the entries, as slow/memory.sh shows.
pub fn Cache.new(max_bytes: Int) -> Cache {
  require max_bytes >= 0
  claim 3 * result.closures.max_weight <= max_bytes

  Cache { closures: lru.Lru.new(max_entries: Int.max_value(), max_weight: max_bytes / 3) }
}

pub fn Cache.used_bytes(self) -> Int { @closures.max_weight - @closures.free_weight }

// Returns the key's closure. To make room for a new one, it drops those that have gone unused for
// longest.
pub fn Cache.closure_of(edit self, key: Generators) -> Frozen<Closure> {
  claim if succeeds { computed_closure(key) == some(result) } else { computed_closure(key) is none }
  claim if succeeds { result.is_generated_by(key) }
  claim @closures.max_weight == old @closures.max_weight

  if @closures.get(key) is some(known) {
    @reused += 1
    return known
  }

  group = Frozen.of(Closure.of(key))
  @computed += 1

  // A closure that's larger than the whole limit isn't kept.
  _ = @closures.put(key, group, weight: entry_bytes(key, group))
  group
}

// The Lru holds two copies of each key.
fn entry_bytes(key: Generators, group: Frozen<Closure>) -> Int {
  entry_overhead_bytes + 2 * memory_size(key) + memory_size(group)
}

fn memory_size<T: Owned>(value: T) -> Int {
  bytes.memory_size(value) else panic("lists of numbers can be measured")
}
