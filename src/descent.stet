// Walks the tree of maximal subgroups. It only holds the chain that it's on, since the tree can be
// far larger than memory.
import ./cache { Cache }
import ./chain { Chain, TypedChain }
import ./group_type { GroupType }
import ./limits { Limits }
import ./maximal
import ./point_group { Catalog }
import ./pruning { Pruning }
import ./repeats { Fork }
import ./step { Step }
import ./target { Target }

// A subgroup in the tree. `step` is the last of `chain`. A repeat is a match whose subgroup has
// been visited before, and only a descent that finds repeats has any.
pub data Node {
  step: read Step,
  chain: read Chain,
  group_type: GroupType,
  is_last_child: Bool,
  is_match: Bool,
  is_repeat: Bool,
}

// It has a `pruning` just if it has a target.
pub type Descent {
  start: Chain,
  limits: Limits,
  catalog: Catalog,
  pruning: Pruning?,
  finds_repeats: Bool,
}

// `start` has the first group, and no steps yet.
pub fn Descent.new(
  start: Chain,
  limits: Limits,
  target: Target? = none,
  finds_repeats: Bool = false,
) -> Descent {
  pruning = target.map(sought => Pruning.new(start, limits, sought))
  Descent { start, limits, catalog: Catalog.of(start.last.rotations()), pruning, finds_repeats }
}

// Visits each subgroup before its own subgroups. With a target, it leaves out those that lead to no
// match.
pub fn Descent.walk<E>(self, edit cache: Cache, visit: fn(Node) fails E) {
  if @pruning is some(pruning) and pruning.is_hopeless { return }
  @walk_below(edit cache, none, TypedChain.of(@start), visit)
}

fn Descent.walk_below<E>(
  self,
  edit cache: Cache,
  above: read Fork?,
  typed: TypedChain,
  visit: fn(Node) fails E,
) {
  chain = typed.chain
  kept = @pruning?.kept_lattice()
  max_index = match @pruning {
    some(pruning) => pruning.max_useful_index(typed)
    none => @limits.max_step_index(chain.depth(), chain.index)
  }

  // Each step waits until the next one is found, which shows that it isn't the last.
  var waiting: Step? = none
  maximal.each_step(chain.last, chain.last_key, @catalog, max_index, kept, step => {
    if @pruning is some(pruning) and not @leads_to_match(edit cache, pruning, chain, step) {
      return
    }

    if replace(edit waiting, step) is some(earlier) {
      @descend(edit cache, Fork { chain, taken: earlier, above }, false, visit)
    }
  })

  if waiting is some(last) {
    @descend(edit cache, Fork { chain, taken: last, above }, true, visit)
  }
}

fn Descent.descend<E>(
  self,
  edit cache: Cache,
  fork: Fork,
  is_last_child: Bool,
  visit: fn(Node) fails E,
) {
  step = fork.taken
  chain = fork.chain.extended(step, cache.closure_of(step.subgroup))
  typed = TypedChain.of(chain)
  is_match = @pruning is some(pruning) and pruning.target.is_met_by(typed)
  is_repeat = is_match
    and @finds_repeats
    and @pruning is some(pruning)
    and repeats.is_repeat(edit cache, @catalog, pruning, chain, fork)
  visit(Node { step, chain, group_type: typed.group_type, is_last_child, is_match, is_repeat })

  @walk_below(edit cache, fork, typed, visit)
}

// Returns whether the step's subgroup is a match, or has one below it. Looking ahead like this, as
// far as the first match, repeats some work. But holding lines back until their branches were known
// could take any amount of memory.
fn Descent.leads_to_match(
  self,
  edit cache: Cache,
  pruning: Pruning,
  chain: Chain,
  step: Step,
) -> Bool {
  if not pruning.has_room_after(chain, step) { return false }

  longer = chain.extended(step, cache.closure_of(step.subgroup))
  match pruning.outlook(longer) {
    :at_match => true
    :look_below(max_index) => maximal.first_step(
      longer.last,
      longer.last_key,
      @catalog,
      max_index,
      pruning.kept_lattice(),
      next => @leads_to_match(edit cache, pruning, longer, next),
    ) is not none
  }
}
