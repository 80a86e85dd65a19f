// Tells whether a match has been shown before, by looking for an earlier chain to it. That keeps
// nothing in memory, where a set of the matches so far could outgrow any limit.
import ./cache { Cache }
import ./chain { Chain }
import ./maximal
import ./point_group { Catalog }
import ./pruning { Pruning }
import ./step { Step }

// A group that the walk is below, as the chain to it, and the step that was taken from it.
// `above` is the same for its parent.
pub data Fork { chain: read Chain, taken: read Step, above: read Fork? }

// Takes a chain to a match and that chain's last fork, and returns whether an earlier chain within
// the limits ends at the same subgroup.
pub fn is_repeat(
  edit cache: Cache,
  catalog: Catalog,
  pruning: Pruning,
  chain: Chain,
  fork: Fork,
) -> Bool {
  LookBack { goal: chain, catalog, pruning }.was_reached(edit cache, fork)
}

// Looks for other chains to the goal, which is the subgroup that the chain `goal` ends at.
data LookBack { goal: read Chain, catalog: read Catalog, pruning: read Pruning }

// An earlier chain would leave the goal's own at this fork or one above it, by an earlier step.
fn LookBack.was_reached(self, edit cache: Cache, fork: Fork) -> Bool {
  // The lowest forks go first. Most repeats are found there, and looking from higher up can mean
  // trying many chains that turn out to be too deep.
  @has_earlier_step(edit cache, fork)
    or (fork.above is some(above) and @was_reached(edit cache, above))
}

// Returns whether the step that was taken at the fork isn't the first that leads to the goal.
fn LookBack.has_earlier_step(self, edit cache: Cache, fork: Fork) -> Bool {
  taken = fork.taken.subgroup

  // The goal is maximal in its parent, so none of its siblings has it inside.
  if taken == @goal.last_key { return false }

  first = @first_step(
    fork.chain,
    step => step.subgroup == taken or @leads_to_goal(edit cache, fork.chain, step),
  )
  first is some(step) and step.subgroup != taken
}

// Returns whether the step's subgroup is the goal, or has a chain to it within the limits.
fn LookBack.leads_to_goal(self, edit cache: Cache, chain: Chain, step: Step) -> Bool {
  if step.subgroup == @goal.last_key { return true }

  // The indexes rule out most steps before their closures are needed.
  if @goal.index / chain.index % step.index != 0 { return false }
  limits = @pruning.limits
  depth = chain.depth() + 1
  index = chain.index * step.index
  growth = @goal.index / index
  if growth == 1 or (limits.max_growth(depth, index) is some(most) and growth > most) {
    return false
  }

  group = cache.closure_of(step.subgroup)
  if not group.has_all(@goal.last_key) { return false }

  // Some chain of maximal subgroups leads to any subgroup, but it may be too long or too steep.
  if limits.allows_any_route(depth, index, growth) { return true }

  longer = chain.extended(step, group)
  @first_step(longer, next => @leads_to_goal(edit cache, longer, next)) is not none
}

// Returns the first step that's wanted, of those by which the chain might go on to the goal within
// the limits. The goal has to be inside the chain's last group.
fn LookBack.first_step<E>(self, chain: Chain, is_wanted: fn(Step) -> Bool fails E) -> Step? {
  lattice = @goal.last.lattice
  if not @pruning.has_steps_for(chain, @goal.last.order(), lattice) { return none }

  max_index = @pruning.limits.max_step_index(chain.depth(), chain.index)
  maximal.first_step(chain.last, chain.last_key, @catalog, max_index, lattice, is_wanted)
}
