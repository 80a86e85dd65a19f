// Walks the tree of maximal subgroups. It only holds the chain that it's on, since the tree can be
// far larger than memory.
import ./cache { Cache }
import ./chain { Chain }
import ./closure { Closure }
import ./step_bound
import ./exact
import ./fingerprint
import ./group_type { GroupType }
import ./lattice { Lattice }
import ./limits { Limits, max_small_index }
import ./maximal
import ./point_group { Catalog }
import ./step { Step }
import ./target { Target }
import ./type_graph { TypeDistances }

// A subgroup in the tree. `step` is the last of `chain`. A repeat is a match whose subgroup has
// been visited before, and only a descent that finds repeats has any.
pub data Node {
  step: read Step,
  chain: read Chain,
  group_type: GroupType,
  is_last_child: Bool,
  is_match: Bool,
  is_repeat: Bool,
}

// A group that the walk is below, as the chain to it, and the step that was taken from it.
// `above` is the same for its parent.
data Fork { chain: read Chain, taken: read Step, above: read Fork? }

pub type Descent {
  start: Chain,
  limits: Limits,
  target: Target?,
  finds_repeats: Bool,
  catalog: Catalog,
  distances: TypeDistances?,  // to the target's type
  is_hopeless: Bool,  // whether symmetry rules the target out, whatever the limits
  primes: List<Int>,  // those whose k steps are counted ahead, to see if they fit in the depth
}

// `start` has the first group, and no steps yet.
pub fn Descent.new(
  start: Chain,
  limits: Limits,
  target: Target? = none,
  finds_repeats: Bool = false,
) -> Descent {
  group = start.last
  distances = target?.group_type.map(wanted => TypeDistances.to(wanted))
  is_hopeless = target is some(sought)
    and distances is some(known)
    and known.from(sought.enclosing_type(group)) is none

  primes = if not is_hopeless
      and limits.steps_left(0) is not none
      and target?.lattice is some(lattice) {
    step_bound.primes_between(group.lattice, lattice, limits.max_step_index(0, 1))
  } else {
    [2, 3]  // Most steps are by these, and a prime that's left out only makes the count too low.
  }

  Descent {
    start,
    limits,
    target,
    finds_repeats,
    catalog: Catalog.of(group.rotations()),
    distances,
    is_hopeless,
    primes,
  }
}

// Visits each subgroup before its own subgroups. With a target, it leaves out those that lead to no
// match.
pub fn Descent.walk<E>(self, edit cache: Cache, visit: fn(Node) fails E) {
  if @is_hopeless { return }
  @walk_below(edit cache, none, @start, fingerprint.type_of(@start.last, @start.last_key), visit)
}

fn Descent.walk_below<E>(
  self,
  edit cache: Cache,
  above: read Fork?,
  chain: Chain,
  group_type: GroupType,
  visit: fn(Node) fails E,
) {
  if not @may_reach_target(chain.last.order(), chain.last_key.lattice, chain.depth(), chain.index) {
    return
  }

  // Each step waits until the next one is found, which shows that it isn't the last.
  var waiting: Step? = none
  max_index = @max_useful_index(chain, group_type)
  maximal.each_step(chain.last, chain.last_key, @catalog, max_index, @target?.lattice, step => {
    if @target is not none and not @leads_to_match(edit cache, chain, step) { return }
    if replace(edit waiting, step) is some(earlier) {
      @descend(edit cache, Fork { chain, taken: earlier, above }, false, visit)
    }
  })

  if waiting is some(last) {
    @descend(edit cache, Fork { chain, taken: last, above }, true, visit)
  }
}

fn Descent.descend<E>(
  self,
  edit cache: Cache,
  fork: Fork,
  is_last_child: Bool,
  visit: fn(Node) fails E,
) {
  step = fork.taken
  longer = fork.chain.extended(step, cache.closure_of(step.subgroup))
  group_type = fingerprint.type_of(longer.last, step.subgroup)
  is_match = @is_match(longer.last, group_type)
  is_repeat = is_match and @finds_repeats and @was_reached(edit cache, fork, longer)

  visit(Node { step, chain: longer, group_type, is_last_child, is_match, is_repeat })

  @walk_below(edit cache, fork, longer, group_type, visit)
}

// Returns the largest index of a next step that's within the limits, and leaves enough steps to
// reach the target's type. It's 1 if the chain has to end.
fn Descent.max_useful_index(self, chain: Chain, group_type: GroupType?) -> Int {
  if @target is some(target)
      and target.lattice is some(lattice)
      and not @has_steps_for(chain, target.final_order(chain.last.order()), lattice) {
    return 1
  }

  allowed = @limits.max_step_index(chain.depth(), chain.index)
  left = @limits.steps_left(chain.depth()) else return allowed
  distances = @distances else return allowed
  own = group_type else return allowed
  if not distances.is_within(own, left) { return 1 }

  // A larger step leads to the same type or its mirror image's, with one step fewer to go.
  if distances.is_within(own, left - 1) or distances.is_within(own.mirror_image(), left - 1) {
    allowed
  } else {
    min(allowed, max_small_index)
  }
}

// Returns false only if the depth leaves the chain too few steps to reach a subgroup that has this
// point-group order and lattice.
fn Descent.has_steps_for(self, chain: Chain, order: Int, lattice: Lattice) -> Bool {
  left = @limits.steps_left(chain.depth()) else return true
  step_bound.fewest_steps(chain.last, order, lattice, @primes) <= left
}

// Takes a group's point-group order and lattice, and the depth and index of the chain to it.
fn Descent.may_reach_target(self, order: Int, lattice: Lattice, depth: Int, index: Int) -> Bool {
  target = @target else return true
  target.may_be_in(order, lattice, @limits.max_growth(depth, index))
}

fn Descent.is_match(self, group: Closure, group_type: GroupType?) -> Bool {
  @target is some(target) and target.is_met_by(group.lattice, group_type)
}

// Naming a type is slow, so looking ahead only does it where that could tell a match, or show that
// the depth leaves no room for a large step.
fn Descent.type_if_needed(self, chain: Chain) -> GroupType? {
  target = try @target
  if target.group_type is none { return none }

  if target.lattice is some(final) and final != chain.last_key.lattice {
    has_depth = @limits.steps_left(chain.depth()) is not none
    if not has_depth or step_bound.only_doubles(chain.last_key.lattice, final) { return none }
  }

  fingerprint.type_of(chain.last, chain.last_key)
}

// Returns whether the step's subgroup is a match, or has one below it. Looking ahead like this, as
// far as the first match, repeats some work. But holding lines back until their branches were known
// could take any amount of memory.
fn Descent.leads_to_match(self, edit cache: Cache, chain: Chain, step: Step) -> Bool {
  order = chain.last.order() / step.point_ratio
  index = exact.multiply(chain.index, step.index)
  if not @may_reach_target(order, step.subgroup.lattice, chain.depth() + 1, index) { return false }

  longer = chain.extended(step, cache.closure_of(step.subgroup))
  group_type = @type_if_needed(longer)
  if @is_match(longer.last, group_type) { return true }

  max_index = @max_useful_index(longer, group_type)
  maximal.first_step(
    longer.last,
    step.subgroup,
    @catalog,
    max_index,
    @target?.lattice,
    next => @leads_to_match(edit cache, longer, next),
  ) is not none
}

// Takes a chain and its last fork, and returns whether an earlier chain ends at the same group.
// Such a chain would leave this one at some fork, by an earlier step. Searching for it keeps
// nothing in memory, where a set of the matches so far could outgrow any limit.
fn Descent.was_reached(self, edit cache: Cache, fork: Fork, goal: Chain) -> Bool {
  // The goal is maximal in its parent, so none of its siblings has it inside.
  taken = fork.taken.subgroup
  if taken != goal.last_key {
    // The step that was taken is known to lead to the goal.
    first = @first_step_toward(
      fork.chain,
      goal,
      step => step.subgroup == taken or @leads_to_goal(edit cache, fork.chain, step, goal),
    )
    if first is some(step) and step.subgroup != taken { return true }
  }

  // The lowest forks go first. Most repeats are found there, and a search from higher up can have
  // many chains to try that turn out to be too deep.
  fork.above is some(above) and @was_reached(edit cache, above, goal)
}

// Returns the first step that's wanted, of those by which the chain might go on to the goal within
// the limits. The goal has to be inside the chain's last group.
fn Descent.first_step_toward<E>(
  self,
  chain: Chain,
  goal: Chain,
  is_wanted: fn(Step) -> Bool fails E,
) -> Step? {
  if not @has_steps_for(chain, goal.last.order(), goal.last_key.lattice) { return none }

  max_index = @limits.max_step_index(chain.depth(), chain.index)
  maximal.first_step(
    chain.last, chain.last_key, @catalog, max_index, goal.last_key.lattice, is_wanted,
  )
}

// Returns whether the step's subgroup is the goal, or has a chain to it within the limits.
fn Descent.leads_to_goal(self, edit cache: Cache, chain: Chain, step: Step, goal: Chain) -> Bool {
  if step.subgroup == goal.last_key { return true }

  // The indexes rule out most steps before their closures are needed.
  if goal.index / chain.index % step.index != 0 { return false }
  depth = chain.depth() + 1
  index = chain.index * step.index
  growth = goal.index / index
  if growth == 1 or (@limits.max_growth(depth, index) is some(most) and growth > most) {
    return false
  }

  group = cache.closure_of(step.subgroup)
  if not group.has_all(goal.last_key) { return false }

  // Some chain of maximal subgroups leads to any subgroup, but it may be too long or too steep.
  if @limits.allows_any_steps(depth, index, growth) { return true }

  longer = chain.extended(step, group)
  @first_step_toward(longer, goal, next => @leads_to_goal(edit cache, longer, next, goal))
    is not none
}
