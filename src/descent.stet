// Walks the tree of maximal subgroups. It only holds the chain that it's on, since the tree can be
// far larger than memory.
import ./cache { Cache }
import ./chain { Chain }
import ./closure { Closure, Generators }
import ./exact
import ./lattice { Lattice }
import ./maximal
import ./point_group { Catalog }
import ./step { Step }
import ./target { Target }

// A space group has infinitely many maximal subgroups, but above this index they're all isomorphic
// to it.
pub const usual_step_index = 4

pub type Positive = Int where it >= 1

// `index` limits a chain's total index. With `depth` alone, each step is limited to
// `usual_step_index`. An unlimited descent only ends if its target has a lattice.
pub type Limits =
  | depth(Positive)
  | index(Positive)
  | both(depth: Positive, index: Positive)
  | unlimited

// Whether a chain of this depth and total index, whose last step has `step_index`, is wanted.
spec fn Limits.allows(self, chain_depth: Int, chain_index: Int, step_index: Int) -> Bool {
  match self {
    :depth(depth) => chain_depth <= depth and step_index <= 4
    :index(index) => chain_index <= index
    :both(depth, index) => chain_depth <= depth and chain_index <= index
    :unlimited => step_index <= Int.max_value()
  }
}

// Returns the largest index that a chain's next step may have. It's 1 if the chain has to end.
pub fn Limits.max_step_index(self, chain_depth: Int, chain_index: Int) -> Int {
  claim every next: Int {
    if next >= 2 and chain_index >= 1 {
      (next <= result) == @allows(chain_depth + 1, chain_index * next, next)
    }
  }

  match self {
    :depth(depth) | :both(depth, _) if chain_depth >= depth => 1
    :depth(_) => usual_step_index
    :index(index) | :both(_, index) => index / chain_index
    :unlimited => Int.max_value()
  }
}

// Returns a limit on how many times larger a chain's index can still get, or none if there's no
// such limit within 64 bits.
pub fn Limits.max_growth(self, chain_depth: Int, chain_index: Int) -> Int? {
  match self {
    :depth(depth) => usual_step_index.checked_pow(depth - chain_depth)
    :index(_) | :both(_, _) => @max_step_index(chain_depth, chain_index)
    :unlimited => none
  }
}

// Whether a chain that goes on by steps of these indexes is wanted all the way.
spec fn Limits.allows_all(self, chain_depth: Int, chain_index: Int, steps: [Int]) -> Bool {
  first = steps.first() else return true
  first >= 2
    and @allows(chain_depth + 1, chain_index * first, first)
    and @allows_all(chain_depth + 1, chain_index * first, steps[1..])
}

spec fn growth_by(steps: [Int]) -> Int {
  first = steps.first() else return 1
  first * growth_by(steps[1..])
}

// No chain within the limits grows by more than `max_growth`, so none is lost by relying on it.
pub proof fn growth_is_within_max(limits: Limits, depth: Int, index: Int, steps: [Int]) {
  require depth >= 0, index >= 1, steps.size >= 1, limits.allows_all(depth, index, steps)
  claim if limits.max_growth(depth, index) is some(most) { growth_by(steps) <= most }

  growth_is_limited(limits, depth, index, steps)
}

proof fn growth_is_limited(limits: Limits, depth: Int, index: Int, steps: [Int]) {
  require index >= 1, steps.size >= 1, limits.allows_all(depth, index, steps)
  claim growth_by(steps) >= 1
  claim match limits {
    :depth(last) => depth < last and growth_by(steps) <= usual_step_index.power(last - depth)
    :index(total) => index * growth_by(steps) <= total
    :both(last, total) => depth < last and index * growth_by(steps) <= total
    :unlimited => true
  }

  if steps.size > 1 {
    growth_is_limited(limits, depth + 1, index * steps[0], steps[1..])
  }
}

// A subgroup in the tree. `step` is the last of `chain`.
pub data Node { step: read Step, chain: read Chain, is_last_child: Bool, is_match: Bool }

pub type Descent { limits: Limits, target: Target?, catalog: Catalog }

pub fn Descent.new(group: Closure, limits: Limits, target: Target? = none) -> Descent {
  Descent { limits, target, catalog: Catalog.of(group.rotations()) }
}

// Visits each subgroup below the end of the chain, before its own subgroups. `key` is the canonical
// generators of the chain's last group. With a target, it leaves out those that lead to no match.
pub fn Descent.walk<E>(
  self,
  edit cache: Cache,
  chain: Chain,
  key: Generators,
  visit: fn(Node) fails E,
) {
  if not @may_reach_target(chain.last.order(), key.lattice, chain.depth(), chain.index) { return }

  // Each step waits until the next one is found, which shows that it isn't the last.
  var waiting: Step? = none
  @each_step(chain, key, step => {
    if @target is not none and not @leads_to_match(edit cache, chain, step) { return }
    if replace(edit waiting, step) is some(earlier) {
      @descend(edit cache, chain, earlier, false, visit)
    }
  })

  if waiting is some(last) { @descend(edit cache, chain, last, true, visit) }
}

fn Descent.descend<E>(
  self,
  edit cache: Cache,
  chain: Chain,
  step: Step,
  is_last_child: Bool,
  visit: fn(Node) fails E,
) {
  longer = chain.extended(step, cache.closure_of(step.subgroup))
  visit(Node {
    step,
    chain: longer,
    is_last_child,
    is_match: @is_match(longer.last, step.subgroup),
  })

  @walk(edit cache, longer, step.subgroup, visit)
}

fn Descent.each_step<E>(self, chain: Chain, key: Generators, visit: fn(Step) fails E) {
  max_index = @limits.max_step_index(chain.depth(), chain.index)
  maximal.each_step(chain.last, key, @catalog, max_index, @target?.lattice, visit)
}

// Takes a group's point-group order and lattice, and the depth and index of the chain to it.
fn Descent.may_reach_target(self, order: Int, lattice: Lattice, depth: Int, index: Int) -> Bool {
  target = @target else return true
  target.may_be_in(order, lattice, @limits.max_growth(depth, index))
}

fn Descent.is_match(self, group: Closure, key: Generators) -> Bool {
  @target is some(target) and target.is_met_by(group, key)
}

data MatchFound {}

// Returns whether the step's subgroup is a match, or has one below it. Looking ahead like this, as
// far as the first match, repeats some work. But holding lines back until their branches were known
// could take any amount of memory.
fn Descent.leads_to_match(self, edit cache: Cache, chain: Chain, step: Step) -> Bool {
  order = chain.last.order() / step.point_ratio
  index = exact.multiply(chain.index, step.index)
  if not @may_reach_target(order, step.subgroup.lattice, chain.depth() + 1, index) { return false }

  longer = chain.extended(step, cache.closure_of(step.subgroup))
  if @is_match(longer.last, step.subgroup) { return true }

  @each_step(longer, step.subgroup, next => {
    if @leads_to_match(edit cache, longer, next) { fail MatchFound {} }
  }) catch MatchFound(_) {
    return true
  }

  false
}
