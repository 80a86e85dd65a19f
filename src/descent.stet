// Walks the tree of maximal subgroups. It only holds the chain that it's on, since the tree can be
// far larger than memory.
import ./cache { Cache }
import ./chain { Chain }
import ./closure { Closure, Generators }
import ./maximal
import ./point_group { Catalog }
import ./step { Step }

// A space group has infinitely many maximal subgroups, but above this index they're all isomorphic
// to it.
pub const usual_step_index = 4

pub type Positive = Int where it >= 1

// `index` limits a chain's total index. Without it, each step is limited to `usual_step_index`.
pub type Limits = depth(Positive) | index(Positive) | both(depth: Positive, index: Positive)

// Whether a chain of this depth and total index, whose last step has `step_index`, is wanted.
spec fn Limits.allows(self, chain_depth: Int, chain_index: Int, step_index: Int) -> Bool {
  match self {
    :depth(depth) => chain_depth <= depth and step_index <= 4
    :index(index) => chain_index <= index
    :both(depth, index) => chain_depth <= depth and chain_index <= index
  }
}

// Returns the largest index that a chain's next step may have. It's 1 if the chain has to end.
pub fn Limits.max_step_index(self, chain_depth: Int, chain_index: Int) -> Int {
  claim every next: Int {
    if next >= 2 and chain_index >= 1 {
      (next <= result) == @allows(chain_depth + 1, chain_index * next, next)
    }
  }

  match self {
    :depth(depth) | :both(depth, _) if chain_depth >= depth => 1
    :depth(_) => usual_step_index
    :index(index) | :both(_, index) => index / chain_index
  }
}

// A subgroup in the tree. `step` is the last of `chain`.
pub data Node { step: read Step, chain: read Chain, is_last_child: Bool }

pub type Descent { limits: Limits, catalog: Catalog }

pub fn Descent.new(group: Closure, limits: Limits) -> Descent {
  Descent { limits, catalog: Catalog.of(group.rotations()) }
}

// Visits each subgroup below the end of the chain, before its own subgroups. `key` is the canonical
// generators of the chain's last group.
pub fn Descent.walk<E>(
  self,
  edit cache: Cache,
  chain: Chain,
  key: Generators,
  visit: fn(Node) fails E,
) {
  // Each step waits until the next one is found, which shows that it isn't the last.
  var waiting: Step? = none
  max_index = @limits.max_step_index(chain.depth(), chain.index)
  maximal.each_step(chain.last, key, @catalog, max_index, step => {
    if replace(edit waiting, step) is some(earlier) {
      @descend(edit cache, chain, earlier, false, visit)
    }
  })

  if waiting is some(last) { @descend(edit cache, chain, last, true, visit) }
}

fn Descent.descend<E>(
  self,
  edit cache: Cache,
  chain: Chain,
  step: Step,
  is_last_child: Bool,
  visit: fn(Node) fails E,
) {
  longer = chain.extended(step, cache.closure_of(step.subgroup))
  visit(Node { step, chain: longer, is_last_child })
  @walk(edit cache, longer, step.subgroup, visit)
}
