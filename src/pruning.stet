// Gives up on the parts of the tree that have no match within the limits. A wrong reason for giving
// up would lose a chain, so all six reasons are in this file:
//
// 1. Symmetry rules the target out, whatever the limits.
// 2. A subgroup lacks some of the target's lattice.
// 3. A group's point-group order and cell volume leave no room for a match.
// 4. Too few steps are left to reach the target's point-group order and lattice.
// 5. Too few steps are left to reach the target's type.
// 6. A large step would leave too few steps to reach the target's type.
import ./chain { Chain, TypedChain }
import ./exact
import ./lattice { Lattice }
import ./limits { Limits, max_small_index }
import ./step { Step }
import ./step_bound
import ./target { Target }
import ./type_graph { TypeDistances }

pub type Pruning {
  pub readonly limits: Limits,
  pub readonly target: Target,
  pub readonly is_hopeless: Bool,  // whether the first group is given up
  type_distances: TypeDistances?,  // to the target's type, if it has one
  primes: List<Int>,               // those whose k steps are counted ahead
}

// `start` has the first group, and no steps yet.
pub fn Pruning.new(start: Chain, limits: Limits, target: Target) -> Pruning {
  top = start.last
  type_distances = target.group_type.map(wanted => TypeDistances.to(wanted))

  // These are reasons 1 and 3, for the first group.
  is_ruled_out = type_distances is some(known) and known.from(target.enclosing_type(top)) is none
  has_room = target.may_be_in(top.order(), top.lattice, limits.max_growth(0, 1))
  is_hopeless = is_ruled_out or not has_room

  has_depth = limits.steps_left(0) is not none
  primes = if not is_hopeless and has_depth and target.lattice is some(final) {
    step_bound.primes_between(top.lattice, final, limits.max_step_index(0, 1))
  } else {
    [2, 3]  // Most steps are by these, and a prime that's left out only makes the count too low.
  }

  Pruning { limits, target, is_hopeless, type_distances, primes }
}

// Reason 2: returns any lattice that a step's subgroup has to keep.
pub fn Pruning.kept_lattice(self) -> Lattice? { @target.lattice }

// Reason 3: returns false only if the step leaves no room for a match. It needs no closure.
pub fn Pruning.has_room_after(self, chain: Chain, step: Step) -> Bool {
  order = chain.last.order() / step.point_ratio
  index = exact.multiply(chain.index, step.index)
  @target.may_be_in(order, step.subgroup.lattice, @limits.max_growth(chain.depth() + 1, index))
}

// Reason 4: returns false only if the depth leaves the chain too few steps to reach a subgroup that
// has this point-group order and lattice.
pub fn Pruning.has_steps_for(self, chain: Chain, order: Int, lattice: Lattice) -> Bool {
  left = @limits.steps_left(chain.depth()) else return true
  step_bound.fewest_steps(chain.last, order, lattice, @primes) <= left
}

// Returns the largest index of a next step that the limits and reason 4 allow. It's 1 if the chain
// has to end.
fn Pruning.max_index_for_cell(self, chain: Chain) -> Int {
  if @target.lattice is some(final)
      and not @has_steps_for(chain, @target.final_order(chain.last.order()), final) {
    return 1
  }

  @limits.max_step_index(chain.depth(), chain.index)
}

// Returns the largest index of a next step that the limits and reasons 4 to 6 allow. It's 1 if the
// chain has to end.
pub fn Pruning.max_useful_index(self, typed: TypedChain) -> Int {
  allowed = @max_index_for_cell(typed.chain)
  left = @limits.steps_left(typed.chain.depth()) else return allowed
  distances = @type_distances else return allowed
  own = typed.group_type

  // Reason 5: the target's type is too far below this one.
  if not distances.is_within(own, left) { return 1 }

  // Reason 6: a large step leads to the same type or its mirror image's, with one step fewer to go.
  if distances.is_within(own, left - 1) or distances.is_within(own.mirror_image(), left - 1) {
    allowed
  } else {
    min(allowed, max_small_index)
  }
}

// A chain ends at a match, or else may lead to one by a next step of at most some index.
pub type Outlook = at_match | look_below(max_index: Int)

// Judges a chain while looking ahead. Naming a type is slow, so this only does it where that could
// tell a match, or show that the depth leaves no room for a large step.
pub fn Pruning.outlook(self, chain: Chain) -> Outlook {
  lattice = chain.last.lattice
  if @target.lattice is some(final) and final != lattice {
    may_save_large_steps = @target.group_type is not none
      and @limits.steps_left(chain.depth()) is not none
      and not step_bound.only_doubles(lattice, final)

    // Without the type, less is given up. So leaving it out can't lose a chain.
    if not may_save_large_steps { return :look_below(@max_index_for_cell(chain)) }
  } else if @target.group_type is none {
    return :at_match
  }

  typed = TypedChain.of(chain)
  if @target.is_met_by(typed) { :at_match } else { :look_below(@max_useful_index(typed)) }
}
