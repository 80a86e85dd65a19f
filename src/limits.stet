// How far a descent may go.
part proofs/limits

// A space group has infinitely many maximal subgroups, but above this index they're all isomorphic
// to it.
pub const usual_step_index = 4

pub type Positive = Int where it >= 1

// `index` limits a chain's total index. With `depth` alone, each step is limited to
// `usual_step_index`, and `steps` is a depth with no such limit. That and an unlimited descent only
// end if the target has a lattice.
pub type Limits =
  | depth(Positive)
  | steps(Positive)
  | index(Positive)
  | both(depth: Positive, index: Positive)
  | unlimited

// Whether a chain of this depth and total index, whose last step has `step_index`, is wanted.
pub spec fn Limits.allows(self, chain_depth: Int, chain_index: Int, step_index: Int) -> Bool {
  match self {
    :depth(depth) => chain_depth <= depth and step_index <= 4
    :steps(depth) => chain_depth <= depth and step_index <= Int.max_value()
    :index(index) => chain_index <= index
    :both(depth, index) => chain_depth <= depth and chain_index <= index
    :unlimited => step_index <= Int.max_value()
  }
}

// Returns the largest index that a chain's next step may have. It's 1 if the chain has to end.
pub fn Limits.max_step_index(self, chain_depth: Int, chain_index: Int) -> Int {
  claim every next: Int {
    if next >= 2 and chain_index >= 1 {
      (next <= result) == @allows(chain_depth + 1, chain_index * next, next)
    }
  }

  match self {
    :depth(depth) | :steps(depth) | :both(depth, _) if chain_depth >= depth => 1
    :depth(_) => usual_step_index
    :index(index) | :both(_, index) => index / chain_index
    :steps(_) | :unlimited => Int.max_value()
  }
}

// Returns how many more steps a chain may have, or none if its depth has no limit.
pub fn Limits.steps_left(self, chain_depth: Int) -> Int? {
  claim every depth: Int, index: Int, step: Int {
    if result is some(left) and @allows(depth, index, step) { depth - chain_depth <= left }
  }

  match self {
    :depth(depth) | :steps(depth) | :both(depth, _) => depth - chain_depth
    :index(_) | :unlimited => none
  }
}

// Returns a limit on how many times larger a chain's index can still get, or none if there's no
// such limit within 64 bits.
pub fn Limits.max_growth(self, chain_depth: Int, chain_index: Int) -> Int? {
  match self {
    :depth(depth) => usual_step_index.checked_pow(depth - chain_depth)
    :steps(depth) => if chain_depth >= depth { 1 } else { none }
    :index(_) | :both(_, _) => @max_step_index(chain_depth, chain_index)
    :unlimited => none
  }
}

// Returns true only if the limits allow every way for a chain's index to get `growth` times larger.
pub fn Limits.allows_any_steps(self, chain_depth: Int, chain_index: Int, growth: Int) -> Bool {
  if growth > @max_step_index(chain_depth, chain_index) { return false }

  match self {
    // Each step at least doubles the index, so a small growth leaves no room for a step too many.
    :depth(depth) | :steps(depth) | :both(depth, _) => {
      least = 2.checked_pow(depth - chain_depth) else return true
      growth / 2 < least
    }
    :index(_) | :unlimited => true
  }
}
