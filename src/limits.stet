// How far a descent may go.
part proofs/limits

// The largest index of a small step. A space group has infinitely many maximal subgroups, but above
// this index they're all isomorphic to it.
pub const max_small_index = 4

pub type Positive = Int where it >= 1

// A depth limits the number of a chain's steps, and an index limits their product. A descent by
// `any_steps` or an unlimited one only ends if its target has a lattice.
pub type Limits =
  | small_steps(depth: Positive)  // steps whose index is at most `max_small_index`
  | any_steps(depth: Positive)    // steps of any index
  | index(Positive)
  | both(depth: Positive, index: Positive)
  | unlimited

// Whether a chain of this depth and total index, whose last step has `step_index`, is wanted.
pub spec fn Limits.allows(self, chain_depth: Int, chain_index: Int, step_index: Int) -> Bool {
  match self {
    :small_steps(depth) => chain_depth <= depth and step_index <= 4
    :any_steps(depth) => chain_depth <= depth and step_index <= Int.max_value()
    :index(index) => chain_index <= index
    :both(depth, index) => chain_depth <= depth and chain_index <= index
    :unlimited => step_index <= Int.max_value()
  }
}

// Returns the largest index that a chain's next step may have. It's 1 if the chain has to end.
pub fn Limits.max_step_index(self, chain_depth: Int, chain_index: Int) -> Int {
  claim every next: Int {
    if next >= 2 and chain_index >= 1 {
      (next <= result) == @allows(chain_depth + 1, chain_index * next, next)
    }
  }

  match self {
    :small_steps(depth) | :any_steps(depth) | :both(depth, _) if chain_depth >= depth => 1
    :small_steps(_) => max_small_index
    :index(index) | :both(_, index) => index / chain_index
    :any_steps(_) | :unlimited => Int.max_value()
  }
}

// Returns how many more steps a chain may have, or none if its depth has no limit.
pub fn Limits.steps_left(self, chain_depth: Int) -> Int? {
  claim every depth: Int, index: Int, step: Int {
    if result is some(left) and @allows(depth, index, step) { depth - chain_depth <= left }
  }

  match self {
    :small_steps(depth) | :any_steps(depth) | :both(depth, _) => depth - chain_depth
    :index(_) | :unlimited => none
  }
}

// Returns a limit on how many times larger a chain's index can still get, or none if there's no
// such limit within 64 bits.
pub fn Limits.max_growth(self, chain_depth: Int, chain_index: Int) -> Int? {
  match self {
    :small_steps(depth) => max_small_index.checked_pow(depth - chain_depth)
    :any_steps(depth) => if chain_depth >= depth { 1 } else { none }
    :index(_) | :both(_, _) => @max_step_index(chain_depth, chain_index)
    :unlimited => none
  }
}

// Returns true only if the limits allow every way for a chain's index to get `growth` times larger.
pub fn Limits.allows_any_route(self, chain_depth: Int, chain_index: Int, growth: Int) -> Bool {
  if growth > @max_step_index(chain_depth, chain_index) { return false }

  match self {
    // Each step at least doubles the index, so a small growth leaves no room for a step too many.
    :small_steps(depth) | :any_steps(depth) | :both(depth, _) => {
      least = 2.checked_pow(depth - chain_depth) else return true
      growth / 2 < least
    }
    :index(_) | :unlimited => true
  }
}
