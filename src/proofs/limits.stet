// Why a search may judge all the ways that a chain can go on by how much its index grows.
part of limits

// Whether a chain that goes on by steps of these indexes is wanted all the way.
spec fn Limits.allows_all(self, chain_depth: Int, chain_index: Int, steps: [Int]) -> Bool {
  first = steps.first() else return true
  first >= 2
    and @allows(chain_depth + 1, chain_index * first, first)
    and @allows_all(chain_depth + 1, chain_index * first, steps[1..])
}

spec fn growth_by(steps: [Int]) -> Int {
  first = steps.first() else return 1
  first * growth_by(steps[1..])
}

// No chain within the limits grows by more than `max_growth`, so none is lost by relying on it.
pub proof fn growth_is_within_max(limits: Limits, depth: Int, index: Int, steps: [Int]) {
  require depth >= 0, index >= 1, steps.size >= 1, limits.allows_all(depth, index, steps)
  claim if limits.max_growth(depth, index) is some(most) { growth_by(steps) <= most }

  growth_is_limited(limits, depth, index, steps)
}

proof fn growth_is_limited(limits: Limits, depth: Int, index: Int, steps: [Int]) {
  require index >= 1, steps.size >= 1, limits.allows_all(depth, index, steps)
  claim growth_by(steps) >= 1
  claim match limits {
    :small_steps(last) => depth < last and growth_by(steps) <= max_small_index.power(last - depth)
    :any_steps(last) => depth < last
    :index(total) => index * growth_by(steps) <= total
    :both(last, total) => depth < last and index * growth_by(steps) <= total
    :unlimited => true
  }

  if steps.size > 1 {
    growth_is_limited(limits, depth + 1, index * steps[0], steps[1..])
  }
}

// Where `allows_any_route` says so, a chain is within the limits whichever steps it goes on by. So
// relying on it never lets a chain that's left out of the tree make a match into a repeat.
pub proof fn any_route_is_allowed(limits: Limits, depth: Int, index: Int, steps: [Int]) {
  require depth >= 0, index >= 1, every step in steps { step >= 2 }
  claim every growth: Int {
    if growth == growth_by(steps) and limits.allows_any_route(depth, index, growth) {
      limits.allows_all(depth, index, steps)
    }
  }

  small_growth_is_allowed(limits, depth, index, steps)
}

proof fn small_growth_is_allowed(limits: Limits, depth: Int, index: Int, steps: [Int]) {
  require index >= 1, every step in steps { step >= 2 }

  spec growth = growth_by(steps)
  claim growth >= 1 and (steps.size == 0 or growth >= 2)
  claim limits.allows_all(depth, index, steps) or not match limits {
    :small_steps(last) =>
      depth < last and growth / 2 < 2.power(last - depth) and growth <= max_small_index
    :any_steps(last) =>
      depth < last and growth / 2 < 2.power(last - depth) and growth <= Int.max_value()
    :index(total) => index * growth <= total
    :both(last, total) =>
      depth < last and growth / 2 < 2.power(last - depth) and index * growth <= total
    :unlimited => growth <= Int.max_value()
  }

  if steps.size > 0 {
    small_growth_is_allowed(limits, depth + 1, index * steps[0], steps[1..])
  }
}
