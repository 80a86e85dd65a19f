import ./chain { Rejection, with_wrong_key }
import ./closure { Closure, Generators }
import ./exact { Matrix }
import ./examples { Drawn, Example, closure_of, mirrored }
import ./fingerprint
import ./group_type { GroupType }
import ./maximal { steps_from }
import ./notation
import ./permutations { FiniteGroup, listed }

// Walks the group's tree, and returns how many closures were computed on the way.
fn walk_from<E>(
  group: Closure,
  limits: Limits,
  target: Target?,
  visit: fn(Node) fails E,
  max_bytes: Int = 1 << 16,
) -> Int {
  var cache = Cache.new(max_bytes)
  Descent.new(Chain.starting_at(Frozen.of(group)), limits, target).walk(edit cache, visit)
  cache.computed
}

// Lists the step indexes of every chain, in the order that they're visited.
fn chains_from(group: Closure, limits: Limits, target: Target? = none) -> List<List<Int>> {
  var chains = List<List<Int>>()
  _ = walk_from(group, limits, target, node => chains.push(node.chain.step_indexes), 1 << 20)
  chains
}

fn expect_no_search(group: Closure, limits: Limits, target: Target) {
  expect walk_from(group, limits, target, _ => panic("nothing matches")) == 0
}

type Depth = Int where 1 <= it <= 3
type Index = Int where 1 <= it <= 8

test "the limits leave out just the chains that are too long or too large" (
  depth: Depth,
  index: Index,
) {
  group = Example.p23.closure()
  all = chains_from(group, :index(16))
  expected = all.filter(indexes => {
    var product = 1
    for factor in indexes { product *= factor }
    indexes.size <= depth and product <= index
  })

  expect chains_from(group, :both(depth, index)) == expected
}

test "a depth alone keeps to steps of index 4 or less" {
  group = Example.p41.closure()
  expected = chains_from(group, :both(2, 16)).filter(indexes => indexes.all(index => index <= 4))
  expect chains_from(group, :small_steps(2)) == expected
}

test "an index of 1 leaves no subgroups" {
  expect chains_from(Example.p4.closure(), :index(1)) == []
}

// Counts a group's operations in a block of 4 x 4 x 4 cells.
fn operations_in_block(generators: Generators, denominator: Int) -> Int {
  FiniteGroup.of(listed(generators), 4 * denominator).elements.size
}

// A subgroup of index 2 or 4 keeps the translations by four cells, so the block repeats in it.
test "a chain's index is how many times fewer operations its last group has" {
  input = notation.parse(each(Example.p_1, Example.c2, Example.p41, Example.r_3c).generators)
  whole = operations_in_block(input.generators, input.denominator)
  _ = walk_from(Closure.of(input.generators), :index(4), none, node => {
    if node.chain.index != 3 {
      expect node.chain.index * operations_in_block(node.step.subgroup, input.denominator) == whole
    }
  })
}

test "chains that reach the same subgroup have the same key" (drawn: Drawn) {
  _ = walk_from(closure_of(drawn.text()), :index(6), none, node => {
    expect node.step.subgroup == Closure.of(node.step.subgroup).key()
  })
}

// P4_1's key leads to k steps that aren't P4's. The origin gives both groups the same units.
test "a rejected step ends the walk, and isn't visited" {
  p4 = Chain.starting_at(Frozen.of(closure_of("-y+1/4,x,z")))
  start = with_wrong_key(p4, closure_of("-y+1/4,x,z+1/4").key())
  var cache = Cache.new(1 << 16), visited = List<Text>()
  expect Descent.new(start, :small_steps(1)).walk(edit cache, node => {
    visited.push(node.step.kind.letter)
  }) fails Rejection.not_a_subgroup

  expect visited == ["t"]
}

test "a rejection at any depth ends the whole walk" {
  top = Example.p41.closure()
  count = chains_from(top, :index(8)).size
  for fatal in 1..=count {
    var visited = 0
    expect walk_from(top, :index(8), none, _ => {
      visited += 1
      if visited == fatal { fail Rejection.wrong_order }
    }) fails Rejection.wrong_order

    expect visited == fatal
  }
}

test "the search doesn't go below a group that's too far from the target" {
  limits = each(Limits.index(47), Limits.small_steps(2))
  expect_no_search(Example.pm_3m.closure(), limits, Target { group_type: :p1, lattice: none })
}

test "the search doesn't go below a group whose point group is too small" {
  target = Target { group_type: :p3, lattice: none }
  expect_no_search(Example.p41.closure(), :small_steps(100), target)
}

test "no closure is worked out for a subgroup that can't lead to the target" {
  top = Example.pm_3m.closure()
  target = Target { group_type: :pm_3m, lattice: top.lattice.scaled(3) }
  var marks = List<Bool>()
  computed = walk_from(top, :unlimited, target, node => marks.push(node.is_match), 1 << 20)
  expect marks.count(is_match => is_match) == 27
  expect computed == 27
}

test "the search doesn't go below a group whose cell has too few steps left to grow in" {
  top = Example.pnma.closure()
  target = Target { group_type: none, lattice: top.lattice.scaled(27) }
  expect_no_search(top, :both(8, Int.max_value()), target)
}

// Returns the fewest steps to each type of subgroup, by going below one real group of each type.
// The larger steps are for the mirror images of P6_1 and P4_132.
fn steps_to_types(top: Closure) -> Map<GroupType, Int> {
  var found = Map.of_pairs([(fingerprint.type_of(top, top.key()), 0)])
  var pending = Deque<(Closure, Int)>()
  pending.push_back((top, 0))
  while pending.pop_front() is some((group, depth)) {
    max_index = if point_group.crystal_class(group.rotations()) == "432" { 27 } else { 5 }
    for step in steps_from(group, max_index) {
      subgroup = Closure.of(step.subgroup)
      group_type = fingerprint.type_of(subgroup, step.subgroup)
      if not found.has(group_type) {
        found[group_type] = depth + 1
        pending.push_back((subgroup, depth + 1))
      }
    }
  }

  found
}

// Chooses one of the types that the order of the group's point group doesn't rule out.
fn choose_type(group: Closure, choice: Int, is_wanted: fn(GroupType) -> Bool) -> GroupType? {
  types =
    GroupType.all.filter(row => group.order() % fingerprint.order_of(row) == 0 and is_wanted(row))
  if types.is_empty() { none } else { types[choice % types.size] }
}

// The small limits come first, so that a search fails the test before it can hang it.
fn expect_no_search_under_any_limits(group: Closure, target: Target) {
  most = Int.max_value()
  for limits in [
    Limits.index(48),
    :small_steps(most),
    :any_steps(most),
    :both(most, most),
    :unlimited,
  ] {
    expect_no_search(group, limits, target)
  }
}

test "nothing is searched for a type that no subgroup has, whatever the limits" (
  first: GroupType,
  choice: u16,
) {
  set_time_limit(120s)
  group = closure_of(first.generators)
  below = steps_to_types(group)
  group_type = choose_type(group, choice, row => not below.has(row)) else return
  expect_no_search_under_any_limits(group, Target { group_type, lattice: none })
}

// Returns the class of a point group and of each of its subgroups.
fn classes_within(rotations: [Matrix]) -> Set<Text> {
  catalog = Catalog.of(rotations)
  var classes = Set<Text>(), pending = List<List<Matrix>>()
  classes.add(point_group.crystal_class(rotations))
  pending.push(point_group.canonical_generators(rotations))
  while pending.pop() is some(generators) {
    for subgroup in catalog.maximal_subgroups(generators) {
      classes.add(point_group.crystal_class(subgroup.rotations.keys()))
      pending.push(subgroup.generators)
    }
  }

  classes
}

test "nothing is searched for a class that the rotations that keep the lattice can't make up" (
  first: GroupType,
  extra: [u8; 3],
  other: [u8; 3],
  choice: u16,
) {
  set_time_limit(120s)
  group = closure_of(first.generators)
  var lattice = group.lattice.scaled(4)
  for [x, y, z] in [extra, other] {
    lattice = lattice.including(group.lattice.vector_at([x, y, z]))
  }

  classes = classes_within(
    group.rotations()
      .filter(rotation => lattice.basis.all(edge => lattice.has(exact.apply(rotation, edge))))
  )
  group_type = choose_type(
    group,
    choice,
    row => not classes.has(point_group.crystal_class(closure_of(row.generators).rotations())),
  ) else return
  expect_no_search_under_any_limits(group, Target { group_type, lattice })
}

// Every group has endless large steps, so a search that tried them would never end. They could only
// help to reach one of an enantiomorphic pair.
test "with no step to spare, any index gives the same chains as a depth alone" (
  first: GroupType,
  choice: u16,
) {
  set_time_limit(120s)
  group = closure_of(first.generators)
  below = steps_to_types(group)
  group_type = choose_type(
    group,
    choice,
    row => below.get(row) is some(1..=3) and mirrored(row) == row,
  ) else return

  depth = below.get(group_type) else panic("it was chosen from these")
  target = Target { group_type, lattice: none }
  chains = chains_from(group, :small_steps(depth), target)
  expect not chains.is_empty()
  expect chains_from(group, :both(depth, Int.max_value()), target) == chains
}
