import ./chain { Rejection }
import ./examples { Drawn, Example, closure_of }
import ./group_type { GroupType }
import ./notation
import ./search { FiniteGroup, listed }

// Lists the step indexes of every chain, in the order that they're visited.
fn chains_from(group: Closure, limits: Limits) -> List<List<Int>> {
  var chains = List<List<Int>>(), cache = Cache.new(1 << 20)
  Descent.new(group, limits).walk(
    edit cache,
    Chain.starting_at(Frozen.of(group)),
    group.key(),
    node => chains.push(node.chain.step_indexes),
  )
  chains
}

type Depth = Int where 1 <= it <= 3
type Index = Int where 1 <= it <= 8

test "the limits leave out just the chains that are too long or too large" (
  depth: Depth,
  index: Index,
) {
  group = Example.p23.closure()
  all = chains_from(group, :index(16))
  expected = all.filter(indexes => {
    var product = 1
    for factor in indexes { product *= factor }
    indexes.size <= depth and product <= index
  })

  expect chains_from(group, :both(depth, index)) == expected
}

test "a depth alone keeps to steps of index 4 or less" {
  group = Example.p41.closure()
  expected = chains_from(group, :both(2, 16)).filter(indexes => indexes.all(index => index <= 4))
  expect chains_from(group, :depth(2)) == expected
}

test "an index of 1 leaves no subgroups" {
  expect chains_from(Example.p4.closure(), :index(1)) == []
}

// Counts a group's operations in a block of 4 x 4 x 4 cells.
fn operations_in_block(generators: Generators, denominator: Int) -> Int {
  FiniteGroup.of(listed(generators), 4 * denominator).elements.size
}

// A subgroup of index 2 or 4 keeps the translations by four cells, so the block repeats in it.
test "a chain's index is how many times fewer operations its last group has" {
  input = notation.parse(each(Example.p_1, Example.c2, Example.p41, Example.r_3c).generators)
  top = Frozen.of(Closure.of(input.generators))
  whole = operations_in_block(input.generators, input.denominator)
  var cache = Cache.new(1 << 16)
  Descent.new(top, :index(4)).walk(edit cache, Chain.starting_at(top), top.key(), node => {
    if node.chain.index != 3 {
      expect node.chain.index * operations_in_block(node.step.subgroup, input.denominator) == whole
    }
  })
}

test "chains that reach the same subgroup have the same key" (drawn: Drawn) {
  top = Frozen.of(closure_of(drawn.text()))
  var cache = Cache.new(1 << 16)
  Descent.new(top, :index(6)).walk(edit cache, Chain.starting_at(top), top.key(), node => {
    expect node.step.subgroup == Closure.of(node.step.subgroup).key()
  })
}

// P4_1's key leads to k steps that aren't P4's. The origin gives both groups the same units.
test "a rejected step ends the walk, and isn't visited" {
  top = Frozen.of(closure_of("-y+1/4,x,z"))
  wrong_key = closure_of("-y+1/4,x,z+1/4").key()
  var cache = Cache.new(1 << 16), visited = List<Text>()
  expect Descent.new(top, :depth(1)).walk(edit cache, Chain.starting_at(top), wrong_key, node => {
    visited.push(node.step.kind.letter)
  }) fails Rejection.not_a_subgroup

  expect visited == ["t"]
}

test "a rejection at any depth ends the whole walk" {
  top = Frozen.of(Example.p41.closure())
  count = chains_from(top, :index(8)).size
  for fatal in 1..=count {
    var cache = Cache.new(1 << 16), visited = 0
    expect Descent.new(top, :index(8)).walk(edit cache, Chain.starting_at(top), top.key(), _ => {
      visited += 1
      if visited == fatal { fail Rejection.wrong_order }
    }) fails Rejection.wrong_order

    expect visited == fatal
  }
}

test "the search doesn't go below a group that's too far from the target" {
  top = Frozen.of(Example.pm_3m.closure())
  (group_type, limits) = each((GroupType.p1, Limits.index(47)), (GroupType.p1, Limits.depth(2)))
  var cache = Cache.new(1 << 16)
  Descent.new(top, limits, Target { group_type, lattice: none })
    .walk(edit cache, Chain.starting_at(top), top.key(), _ => panic("nothing matches"))
  expect cache.computed == 0
}

test "nor below one whose point group is too small" {
  top = Frozen.of(Example.p41.closure())
  var cache = Cache.new(1 << 16)
  Descent.new(top, :depth(100), Target { group_type: :p3, lattice: none })
    .walk(edit cache, Chain.starting_at(top), top.key(), _ => panic("nothing matches"))
  expect cache.computed == 0
}

test "no closure is worked out for a subgroup that can't lead to the target" {
  top = Frozen.of(Example.pm_3m.closure())
  target = Target { group_type: :pm_3m, lattice: top.lattice.scaled(3) }
  var cache = Cache.new(1 << 20), matches = 0
  Descent.new(top, :unlimited, target).walk(edit cache, Chain.starting_at(top), top.key(), node => {
    if node.is_match { matches += 1 }
  })

  expect matches == 27
  expect cache.computed == 27
}

test "the search doesn't go below a group whose cell has too few steps left to grow in" {
  top = Frozen.of(Example.pnma.closure())
  target = Target { group_type: none, lattice: top.lattice.scaled(27) }
  var cache = Cache.new(1 << 16)
  Descent.new(top, :both(8, Int.max_value()), target)
    .walk(edit cache, Chain.starting_at(top), top.key(), _ => panic("nothing matches"))
  expect cache.computed == 0
}
