import ./examples { Example }

// Lists the step indexes of every chain, in the order that they're visited.
fn chains_from(group: Closure, limits: Limits) -> List<List<Int>> {
  var chains = List<List<Int>>(), cache = Cache.new(1 << 20)
  search = Descent.new(group, limits)
  search.walk(
    edit cache,
    Chain.starting_at(Frozen.of(group)),
    group.key(),
    node => chains.push(node.chain.step_indexes),
  )
  chains
}

type Depth = Int where 1 <= it <= 3
type Index = Int where 1 <= it <= 8

test "the limits leave out just the chains that are too long or too large" (
  depth: Depth,
  index: Index,
) {
  group = Example.p23.closure()
  all = chains_from(group, :index(16))
  expected = all.filter(indexes => {
    var product = 1
    for factor in indexes { product *= factor }
    indexes.size <= depth and product <= index
  })

  expect chains_from(group, :both(depth, index)) == expected
}

test "a depth alone keeps to steps of index 4 or less" {
  group = Example.p41.closure()
  expected = chains_from(group, :both(2, 16)).filter(indexes => indexes.all(index => index <= 4))
  expect chains_from(group, :depth(2)) == expected
}

test "an index of 1 leaves no subgroups" {
  expect chains_from(Example.p4.closure(), :index(1)) == []
}
