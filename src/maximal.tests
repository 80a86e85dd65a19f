import ./examples { Drawn, Example, closure_of }
import ./notation
import ./operation { Operation }
import ./permutations { FiniteGroup, listed }
import ./step { Kind }
import ./supercells

pub fn steps_from(group: Closure, max_index: Int, kept: Lattice? = none) -> List<Step> {
  var steps = List<Step>()
  each_step(
    group,
    group.key(),
    Catalog.of(group.rotations()),
    max_index,
    kept,
    step => steps.push(step),
  )
  steps
}

// Counts the steps of one kind by their index, as in "3 of 2, 1 of 3".
fn census(example: Example, kind: Kind, max_index: Int) -> Text {
  var counts = Map<Int, Int>()
  for step in steps_from(example.closure(), max_index) {
    if step.kind == kind { counts.increment(step.index) }
  }

  counts.map((index, count) => "{count} of {index}").join(", ")
}

test "the numbers of translationengleiche subgroups are the known ones" {
  expect census(:p1, :translationengleiche, 4) == ""
  expect census(:p21_c, :translationengleiche, 4) == "3 of 2"
  expect census(:pnma, :translationengleiche, 4) == "7 of 2"
  expect census(:p41, :translationengleiche, 4) == "1 of 2"
  expect census(:r_3c, :translationengleiche, 4) == "3 of 2, 3 of 3"
  expect census(:p63_mmc, :translationengleiche, 4) == "7 of 2, 3 of 3"
  expect census(:p23, :translationengleiche, 4) == "1 of 3, 4 of 4"
  expect census(:fd_3m, :translationengleiche, 4) == "3 of 2, 3 of 3, 4 of 4"
  expect census(:fd_3m, :translationengleiche, 3) == "3 of 2, 3 of 3"
}

test "the numbers of klassengleiche subgroups are the known ones" {
  expect census(:p1, :klassengleiche, 8) == "7 of 2, 13 of 3, 31 of 5, 57 of 7"
  expect census(:p_1, :klassengleiche, 4) == "14 of 2, 39 of 3"
  expect census(:p21_c, :klassengleiche, 2) == "4 of 2"
  expect census(:p212121, :klassengleiche, 5) == "9 of 3, 15 of 5"
  expect census(:pnma, :klassengleiche, 4) == "9 of 3"
  expect census(:p41, :klassengleiche, 9) == "2 of 2, 1 of 3, 11 of 5, 1 of 7, 9 of 9"
  expect census(:p3, :klassengleiche, 7) == "1 of 2, 12 of 3, 4 of 4, 1 of 5, 15 of 7"
  expect census(:p63_mmc, :klassengleiche, 4) == "6 of 3, 4 of 4"
  expect census(:pm_3m, :klassengleiche, 125) == "4 of 2, 8 of 4, 27 of 27, 125 of 125"
  expect census(:fm_3m, :klassengleiche, 27) == "8 of 4, 27 of 27"
  expect census(each(Example.fd_3m, Example.ia_3d), :klassengleiche, 27) == "27 of 27"
}

test "each step has its subgroup's canonical generators" (drawn: Drawn) {
  for step in steps_from(closure_of(drawn.text()), 9) {
    expect Closure.of(step.subgroup).key() == step.subgroup
  }
}

// Compares the steps whose indexes are some powers of a prime p with the model's. Those subgroups
// keep p times each translation, so the model counts modulo p times the generators' own cell,
// however large or oblique that is.
fn expect_same_as_permutations(generators: Generators, prime: Int, indexes: [Int]) {
  cell = generators.lattice.scaled(prime).basis
  whole = FiniteGroup.modulo(listed(generators), cell)
  steps = steps_from(Closure.of(generators), 5)
  for index in indexes {
    found = steps
      .filter(step => step.index == index)
      .map(step => Set.of(FiniteGroup.modulo(listed(step.subgroup), cell).elements))
    expected = whole.maximal_subgroups(index)
    expect found.size == expected.size
    expect expected.all(subgroup => found.has(subgroup))
  }
}

fn expect_small_steps_as_permutations(generators: Generators) {
  expect_same_as_permutations(generators, 2, [2, 4])
  expect_same_as_permutations(generators, 3, [3])
}

test "the examples' subgroups are those that trying permutations finds" {
  set_time_limit(120s)
  expect_small_steps_as_permutations(notation.parse(each(Example.all).generators).generators)
}

test "subgroups of index 5 are those that trying permutations finds" {
  set_time_limit(120s)
  example = each(Example.p4, Example.p41, Example.p3, Example.p21_c)
  expect_same_as_permutations(notation.parse(example.generators).generators, 5, [5])
}

test "any group's subgroups are those that trying permutations finds" (drawn: Drawn) {
  set_time_limit(120s)
  expect_small_steps_as_permutations(notation.parse(drawn.text()).generators)
}

// Each number picks one of the next steps.
type Route = List<u16> where 1 <= it.size <= 4

// The route's first step is always a k step, so the group at its end has a cell that has grown.
fn group_along(text: Str, route: [u16]) -> Closure {
  var group = closure_of(text)
  for at, choice in route {
    // A cubic group may have no k step of an index below 27.
    steps = steps_from(group, if group.order() % 12 == 0 { 27 } else { 7 })
      .filter(step => at > 0 or step.kind is :klassengleiche)
    group = Closure.of(steps[Int(choice) % steps.size].subgroup)
  }

  group
}

test "after the cell has grown, the examples' subgroups are those that trying permutations finds" {
  set_time_limit(120s)
  expect_small_steps_as_permutations(group_along(each(Example.all).generators, [5, 11]).key())
}

test "further down any chain, the subgroups are those that trying permutations finds" (
  drawn: Drawn,
  route: Route,
) {
  set_time_limit(120s)
  expect_small_steps_as_permutations(group_along(drawn.text(), route).key())
}

fn expect_same_as_supercells(group: Closure, index: Int) {
  found = steps_from(group, index)
    .filter(step => step.kind is :klassengleiche and step.index == index)
    .map(step => step.subgroup)
  expected = supercells.maximal_subgroups(group.key(), index).map(subgroup => {
    var lattice = group.lattice.scaled(index)
    for edge in subgroup.cell { lattice = lattice.including(edge) }
    operations = subgroup.operations.map(operation => Operation {
      ..operation,
      translation: lattice.reduce(operation.translation),
    })

    Generators { lattice, operations }
  })

  expect found.size == expected.size
  expect Set.of(found) == Set.of(expected)
}

// A threefold axis has eigenvalues modulo 7, a fourfold one modulo 5, both modulo 13, and neither
// modulo 11.
test "the examples' k steps up to index 13 are those that trying every cell finds" {
  set_time_limit(120s)
  expect_same_as_supercells(each(Example.all).closure(), each(2..14))
}

test "the k steps of index 16, 25, 27 and 49 are those that trying every cell finds" {
  set_time_limit(120s)
  example = each(Example.p3, Example.p41, Example.r_3c, Example.p6122, Example.p23, Example.ia_3d)
  expect_same_as_supercells(example.closure(), each(16, 25, 27, 49))
}

test "further down any chain, the k steps are those that trying every cell finds" (
  drawn: Drawn,
  route: Route?,
) {
  set_time_limit(120s)
  group = if route is some(choices) {
    group_along(drawn.text(), choices)
  } else {
    closure_of(drawn.text())
  }

  for index in [5, 7, 8, 9, 13] { expect_same_as_supercells(group, index) }
}

// A lattice with the multiples of the group's by `scale`, and some more of its vectors.
table Scale | factor: Int {
  two       | 2
  three     | 3
  five      | 5
  seven     | 7
  twelve    | 12
}

test "a kept lattice leaves the steps that have it, in the same order" (
  drawn: Drawn,
  scale: Scale,
  first: [u8; 3]?,
  second: [u8; 3]?,
) {
  set_time_limit(120s)
  group = closure_of(drawn.text())
  var kept = group.lattice.scaled(scale.factor)
  for [x, y, z] in [first, second].filter_map(extra => extra) {
    kept = kept.including(group.lattice.vector_at([x, y, z]))
  }

  expected =
    steps_from(group, 9).filter(step => kept.basis.all(vector => step.subgroup.lattice.has(vector)))
  expect steps_from(group, 9, kept) == expected
}

test "a kept lattice may take a step whose index is a cube" {
  group = Example.pm_3m.closure()
  expect steps_from(group, 125, group.lattice.scaled(3)).count(step => step.index == 27) == 27
  expect steps_from(group, 125, group.lattice.scaled(9).including([3, 0, 0]).including([0, 1, 0]))
    .all(step => step.kind is :translationengleiche)
}

test "no time goes on the cells that lack a kept lattice, however many there are" {
  prime = 1_000_003
  kept = Lattice.with_basis([[1, 0, 0], [0, 1, 0], [0, 0, prime * prime]])
  expect steps_from(Example.p1.closure(), Int.max_value(), kept)
      .map(step => step.subgroup.lattice.basis)
    == [[[1, 0, 0], [0, 1, 0], [0, 0, prime]]]
}

test "the first wanted step is found, and none of the endless ones after it is tried" {
  group = Example.p41.closure()
  catalog = Catalog.of(group.rotations())
  expect first_step(group, group.key(), catalog, Int.max_value(), none, step => step.index == 5)
    == steps_from(group, 5).first_where(step => step.index == 5)
  expect first_step(group, group.key(), catalog, 4, none, step => step.index == 5) is none
}
