import ./closure { Generators }
import ./lattice { Lattice, multiples_of }
import ./notation

// Lengths here are in halves of the cell's edges.
const whole_cell = multiples_of(2)
const doubled_c = multiples_of(4).including([2, 0, 0]).including([0, 2, 0])

fn generators(lattice: Lattice, text: Str) -> Generators {
  input = notation.parse(text)
  operations = input.generators.operations.map(
    operation => operation.shifted(exact.scale(2 / input.denominator - 1, operation.translation))
  )
  Generators { lattice, operations }
}

fn p4() -> Chain {
  Chain.starting_at(Frozen.of(Closure.of(generators(whole_cell, "-y,x,z"))))
}

// No input leads to a rejected step, so this stands in for a bug that would.
pub fn with_wrong_key(chain: Chain, key: Generators) -> Chain { Chain { ..chain, last_key: key } }

fn Chain.then(self, step: Step) -> Chain { @extended(step, Frozen.of(Closure.of(step.subgroup))) }

test "the indexes multiply from P4 through P4_2 to P2" {
  chain = p4()
    .then(Step.keeping_point_group(generators(doubled_c, "-y,x,z+1"), 2))
    .then(Step.keeping_lattice(generators(doubled_c, "-x,-y,z"), 2))
  expect chain.index == 4
  expect chain.depth() == 2
}

test "a step is rejected if its closure has too many operations, or too few" {
  subgroup = generators(whole_cell, each("-y,x,z", "x,y,z"))
  expect p4().then(Step.keeping_lattice(subgroup, 2)) fails Rejection.wrong_order
}

test "a step is rejected if it changes what its kind keeps" {
  subgroup = generators(doubled_c, "-x,-y,z")
  expect p4().then(Step.keeping_lattice(subgroup, 2)) fails Rejection.wrong_cell
  expect p4().then(Step.keeping_point_group(subgroup, 2)) fails Rejection.wrong_order
}

test "a step is rejected if its generators bring the lost translations back" {
  subgroup = generators(doubled_c, "-y,x,z; -x,-y,z+1")
  expect p4().then(Step.keeping_point_group(subgroup, 2)) fails Rejection.wrong_cell
}

test "a step to a group of the right size is rejected if that isn't a subgroup" {
  subgroup = generators(whole_cell, "-x,-y,z+1/2")
  expect p4().then(Step.keeping_lattice(subgroup, 2)) fails Rejection.not_a_subgroup
}
