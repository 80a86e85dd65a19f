// A chain can only grow by a step that agrees with its closure, whatever code proposed the step.
import ./closure { Closure, Generators }
import ./exact { Matrix }
import ./fingerprint
import ./group_type { GroupType }
import ./lattice { is_combination }
import ./step { Step }

// Steps that lead from the group `top` down to the group `last`, whose canonical generators are
// `last_key`. `last_basis` is the last step's basis transformation: its rows are the subgroup's
// basis vectors, in terms of its parent's.
pub type Chain {
  pub readonly top: Frozen<Closure>,
  pub readonly last: Frozen<Closure>,
  pub readonly last_key: Generators,
  pub readonly step_indexes: List<Int>,
  pub readonly index: Int,
  pub readonly last_basis: Matrix,
}
  claim @index == product_of(@step_indexes)
  claim is_index(@index, @top, @last)
  claim @top.includes(@last)
  claim @last.is_generated_by(@last_key)

pub table Rejection | message: Str {
  wrong_order       | "its closure has the wrong number of operations"
  wrong_cell        | "its closure has the wrong cell volume"
  not_a_subgroup    | "it doesn't lead to a subgroup"
}

spec fn product_of(factors: [Int]) -> Int {
  last = factors.last() else return 1
  product_of(factors[..factors.size - 1]) * last
}

// A subgroup's index is how many times fewer operations it has in the same volume.
spec fn is_index(index: Int, group: Closure, subgroup: Closure) -> Bool {
  index * subgroup.operations.size * group.lattice.exact_volume()
    == group.operations.size * subgroup.lattice.exact_volume()
}

pub fn Chain.starting_at(top: Frozen<Closure>) -> Chain {
  Chain {
    top,
    last: top,
    last_key: top.key(),
    step_indexes: [],
    index: 1,
    last_basis: exact.identity,
  }
}

pub fn Chain.depth(self) -> Int { @step_indexes.size }

// Returns the chain with one more step.
pub fn Chain.extended(self, step: Step, subgroup: Frozen<Closure>) -> Chain {
  proved require subgroup.is_generated_by(step.subgroup)
  claim if succeeds { @last.includes(subgroup) }
  claim if succeeds {
    @last.operations.size == step.point_ratio * subgroup.operations.size
      and subgroup.lattice.exact_volume() == step.enlargement * @last.lattice.exact_volume()
      and is_index(step.index, @last, subgroup)
  }

  claim if succeeds {
    result.top == @top
      and result.last == subgroup
      and result.step_indexes == @step_indexes + [step.index]
  }

  claim if succeeds {
    exact.exact_determinant(result.last_basis) == step.enlargement and every row in 0..3 {
      is_combination(subgroup.lattice.basis[row], result.last_basis[row], @last.lattice.basis)
    }
  }

  if @last.order() != exact.multiply(step.point_ratio, subgroup.order()) {
    fail Rejection.wrong_order
  }

  basis = @last.lattice.transformation_to(subgroup.lattice) else fail Rejection.not_a_subgroup
  if exact.determinant(basis) != step.enlargement { fail Rejection.wrong_cell }
  if not @last.has_all(step.subgroup) { fail Rejection.not_a_subgroup }

  Chain {
    top: @top,
    last: subgroup,
    last_key: step.subgroup,
    step_indexes: @step_indexes + [step.index],
    index: exact.multiply(@index, step.index),
    last_basis: basis,
  }
}

// A chain whose last group's type has been worked out. That's slow, so a plain chain doesn't have
// it.
pub type TypedChain { pub readonly chain: read Chain, pub readonly group_type: GroupType }

pub fn TypedChain.of(chain: Chain) -> TypedChain {
  TypedChain { chain, group_type: fingerprint.type_of(chain.last, chain.last_key) }
}
