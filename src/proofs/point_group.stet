// Why the canonical generators generate the whole point group.
part of point_group

proof fn generates_identity(generators: [Matrix]) { claim generates(generators, exact.identity) }

proof fn has_product(group: [Matrix], left: Matrix, right: Matrix, product: Matrix) {
  require is_closed(group), group.has(left), group.has(right)
  require linear(product) == linear(left).after(linear(right))
  claim group.has(product)

  unfold is_closed(group)
  prove any found in group { linear(found) == linear(product) }
}

proof fn generates_product(
  generators: [Matrix],
  known: Matrix,
  generator: Matrix,
  product: Matrix,
) {
  require generates(generators, known), generators.has(generator)
  require linear(product) == linear(known).after(linear(generator))
  claim generates(generators, product)

  prove every group: List<Matrix> {
    if is_closed(group) and group.has(known) and group.has(generator) { group.has(product) }
  } by {
    has_product(group, known, generator, product)
  }
}

proof fn generates_more(generators: [Matrix], extra: Matrix) {
  claim generates(generators + [extra], extra)
  claim every rotation: Matrix {
    if generates(generators, rotation) { generates(generators + [extra], rotation) }
  }
}

pub proof fn has_generated(group: List<Matrix>, generators: [Matrix], rotation: Matrix) {
  require is_closed(group), generates(generators, rotation)
  require every generator in generators { group.has(generator) }
  claim group.has(rotation)
}
