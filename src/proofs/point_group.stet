// Why the canonical generators generate the whole point group.
part of point_group

proof fn has_product(group: [Matrix], left: Matrix, right: Matrix, product: Matrix) {
  require is_closed(group), group.has(left), group.has(right)
  require linear(product) == linear(left).after(linear(right))
  claim group.has(product)

  prove any found in group { linear(found) == linear(product) }
}

proof fn generates_product(
  generators: [Matrix],
  known: Matrix,
  generator: Matrix,
  product: Matrix,
) {
  require generates(generators, known), generators.has(generator)
  require linear(product) == linear(known).after(linear(generator))
  claim generates(generators, product)

  prove every group: List<Matrix> {
    if is_closed(group) and group.has(known) and group.has(generator) { group.has(product) }
  } by {
    has_product(group, known, generator, product)
  }
}
