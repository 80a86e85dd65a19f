import ./examples { Example }
import ./notation

fn bases(example: Example, index: Int) -> List<Text> {
  key = example.closure().key()
  var found = List<Text>()
  Action.of(key.lattice, key.operations.map(operation => operation.rotation))
    .each_maximal(index, sublattice => {
      found.push(
        notation.basis_text(
          sublattice.lattice.basis,
          notation.parse(example.generators).denominator,
        )
      )
    })

  found
}

test "with no rotations, each sublattice of prime index is maximal" {
  expect [2, 3, 4, 5, 6, 8].map(index => bases(:p1, index).size) == [7, 13, 0, 31, 0, 0]
}

test "a primitive cubic lattice becomes F, I or a larger P" {
  expect bases(:pm_3m, 2) == ["2a,a+b,a+c"]
  expect bases(:pm_3m, 4) == ["2a,2b,a+b+c"]
  expect bases(:pm_3m, 27) == ["3a,3b,3c"]
  expect bases(:pm_3m, each(3, 8, 9, 16, 81)) == []
}

test "a face-centered lattice loses its centering" {
  expect bases(:fm_3m, 4) == ["a,b,c"]
  expect bases(:fm_3m, each(2, 8)) == []
}

test "a square net splits at primes of the form 4n + 1, and not at the others" {
  expect bases(:p4, 5).sorted() == ["5a,2a+b,c", "5a,3a+b,c", "a,b,5c"]
  expect bases(:p4, 25) == []
  expect bases(:p4, 7) == ["a,b,7c"]
  expect bases(:p4, 49) == ["7a,7b,c"]
}

test "a hexagonal lattice has the H cell, two R cells and a tripled c" {
  expect bases(:p3, 3).sorted() == ["3a,2a+b,2a+c", "3a,2a+b,a+c", "3a,2a+b,c", "a,b,3c"]
}
