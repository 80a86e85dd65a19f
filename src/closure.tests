import ./examples { Example, closure_of }
import ./notation

test "the examples have the orders that the International Tables give" {
  example = each(Example.all)
  expect example.closure().order() == example.order
}

test "a closure has its products" {
  group = each(Example.all).closure()
  expect group.operations.all(a => group.operations.all(b => group.has(a.after(b))))
}

test "centerings that the generators only imply are found" {
  face_centered = [[2, 0, 0], [1, 1, 0], [1, 0, 1]]
  expect Example.fm_3m.closure().lattice.basis == face_centered
  expect closure_of("-x,-y,-z; -x+1/2,-y+1/2,-z; -x,-y+1/2,-z+1/2").lattice.basis == face_centered
  expect closure_of("-x,-y,z+1/4").lattice.basis == [[4, 0, 0], [0, 4, 0], [0, 0, 2]]
}

test "a rotation that doesn't keep the given lattice adds to it" {
  generators = Generators {
    lattice: Lattice.multiples_of(2).including([1, 0, 0]),
    operations: notation.parse("-y,x,z").generators.operations,
  }

  expect Closure.of(generators).lattice.basis == [[1, 0, 0], [0, 1, 0], [0, 0, 2]]
}

test "a group doesn't have another's operations" {
  group = Example.p21_c.closure()
  expect group.has_all(notation.parse("x+3,-y+1/2,z-1/2").generators)
  expect not group.has_all(
    notation.parse(each("x,-y+1/2,z", "x+1/2,y,z", "-x,-y,z+1/2")).generators
  )
}

test "rotations that have no end of products are refused" {
  text = each("x+y,y,z", "2x+y,x+y,z", "-y,x,z; -y,x-y,z", "1000000x+999999y,x+y,z")
  expect closure_of(text) fails InfinitePointGroup {}
}
