import random
import ./examples { Drawn, Example, closure_of }
import ./lattice { multiples_of }
import ./notation

test "the examples have the orders that the International Tables give" {
  example = each(Example.all)
  expect example.closure().order() == example.order
}

test "a closure has its products" {
  group = each(Example.all).closure()
  expect group.operations.all(a => group.operations.all(b => group.has(a.after(b))))
}

test "centerings that the generators only imply are found" {
  face_centered = [[2, 0, 0], [1, 1, 0], [1, 0, 1]]
  expect Example.fm_3m.closure().lattice.basis == face_centered
  expect closure_of("-x,-y,-z; -x+1/2,-y+1/2,-z; -x,-y+1/2,-z+1/2").lattice.basis == face_centered
  expect closure_of("-x,-y,z+1/4").lattice.basis == [[4, 0, 0], [0, 4, 0], [0, 0, 2]]
}

test "a rotation that doesn't keep the given lattice adds to it" {
  generators = Generators {
    lattice: multiples_of(2).including([1, 0, 0]),
    operations: notation.parse("-y,x,z").generators.operations,
  }

  expect Closure.of(generators).lattice.basis == [[1, 0, 0], [0, 1, 0], [0, 0, 2]]
}

test "a group doesn't have another's operations" {
  group = Example.p21_c.closure()
  expect group.has_all(notation.parse("x+3,-y+1/2,z-1/2").generators)
  expect not group.has_all(
    notation.parse(each("x,-y+1/2,z", "x+1/2,y,z", "-x,-y,z+1/2")).generators
  )
}

test "rotations that have no end of products are refused" {
  text = each("x+y,y,z", "2x+y,x+y,z", "-y,x,z; -y,x-y,z", "1000000x+999999y,x+y,z")
  expect closure_of(text) fails InfinitePointGroup {}
}

// The denominator is the key's unit of length.
fn key_of(text: Str) -> (Generators, Int) {
  (closure_of(text).key(), notation.parse(text).denominator)
}

test "different generators of one group have one key" {
  expect key_of("-x,y+1/2,-z+1/2; -x,-y,-z") == key_of("x+1,-y-1/2,z+1/2; x,y,z; -x,y+2/4,-z+1/2")
  expect key_of("-y,x,z+1/4") == key_of("y,-x,z+3/4")
  expect key_of("-y,x,z+1/4") != key_of("-y,x,z+3/4")
}

test "the key doesn't depend on the generators' order or on repeats" (drawn: Drawn, seed: u8) {
  var triplets = drawn.triplets() + drawn.triplets(), rng = random.new(seed)
  rng.shuffle(edit triplets)
  expect key_of(triplets.join("\n")) == key_of(drawn.text())
}

test "the key is the same when all of a group's operations are listed" (drawn: Drawn) {
  input = notation.parse(drawn.text())
  group = Closure.of(input.generators)
  centerings =
    group.lattice.basis.map(translation => Operation { rotation: exact.identity, translation })
  listed = group.operations.map(
    operation => notation.operation_text(
      operation.shifted(group.lattice.vector_at([3, -1, 2])),
      input.denominator,
    )
  )
  translations = centerings.map(operation => notation.operation_text(operation, input.denominator))
  expect key_of((listed + translations).join("\n")) == key_of(drawn.text())
}

test "a key gives its own group back, so no other group has it" (drawn: Drawn) {
  group = closure_of(drawn.text())
  expect Closure.of(group.key()) == group
}
