import ./examples { Drawn, closure_of }
import ./notation

fn operations_in(text: Str, cell: Str = "a,b,c") -> List<Operation> {
  group = Closure.of(notation.parse(text, notation.parse_cell(cell)).generators)
  operations_of(group, group.key())
}

const minus_one = modulus - 1

test "a twofold screw moves by one half, wherever it is and however long the cell" {
  screw = Operation {
    rotation: [[minus_one, 0, 0], [0, minus_one, 0], [0, 0, 1]],
    translation: [0, 0, 1],
  }

  expect operations_in(each("-x,-y,z+1/2", "-x+1/10007,-y+5/7,z+1/2"))[1..] == [screw]
  expect operations_in("-x+3,-y,z+2305843009213693951", "4611686018427387902c,5a,7b")[1..]
    == [screw]
}

test "a rotation is in the lattice's own basis" {
  // The basis is a, (a+b)/2 and c.
  expect operations_in("x,-y,z; x+1/2,y+1/2,z")[1].rotation
    == [[1, 1, 0], [0, minus_one, 0], [0, 0, 1]]
}

test "the numbers on the way may outgrow 64 bits" {
  // Four of this Pmmm's translations are nearly 2^61, and they're counted in eighths.
  edge = 1 << 61
  expect operations_in("-x+{edge - 1},-y,z; -x+{edge - 1},y,-z; -x+{edge - 1},-y,-z", "{edge}a,b,c")
    .all(operation => reduced(operation.translation, 4) == exact.zero)
}

test "the operations make a group, up to whole cells" (drawn: Drawn) {
  operations = operations_in(drawn.text())
  order = closure_of(drawn.text()).order()
  expect Set.of(operations.map(operation => operation.rotation)).size == order
  for first in operations {
    for second in operations {
      both = Operation {
        rotation: product(second.rotation, first.rotation),
        translation: reduced(moved(second, first.translation), order),
      }

      expect operations.any(
        listed => both == Operation { ..listed, translation: reduced(listed.translation, order) }
      )
    }
  }
}
