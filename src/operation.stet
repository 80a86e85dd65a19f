import ./exact { Matrix, Vector }
import ./proofs/geometry { Motion, linear, point }

// The symmetry operation that takes a point x to rotation * x + translation. As usual in
// crystallography, a "rotation" may also be a mirror or a rotoinversion.
//
// Both parts are in the input's axes. Translations are counted in fractions of the input's cell
// edges, with one denominator for the whole run, so that they're integers.
pub data Operation { rotation: Matrix, translation: Vector }

pub spec fn Operation.motion(self) -> Motion {
  Motion { map: linear(@rotation), shift: point(@translation) }
}

// Returns the operation that applies `first`, and then this one.
pub fn Operation.after(self, first: Operation) -> Operation {
  claim if succeeds { result.motion() == @motion().after(first.motion()) }

  Operation {
    rotation: exact.product(@rotation, first.rotation),
    translation: exact.add(exact.apply(@rotation, first.translation), @translation),
  }
}

// Returns this operation followed by a translation.
pub fn Operation.shifted(self, shift: Vector) -> Operation {
  Operation { ..self, translation: exact.add(@translation, shift) }
}

test "a fourfold screw applied twice is a twofold screw" {
  screw = Operation { rotation: [[0, -1, 0], [1, 0, 0], [0, 0, 1]], translation: [2, 0, 1] }
  expect screw.after(screw)
    == Operation { rotation: [[-1, 0, 0], [0, -1, 0], [0, 0, 1]], translation: [2, 2, 2] }
}
