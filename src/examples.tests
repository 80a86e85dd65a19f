// Space groups for the other modules' tests, in the settings of the International Tables.
import ./closure { Closure }
import ./exact
import ./group_type { GroupType }
import ./notation
import ./operation { Operation }

pub table Example | order: Int | generators: Str {
  p1              | 1          | "x,y,z"
  p_1             | 2          | "-x,-y,-z"
  p21_c           | 4          | "-x,y+1/2,-z+1/2; -x,-y,-z"
  c2              | 2          | "-x,y,-z; x+1/2,y+1/2,z"
  p212121         | 4          | "-x+1/2,-y,z+1/2; -x,y+1/2,-z+1/2"
  pnma            | 8          | "-x+1/2,-y,z+1/2; -x,y+1/2,-z; -x,-y,-z"
  fdd2            | 4          | "-x,-y,z; x+1/4,-y+1/4,z+1/4; x,y+1/2,z+1/2"
  p4              | 4          | "-y,x,z"
  p41             | 4          | "-y,x,z+1/4"
  p3              | 3          | "-y,x-y,z"
  p31             | 3          | "-y,x-y,z+1/3"
  r3              | 3          | "-y,x-y,z; x+2/3,y+1/3,z+1/3"
  r_3c            | 12         | "-y,x-y,z; y,x,-z+1/2; -x,-y,-z; x+2/3,y+1/3,z+1/3"
  p6122           | 12         | "x-y,x,z+1/6; y,x,-z+1/3"
  p6222           | 12         | "x-y,x,z+1/3; y,x,-z+2/3"
  p6_mmm          | 24         | "x-y,x,z; y,x,-z; -x,-y,-z"
  p63_mmc         | 24         | "x-y,x,z+1/2; y,x,-z; -x,-y,-z"
  p23             | 12         | "-x,-y,z; z,x,y"
  pm_3m           | 48         | "-y,x,z; z,x,y; -x,-y,-z"
  im_3m           | 48         | "-y,x,z; z,x,y; -x,-y,-z; x+1/2,y+1/2,z+1/2"
  fm_3m           | 48         | "-y,x,z; z,x,y; -x,-y,-z; x,y+1/2,z+1/2"
  fd_3m           | 48         | "-x+3/4,-y+1/4,z+1/2; z,x,y; y+3/4,x+1/4,-z+1/2; -x,-y,-z; x,y+1/2,z+1/2"
  ia_3d           | 48         | "-x+1/2,-y,z+1/2; z,x,y; y+3/4,x+1/4,-z+1/4; -x,-y,-z; x+1/2,y+1/2,z+1/2"
}

pub fn closure_of(text: Str) -> Closure { Closure.of(notation.parse(text).generators) }

pub fn Example.closure(self) -> Closure { closure_of(@generators) }

// The groups that generators are drawn from. The last five bring d glides, screws by quarters,
// thirds and sixths, and centerings.
pub table Source | example: Example {
  cubic          | :pm_3m
  hexagonal      | :p6_mmm
  diamond        | :fd_3m
  garnet         | :ia_3d
  corundum       | :r_3c
  sixth_screw    | :p6122
  third_screw    | :p6222
}

// Picks one of the source's operations, and shifts it by halves of the cell's edges.
pub data Pick { operation: u8, halves: [Bool; 3] }

// Generators for some space group, which may be centered, and needn't be in a standard setting.
pub data Drawn { source: Source, keeps_centering: Bool, first: Pick, second: Pick?, third: Pick? }

pub fn Drawn.triplets(self) -> List<Text> {
  source = @source.example.closure()
  edge = notation.parse(@source.example.generators).denominator
  var triplets = [some(@first), @second, @third].filter_map(pick => pick).map(pick => {
    picked = source.operations[Int(pick.operation) % source.order()]
    shift = pick.halves.map(is_shifted => if is_shifted { edge } else { 0 })
    operation = Operation {
      ..picked,
      translation: exact.add_multiple([shift[0], shift[1], shift[2]], 2, picked.translation),
    }

    notation.operation_text(operation, 2 * edge)
  })

  if @keeps_centering {
    centering = Operation { rotation: exact.identity, translation: source.lattice.basis[2] }
    triplets.push(notation.operation_text(centering, edge))
  }

  triplets
}

pub fn Drawn.text(self) -> Text { @triplets().join("; ") }

// Returns every drawing from the source that has one pick, with no shift, and the centering.
fn plain_drawings(source: Source) -> List<Text> {
  List.filled_by(source.example.order, at => {
    first = Pick { operation: u8(at), halves: [false; 3] }
    Drawn { source, keeps_centering: true, first, second: none, third: none }.text()
  })
}

test "the drawn groups have threefold and sixfold screws, d glides and rhombohedral centerings" {
  expect plain_drawings(:sixth_screw).has("x-y,x,z+1/6; x,y,z+1")
  expect plain_drawings(:sixth_screw).has("-y,x-y,z+1/3; x,y,z+1")
  expect plain_drawings(:third_screw).has("x-y,x,z+1/3; x,y,z+1")
  expect plain_drawings(:diamond).has("x+1/4,y+1/4,-z; x+1/2,y,z+1/2")
  expect plain_drawings(:corundum).has("-y,x-y,z; x+2/3,y+1/3,z+1/3")
}

// The mirror images that are of another type, by the list in the International Tables. It's kept
// apart from the program's list, so that one slip can't change both.
const enantiomorphs: List<(Int, Int)> = [
  (76, 78),
  (91, 95),
  (92, 96),
  (144, 145),
  (151, 153),
  (152, 154),
  (169, 170),
  (171, 172),
  (178, 179),
  (180, 181),
  (212, 213),
]

pub fn mirrored(group_type: GroupType) -> GroupType {
  for (left, right) in enantiomorphs {
    if group_type.number == left { return GroupType.all[right - 1] }
    if group_type.number == right { return GroupType.all[left - 1] }
  }

  group_type
}
