// Space groups for the other modules' tests, in the settings of the International Tables.
import ./closure { Closure }
import ./notation
import ./operation { Operation }

pub table Example | order: Int | generators: Str {
  p1              | 1          | "x,y,z"
  p_1             | 2          | "-x,-y,-z"
  p21_c           | 4          | "-x,y+1/2,-z+1/2; -x,-y,-z"
  c2              | 2          | "-x,y,-z; x+1/2,y+1/2,z"
  p212121         | 4          | "-x+1/2,-y,z+1/2; -x,y+1/2,-z+1/2"
  pnma            | 8          | "-x+1/2,-y,z+1/2; -x,y+1/2,-z; -x,-y,-z"
  p4              | 4          | "-y,x,z"
  p41             | 4          | "-y,x,z+1/4"
  p3              | 3          | "-y,x-y,z"
  r_3c            | 12         | "-y,x-y,z; y,x,-z+1/2; -x,-y,-z; x+2/3,y+1/3,z+1/3"
  p6_mmm          | 24         | "x-y,x,z; y,x,-z; -x,-y,-z"
  p63_mmc         | 24         | "x-y,x,z+1/2; y,x,-z; -x,-y,-z"
  p23             | 12         | "-x,-y,z; z,x,y"
  pm_3m           | 48         | "-y,x,z; z,x,y; -x,-y,-z"
  fm_3m           | 48         | "-y,x,z; z,x,y; -x,-y,-z; x,y+1/2,z+1/2"
  fd_3m           | 48         | "-x+3/4,-y+1/4,z+1/2; z,x,y; y+3/4,x+1/4,-z+1/2; -x,-y,-z; x,y+1/2,z+1/2"
  ia_3d           | 48         | "-x+1/2,-y,z+1/2; z,x,y; y+3/4,x+1/4,-z+1/4; -x,-y,-z; x+1/2,y+1/2,z+1/2"
}

pub fn closure_of(text: Str) -> Closure { Closure.of(notation.parse(text).generators) }

pub fn Example.closure(self) -> Closure { closure_of(@generators) }

// Picks one of a holohedry's rotations, and a translation in halves of the cell's edges.
pub data Pick { rotation: u8, halves: [Bool; 3] }

// Generators for some space group, which may be centered, and needn't be in a standard setting.
pub data Drawn { is_hexagonal: Bool, first: Pick, second: Pick?, third: Pick? }

pub fn Drawn.triplets(self) -> List<Text> {
  rotations = (if @is_hexagonal { Example.p6_mmm } else { Example.pm_3m }).closure().rotations()
  [some(@first), @second, @third].filter_map(pick => pick).map(pick => {
    shift = pick.halves.map(is_shifted => if is_shifted { 1 } else { 0 })
    operation = Operation {
      rotation: rotations[Int(pick.rotation) % rotations.size],
      translation: [shift[0], shift[1], shift[2]],
    }

    notation.operation_text(operation, 2)
  })
}

pub fn Drawn.text(self) -> Text { @triplets().join("; ") }
