// Finite groups of integer matrices.
part proofs/point_group

import ./exact { Matrix }
import ./proofs/geometry { linear }

// A subgroup of a point group, with its canonical generators.
pub data Subgroup { generators: List<Matrix>, rotations: Set<Matrix> }

// The maximal subgroups of one point group and of each of its subgroups, by canonical generators.
// There are at most 98 of those, and a descent meets no other point groups.
pub type Catalog { maximal: Map<List<Matrix>, List<Subgroup>> }

pub fn Catalog.of(rotations: [Matrix]) -> Catalog {
  subgroups =
    all_subgroups(rotations).sorted_by(group => (-group.rotations.size, group.generators[..]))
  Catalog { maximal: Map.of(subgroups, group => (group.generators, maximal_in(group, subgroups))) }
}

// Returns the maximal subgroups of the group that has these canonical generators, largest first.
pub fn Catalog.maximal_subgroups(self, generators: [Matrix]) -> [Subgroup] {
  @maximal.get(generators) else panic("the catalog has every subgroup of the first point group")
}

// Every subgroup but the trivial one is a smaller subgroup with one more generator.
fn all_subgroups(rotations: [Matrix]) -> List<Subgroup> {
  var found: List<Subgroup> = [Subgroup { generators: [], rotations: generated_by([]) }], done = 0
  while done < found.size {
    smaller = found[done]
    for rotation in rotations {
      larger = generated_by(copy smaller.generators + [rotation])
      if found.any(known => known.rotations == larger) { continue }
      found.push(Subgroup { generators: canonical_generators(larger.keys()), rotations: larger })
    }

    done += 1
  }

  found
}

fn maximal_in(group: Subgroup, subgroups: [Subgroup]) -> List<Subgroup> {
  below = subgroups.filter(subgroup => subgroup.is_below(group))
  below.filter(subgroup => not below.any(other => subgroup.is_below(other)))
}

fn Subgroup.is_below(self, other: Subgroup) -> Bool {
  @rotations.size < other.rotations.size and other.rotations.has_all(@rotations)
}

// Whether the list has the identity, and the product of any two of its matrices.
pub spec fn is_closed(group: [Matrix]) -> Bool {
  opaque

  group.has(exact.identity) and every left in group {
    every right in group {
      any product in group { linear(product) == linear(left).after(linear(right)) }
    }
  }
}

// Whether every group that has the generators has the rotation too.
pub spec fn generates(generators: [Matrix], rotation: Matrix) -> Bool {
  opaque

  every group: List<Matrix> {
    if is_closed(group) and every generator in generators { group.has(generator) } {
      group.has(rotation)
    }
  }
}

// Returns generators that depend only on which rotations the group has. It goes through them in a
// fixed order, and keeps each one that the earlier ones don't generate.
pub fn canonical_generators(rotations: [Matrix]) -> List<Matrix> {
  claim if succeeds {
    every rotation in rotations { generates(result, rotation) }
  }

  ranked = rotations.map(rotation => (rank(rotation), rotation)).sorted()

  var generators = List<Matrix>(), reached = generated_by([])
  for at, (_, rotation) in ranked {
    invariant every known in reached { generates(generators, known) }
    invariant every done in ranked[..at] { generates(generators, done.1) }

    if reached.has(rotation) { continue }
    generators.push(rotation)
    reached = generated_by(generators)
  }

  generators
}

// Any fixed order would do. This one gives familiar generators: the main axis first, then the other
// proper rotations, then the inversion, and then mirrors and rotoinversions.
fn rank(rotation: Matrix) -> Int {
  if is_proper(rotation) { -fold(rotation) } else { fold(rotation) }
}

fn generated_by(generators: [Matrix]) -> Set<Matrix> {
  claim if succeeds {
    every rotation in result { generates(generators, rotation) }
  }

  var found = Set.of([exact.identity]), pending: List<Matrix> = [exact.identity]
  while pending.pop() is some(known) {
    invariant every rotation in pending { generates(generators, rotation) }

    for generator in generators {
      invariant every rotation in found { generates(generators, rotation) }
      invariant every rotation in pending { generates(generators, rotation) }

      product = exact.product(known, generator)
      proof generates_product(generators, known, generator, product)
      if found.has(product) { continue }
      found.add(product)
      pending.push(product)
    }
  }

  found
}

fn is_proper(rotation: Matrix) -> Bool { exact.determinant(rotation) == 1 }

// Returns n for an n-fold rotation or rotoinversion. A mirror is a twofold rotoinversion.
fn fold(rotation: Matrix) -> Int {
  match exact.trace_of(rotation) * exact.determinant(rotation) {
    3 => 1
    -1 => 2
    0 => 3
    1 => 4
    2 => 6
    else => panic("a matrix of a finite group has one of five traces")
  }
}

// The crystal families, with the three that have no axis above twofold as one.
pub type Family = cubic | hexagonal | tetragonal | lower

pub fn family(rotations: [Matrix]) -> Family {
  folds = rotations.map(fold)

  // One threefold axis has two rotations, and at most two rotoinversions.
  if folds.count(each => each == 3) > 4 { return :cubic }
  if folds.has(3) { :hexagonal } else if folds.has(4) { :tetragonal } else { :lower }
}

// Returns the Hermann-Mauguin symbol of the group's crystal class.
pub fn crystal_class(rotations: [Matrix]) -> Str {
  highest_fold = rotations.map(fold).max() else panic("a group has the identity")
  mirrors = rotations.count(rotation => not is_proper(rotation) and fold(rotation) == 2)
  class_with(highest_fold, rotations.size, rotations.count(is_proper), mirrors)
    else panic("a finite group of integer matrices is in one of the 32 classes")
}

table class_with(highest_fold: Int, order: Int, proper_rotations: Int, mirrors: Int) -> Str? {
  1 | 1  | 1  | 0 => "1"
  1 | 2  | 1  | 0 => "-1"
  2 | 2  | 2  | 0 => "2"
  2 | 2  | 1  | 1 => "m"
  2 | 4  | 2  | 1 => "2/m"
  2 | 4  | 4  | 0 => "222"
  2 | 4  | 2  | 2 => "mm2"
  2 | 8  | 4  | 3 => "mmm"
  4 | 4  | 4  | 0 => "4"
  4 | 4  | 2  | 0 => "-4"
  4 | 8  | 4  | 1 => "4/m"
  4 | 8  | 8  | 0 => "422"
  4 | 8  | 4  | 4 => "4mm"
  4 | 8  | 4  | 2 => "-42m"
  4 | 16 | 8  | 5 => "4/mmm"
  3 | 3  | 3  | 0 => "3"
  3 | 6  | 3  | 0 => "-3"
  3 | 6  | 6  | 0 => "32"
  3 | 6  | 3  | 3 => "3m"
  3 | 12 | 6  | 3 => "-3m"
  6 | 6  | 6  | 0 => "6"
  6 | 6  | 3  | 1 => "-6"
  6 | 12 | 6  | 1 => "6/m"
  6 | 12 | 12 | 0 => "622"
  6 | 12 | 6  | 6 => "6mm"
  6 | 12 | 6  | 4 => "-6m2"
  6 | 24 | 12 | 7 => "6/mmm"
  3 | 12 | 12 | 0 => "23"
  3 | 24 | 12 | 3 => "m-3"
  4 | 24 | 24 | 0 => "432"
  4 | 24 | 12 | 6 => "-43m"
  4 | 48 | 24 | 9 => "m-3m"
  _ | _  | _  | _ => none
}
