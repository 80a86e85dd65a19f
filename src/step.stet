import ./closure { Generators }

pub table Kind         | letter: Str {
  translationengleiche | "t"
  klassengleiche       | "k"
}

// A step from a group down to the subgroup that has these canonical generators.
pub type Step {
  pub readonly kind: Kind,
  pub readonly point_ratio: Int,
  pub readonly enlargement: Int,
  pub readonly index: Int,
  pub readonly subgroup: Generators,
}
  claim @index == @point_ratio * @enlargement
  claim if @kind is :translationengleiche { @enlargement == 1 }
  claim if @kind is :klassengleiche { @point_ratio == 1 }
  // Every step loses some symmetry.
  claim @index >= 2

pub fn Step.keeping_lattice(take subgroup: Generators, point_ratio: Int) -> Step {
  require point_ratio >= 2

  Step { kind: :translationengleiche, point_ratio, enlargement: 1, index: point_ratio, subgroup }
}

pub fn Step.keeping_point_group(take subgroup: Generators, enlargement: Int) -> Step {
  require enlargement >= 2

  Step { kind: :klassengleiche, point_ratio: 1, enlargement, index: enlargement, subgroup }
}
