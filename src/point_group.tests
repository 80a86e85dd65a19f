import ./examples { closure_of }

table Class | symbol: Str | generators: Str {
  c1        | "1"         | "x,y,z"
  ci        | "-1"        | "-x,-y,-z"
  c2        | "2"         | "-x,y,-z"
  cs        | "m"         | "x,-y,z"
  c2h       | "2/m"       | "-x,y,-z; x,-y,z"
  d2        | "222"       | "-x,y,-z; -x,-y,z"
  c2v       | "mm2"       | "-x,y,z; x,-y,z"
  d2h       | "mmm"       | "-x,y,z; x,-y,z; x,y,-z"
  c4        | "4"         | "-y,x,z"
  s4        | "-4"        | "y,-x,-z"
  c4h       | "4/m"       | "-y,x,z; x,y,-z"
  d4        | "422"       | "-y,x,z; -x,y,-z"
  c4v       | "4mm"       | "-y,x,z; -x,y,z"
  d2d       | "-42m"      | "y,-x,-z; -x,y,-z"
  d4h       | "4/mmm"     | "-y,x,z; -x,y,z; x,y,-z"
  c3        | "3"         | "-y,x-y,z"
  c3i       | "-3"        | "y,-x+y,-z"
  d3        | "32"        | "-y,x-y,z; y,x,-z"
  c3v       | "3m"        | "-y,x-y,z; y,x,z"
  d3d       | "-3m"       | "y,-x+y,-z; y,x,z"
  c6        | "6"         | "x-y,x,z"
  c3h       | "-6"        | "-y,x-y,-z"
  c6h       | "6/m"       | "x-y,x,z; x,y,-z"
  d6        | "622"       | "x-y,x,z; y,x,-z"
  c6v       | "6mm"       | "x-y,x,z; y,x,z"
  d3h       | "-6m2"      | "-y,x-y,-z; y,x,z"
  d6h       | "6/mmm"     | "x-y,x,z; y,x,z; x,y,-z"
  t         | "23"        | "-x,-y,z; z,x,y"
  th        | "m-3"       | "x,y,-z; z,x,y"
  o         | "432"       | "-y,x,z; z,x,y"
  td        | "-43m"      | "y,-x,-z; z,x,y"
  oh        | "m-3m"      | "-y,x,z; z,x,y; x,y,-z"
}

test "each of the 32 crystal classes has its symbol" {
  class = each(Class.all)
  expect crystal_class(closure_of(class.generators).rotations()) == class.symbol
}

test "the canonical generators generate the group, whatever order it's listed in" {
  rotations = closure_of(each(Class.all).generators).rotations()
  generators = canonical_generators(rotations)
  expect generated_by(generators) == Set.of(rotations)
  expect canonical_generators(rotations.reversed()) == generators
}

test "the two largest point groups have the known numbers of subgroups" {
  expect all_subgroups(closure_of(Class.oh.generators).rotations()).size == 98
  expect all_subgroups(closure_of(Class.d6h.generators).rotations()).size == 54
}
