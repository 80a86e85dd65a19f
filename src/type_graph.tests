import ./closure { Closure }
import ./examples { closure_of }
import ./fingerprint
import ./maximal { steps_from }

// Returns the types of the maximal subgroups whose indexes are in a range.
fn types_by_steps(row: GroupType, least: Int, most: Int) -> Set<GroupType> {
  steps = steps_from(closure_of(row.generators), most).filter(step => step.index >= least)
  Set.of(steps.map(step => fingerprint.type_of(Closure.of(step.subgroup), step.subgroup)))
}

// A cubic group's first step to its own type or its mirror image's may have index 27.
fn wide_index(row: GroupType) -> Int {
  if row.number >= 195 { 27 } else { 7 }
}

test "each type's row has the other types that its steps lead to" {
  set_time_limit(120s)
  row = each(GroupType.all)
  expect Set.of(types_below(row))
    == types_by_steps(row, 2, wide_index(row)).difference(Set.of([row]))
}

test "the steps of index 5 or more lead to just the same type and its mirror image's" {
  set_time_limit(120s)
  row = each(GroupType.all)
  expect types_by_steps(row, 5, if row.number >= 195 { 125 } else { 13 })
    == Set.of([row, row.mirror_image()])
}

expect TypeDistances.to(:pnma).from(:pm_3m) == 4
expect TypeDistances.to(:p65).from(:p6122) == 2
expect TypeDistances.to(:pmm2).from(:pnma) is none
expect TypeDistances.to(:p1).steps.size == 230
