import ./examples { Drawn, Example, closure_of }
import ./step { Kind }

fn steps_from(group: Closure, max_index: Int) -> List<Step> {
  var steps = List<Step>()
  each_step(group, group.key(), Catalog.of(group.rotations()), max_index, step => steps.push(step))
  steps
}

// Counts the steps of one kind by their index, as in "3 of 2, 1 of 3".
fn census(example: Example, kind: Kind, max_index: Int) -> Text {
  var counts = Map<Int, Int>()
  for step in steps_from(example.closure(), max_index) {
    if step.kind == kind { counts.increment(step.index) }
  }

  counts.map((index, count) => "{count} of {index}").join(", ")
}

test "the numbers of translationengleiche subgroups are the known ones" {
  expect census(:p1, :translationengleiche, 4) == ""
  expect census(:p21_c, :translationengleiche, 4) == "3 of 2"
  expect census(:pnma, :translationengleiche, 4) == "7 of 2"
  expect census(:p41, :translationengleiche, 4) == "1 of 2"
  expect census(:r_3c, :translationengleiche, 4) == "3 of 2, 3 of 3"
  expect census(:p63_mmc, :translationengleiche, 4) == "7 of 2, 3 of 3"
  expect census(:p23, :translationengleiche, 4) == "1 of 3, 4 of 4"
  expect census(:fd_3m, :translationengleiche, 4) == "3 of 2, 3 of 3, 4 of 4"
  expect census(:fd_3m, :translationengleiche, 3) == "3 of 2, 3 of 3"
}

test "the numbers of klassengleiche subgroups are the known ones" {
  expect census(:p1, :klassengleiche, 8) == "7 of 2, 13 of 3, 31 of 5, 57 of 7"
  expect census(:p_1, :klassengleiche, 4) == "14 of 2, 39 of 3"
  expect census(:p21_c, :klassengleiche, 2) == "4 of 2"
  expect census(:p212121, :klassengleiche, 5) == "9 of 3, 15 of 5"
  expect census(:pnma, :klassengleiche, 4) == "9 of 3"
  expect census(:p41, :klassengleiche, 9) == "2 of 2, 1 of 3, 11 of 5, 1 of 7, 9 of 9"
  expect census(:p63_mmc, :klassengleiche, 4) == "6 of 3, 4 of 4"
  expect census(:pm_3m, :klassengleiche, 125) == "4 of 2, 8 of 4, 27 of 27, 125 of 125"
  expect census(:fm_3m, :klassengleiche, 27) == "8 of 4, 27 of 27"
  expect census(each(Example.fd_3m, Example.ia_3d), :klassengleiche, 27) == "27 of 27"
}

test "each step has its subgroup's canonical generators" (drawn: Drawn) {
  for step in steps_from(closure_of(drawn.text()), 9) {
    expect Closure.of(step.subgroup).key() == step.subgroup
  }
}
