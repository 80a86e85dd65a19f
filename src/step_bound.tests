import ./examples { Drawn, Example, closure_of }
import ./group_type { GroupType }
import ./maximal { steps_from }

fn fewest_to(group: Closure, final_order: Int, final: Lattice) -> Int {
  fewest_steps(group, final_order, final, primes_between(group.lattice, final, Int.max_value()))
}

test "a maximal subgroup is one step away, in each of the 230 types" {
  set_time_limit(120s)
  group = closure_of(each(GroupType.all).generators)
  for step in steps_from(group, if group.order() > 2 { 27 } else { 9 }) {
    expect fewest_to(group, group.order() / step.point_ratio, step.subgroup.lattice) == 1
  }
}

type Route = List<u16> where it.size <= 6

test "no chain is shorter than the fewest steps" (drawn: Drawn, route: Route) {
  set_time_limit(120s)
  top = closure_of(drawn.text())
  var group = copy top
  for at, choice in route {
    steps = steps_from(group, if group.order() % 12 == 0 { 27 } else { 9 })
    group = Closure.of(steps[Int(choice) % steps.size].subgroup)
    expect fewest_to(top, group.order(), group.lattice) <= at + 1
  }
}

test "a cell takes more steps to grow where fewer of its edges grow together" {
  (example, steps) =
    each((Example.pm_3m, 3), (Example.p6_mmm, 5), (Example.p4, 5), (Example.pnma, 6))
  group = example.closure()
  expect fewest_to(group, group.order(), group.lattice.scaled(6)) == steps
}
