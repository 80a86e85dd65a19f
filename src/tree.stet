// Draws a descent as lines of text.
import ./cache { Cache }
import ./centering
import ./chain { Chain, TypedChain }
import ./closure { Closure, Generators }
import ./descent { Descent, Node }
import ./group_type { GroupType }
import ./limits { Limits, max_small_index }
import ./notation { Input }
import ./point_group
import ./target { Request, Target }

// Passes each line to `print` as soon as it's known, and any warning to `warn` before them.
pub fn draw<E>(
  input: Input,
  limits: Limits,
  request: Request?,
  edit cache: Cache,
  warn: fn(Str),
  print: fn(Str) fails E,
) {
  top = Frozen.of(Closure.of(input.generators))
  start = Chain.starting_at(top)
  target = request.map(asked => asked.target(top, input.denominator))
  finds_repeats = request?.distinct else false
  descent = Descent.new(start, limits, target, finds_repeats)
  if not centering.is_standard(top.lattice, input.cell) { warn(warning(top, input.denominator)) }

  print(
    heading(limits)
      + if target is some(sought) { target_text(sought, input.denominator) } else { "" }
  )
  print(top_text(TypedChain.of(start), input.denominator))

  var margin = List<Text>(), matches = 0, repeats = 0
  descent.walk(edit cache, node => {
    margin.truncate(node.chain.depth() - 1)
    branch = if node.is_last_child { "└─ " } else { "├─ " }
    remark = if node.is_repeat {
      "  # match again"
    } else if node.is_match {
      "  # match"
    } else {
      ""
    }

    print("{margin.join("")}{branch}{node_text(node, input.denominator)}{remark}")
    if node.is_match { matches += 1 }
    if node.is_repeat { repeats += 1 }
    margin.push(if node.is_last_child { "   " } else { "│  " })
  })

  if target is not none { print("Chains found: {matches}") }
  if finds_repeats { print("Subgroups found: {matches - repeats}") }
}

fn warning(group: Closure, denominator: Int) -> Text {
  "the group's cell {notation.basis_text(group.lattice.basis, denominator)} is smaller than the "
    + "given one, and not by a standard centering; check the generators and the cell"
}

fn heading(limits: Limits) -> Text {
  "Maximal subgroups " + match limits {
    :small_steps(depth) => "to depth {depth}, by steps of index {max_small_index} or less"
    :any_steps(depth) => "to depth {depth}"
    :index(index) => "to total index {index}"
    :both(depth, index) => "to depth {depth} and total index {index}"
    :unlimited => "to any depth"
  }
}

fn target_text(target: Target, denominator: Int) -> Text {
  var parts = List<Text>()
  if target.group_type is some(wanted) { parts.push(type_text(wanted)) }
  if target.lattice is some(lattice) {
    parts.push("cell {notation.basis_text(lattice.basis, denominator)}")
  }

  ", on chains to {parts.join(" and ")}"
}

fn top_text(start: TypedChain, denominator: Int) -> Text {
  group = group_text(start.chain.last_key, denominator)
  "{class_text(start.chain.last)}  {type_text(start.group_type)}  {group}"
}

fn node_text(node: Node, denominator: Int) -> Text {
  columns: [Text; 6] = [
    "{node.step.kind.letter} index {node.step.index}",
    "total {node.chain.index}",
    class_text(node.chain.last),
    type_text(node.group_type),
    "basis {notation.basis_text(node.chain.last_basis)}",
    group_text(node.step.subgroup, denominator),
  ]

  columns.join("  ")
}

fn class_text(group: Closure) -> Text {
  "class {point_group.crystal_class(group.rotations()).pad_end("4/mmm".size)}"
}

fn type_text(group_type: GroupType) -> Text { "type {group_type.title()}" }

fn group_text(key: Generators, denominator: Int) -> Text {
  triplets = key.operations.map(operation => notation.operation_text(operation, denominator))
  generators = if triplets.is_empty() { "x,y,z" } else { triplets.join("; ") }
  "cell {notation.basis_text(key.lattice.basis, denominator)}  generators {generators}"
}
