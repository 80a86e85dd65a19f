import ./notation { basis_text, parse_centered_cell }

fn centered_lattice(text: Str, denominator: Int) -> Text? {
  basis_text((try parse_centered_cell(text).lattice_over(denominator)).basis, denominator)
}

test "a centering adds its fractions of the vectors as they're written" {
  expect centered_lattice(each("a,b,c", "P:b,a,c", " p : a, b, c"), 6) == "a,b,c"
  expect centered_lattice("A:a,b,c", 6) == "a,b,1/2b+1/2c"
  expect centered_lattice(each("B:a,b,c", "a:b,a,c"), 6) == "a,b,1/2a+1/2c"
  expect centered_lattice("C:a,b,c", 6) == "a,1/2a+1/2b,c"
  expect centered_lattice("i:a,b,c", 6) == "a,b,1/2a+1/2b+1/2c"
  expect centered_lattice("R:a,b,c", 6) == "a,b,2/3a+1/3b+1/3c"
  expect centered_lattice("R:-a,-b,c", 6) == "a,b,1/3a+2/3b+1/3c"
  expect centered_lattice(each("F:2a,2b,2c", "I:a-b,a+b,2c"), 1) == "2a,a+b,a+c"
  expect centered_lattice("R:a-b,b-c,a+b+c", 1) == "a,b,c"
}

expect centered_lattice(each("a,b,1/2c", "I:a,b,c", "C:2a,b,c"), 3) is none
