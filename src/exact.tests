const fourfold: Matrix = [[0, -1, 0], [1, 0, 0], [0, 0, 1]]
const mirror: Matrix = [[-1, 0, 0], [0, 1, 0], [0, 0, 1]]

expect apply(fourfold, [1, 2, 3]) == [-2, 1, 3]
expect product(fourfold, mirror) == [[0, -1, 0], [-1, 0, 0], [0, 0, 1]]
expect determinant([[2, 3, 5], [7, 11, 13], [17, 19, 23]]) == -78
expect trace_of(fourfold) == 1
expect multiply(1 << 32, 1 << 31) fails Overflow {}
expect multiply(-(1 << 32), 1 << 31) fails Overflow {}

test "a wide determinant is the plain one where that fits" (entries: [i16; 9]) {
  [a, b, c, d, e, f, g, h, i] = entries
  matrix: Matrix = [[a, b, c], [d, e, f], [g, h, i]]
  expect wide_determinant(matrix).to_int() == determinant(matrix)
}

expect "{wide_determinant([[0, 1 << 62, 0], [1 << 62, 0, 0], [0, 0, 1 << 62]])}"
  == "-98079714615416886934934209737619787751599303819750539264"
