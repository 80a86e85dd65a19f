// Returns how many lines are drawn, or none if the input is refused.
fn line_count(text: Str) -> Int? {
  var cache = Cache.new(1 << 16), count = 0
  draw(notation.parse(text), :depth(1), edit cache, _ => count += 1) catch failure {
    if failure is chain.Rejection(rejection) { panic("a step was rejected: {rejection.message}") }
    return none
  }

  count
}

test "damaged input is refused or drawn, with no panic" (position: u16, new_byte: u8?) {
  var input = copy "-y,x-y,z+1/3 # screw\n-x+2y-2y,-y,z; x+1/2,y,z".bytes
  at = Int(position) % input.size
  if new_byte is some(byte) { input[at] = byte } else { input.truncate(at) }
  _ = line_count(input.utf8_lossy())
}

test "P2 has as many subgroups in any setting, unless the numbers overflow" (
  shear: u64,
  numerator: u64,
  denominator: u64,
) {
  if line_count("-x+{i128(shear) * 2}z+{numerator}/{i128(denominator) + 1},-y,z") is some(count) {
    expect count == line_count("-x,-y,z")
  }
}

expect line_count("-x+2000z+1/999983,-y,z") == line_count("-x,-y,z")
