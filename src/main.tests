// These tests run the real main on a simulated machine.
import server/scenarios { CommandResult, run_command }

fn with_tool(scene: fn()) {
  scenarios.run(main, autostart: false, files: [("p21.txt", "-x, y+1/2, -z\n")], scene)
}

fn refusal(exit_code: u8, message: Str) -> CommandResult {
  CommandResult { exit_code, stderr: "subgroups: {message}\n" }
}

test "generators come from a file or from standard input" with scenarios {
  with_tool(() => {
    tree = """
      Maximal subgroups to depth 1, by steps of index 4 or less
      class 2      cell a,b,c  generators -x,y+1/2,-z
      └─ t index 2  total 2  class 1      basis a,b,c  cell a,b,c  generators x,y,z

      """
    expect run_command("p21.txt") == CommandResult { stdout: tree }
    expect run_command("", input: "-x,1/2+y,-z") == run_command("p21.txt")
  })
}

test "bad input is refused" with scenarios {
  with_tool(() => {
    expect run_command("", input: "x,y,z\nx,y")
      == refusal(1, "line 2: x,y: expected three coordinates, as in -y,x,z+1/2")
    expect run_command("", input: "") == refusal(1, "there are no generators; for P1, write x,y,z")
    expect run_command("", input: "x,y,z+99999999999999999999")
      == refusal(1, "the numbers are too large for exact 64-bit arithmetic")
    expect run_command("", input: "x+y,y,z")
      == refusal(1, "not a space group, since the rotations generate an infinite point group")
    expect run_command("p21.txt --depth 0") == refusal(2, "--depth must be at least 1 (see --help)")
    expect run_command("missing") == refusal(2, "\"missing\": no such file or folder")
  })
}
