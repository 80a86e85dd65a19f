// These tests run the real main on a simulated machine. This file has the helpers, and tests how
// main reads generators and reports a bug. The rest are in end_to_end/, by subject.
import server/scenarios { CommandResult, run_command }

// Runs a scene on a machine that has the program, and the generator of P4_1 in p41.txt.
pub fn with_tool(scene: fn()) {
  scenarios.run(main, autostart: false, files: [("p41.txt", "-y, x, z+1/4\n")], scene)
}

pub fn refusal(exit_code: u8, message: Str) -> CommandResult {
  CommandResult { exit_code, stderr: "subgroups: {message}\n" }
}

pub fn warning_of(cell: Str) -> Text {
  "subgroups: warning: the group's cell {cell} is smaller than the given one, and not by a standard "
    + "centering; check the generators and the cell\n"
}

test "generators come from a file or from standard input" with scenarios {
  with_tool(() => {
    tree = """
      Maximal subgroups to depth 1, by steps of index 4 or less
      class 4      type P4_1 (76)  cell a,b,c  generators -y,x,z+1/4
      ├─ t index 2  total 2  class 2      type P2_1 (4)  basis a,b,c  cell a,b,c  generators -x,-y,z+1/2
      ├─ k index 2  total 2  class 4      type P4_1 (76)  basis 2a,a+b,c  cell 2a,a+b,c  generators -y,x,z+1/4
      ├─ k index 2  total 2  class 4      type P4_1 (76)  basis 2a,a+b,c  cell 2a,a+b,c  generators -y+1,x,z+1/4
      └─ k index 3  total 3  class 4      type P4_3 (78)  basis a,b,3c  cell a,b,3c  generators -y,x,z+9/4

      """
    expect run_command("p41.txt") == CommandResult { stdout: tree }
    expect run_command("", input: "y,-x,3/4+z; -x,-y,z+1/2") == run_command("p41.txt")
  })
}

test "a comment in a file whose lines end in CR hides no generator" with scenarios {
  with_tool(() => {
    expect run_command("", input: "-y,x,z # fourfold\r-x,-y,-z # center\r")
      == run_command("", input: "-y,x,z; -x,-y,-z")
  })
}

test "generators may have capitals, comments and mixed line breaks" with scenarios {
  with_tool(() => {
    tree = """
      Maximal subgroups to total index 6
      class 3      type R3 (146)  cell a,b,1/3a+2/3b+1/3c  generators -x+y,-x,z
      ├─ t index 3  total 3  class 1      type P1 (1)  basis a,b,c  cell a,b,1/3a+2/3b+1/3c  generators x,y,z
      │  ├─ k index 2  total 6  class 1      type P1 (1)  basis 2a,b,c  cell 2a,b,1/3a+2/3b+1/3c  generators x,y,z
      │  ├─ k index 2  total 6  class 1      type P1 (1)  basis 2a,b,a+c  cell 2a,b,4/3a+2/3b+1/3c  generators x,y,z
      │  ├─ k index 2  total 6  class 1      type P1 (1)  basis 2a,a+b,c  cell 2a,a+b,1/3a+2/3b+1/3c  generators x,y,z
      │  ├─ k index 2  total 6  class 1      type P1 (1)  basis 2a,a+b,a+c  cell 2a,a+b,4/3a+2/3b+1/3c  generators x,y,z
      │  ├─ k index 2  total 6  class 1      type P1 (1)  basis a,2b,c  cell a,2b,1/3a+2/3b+1/3c  generators x,y,z
      │  ├─ k index 2  total 6  class 1      type P1 (1)  basis a,2b,b+c  cell a,2b,1/3a+5/3b+1/3c  generators x,y,z
      │  └─ k index 2  total 6  class 1      type P1 (1)  basis a,b,-b+2c  cell a,b,2/3a+1/3b+2/3c  generators x,y,z
      ├─ k index 2  total 2  class 3      type R3 (146)  basis a,b,-b+2c  cell a,b,2/3a+1/3b+2/3c  generators -x+y,-x,z
      │  ├─ t index 3  total 6  class 1      type P1 (1)  basis a,b,c  cell a,b,2/3a+1/3b+2/3c  generators x,y,z
      │  ├─ k index 2  total 4  class 3      type R3 (146)  basis a,b,-a+2c  cell a,b,1/3a+2/3b+4/3c  generators -x+y,-x,z
      │  ├─ k index 3  total 6  class 3      type P3 (143)  basis a,b,-2a-b+3c  cell a,b,2c  generators -x+y,-x,z
      │  ├─ k index 3  total 6  class 3      type P3_2 (145)  basis a,b,-2a-b+3c  cell a,b,2c  generators -x+y+2/3,-x+1/3,z+2/3
      │  └─ k index 3  total 6  class 3      type P3_1 (144)  basis a,b,-2a-b+3c  cell a,b,2c  generators -x+y+1/3,-x+2/3,z+4/3
      ├─ k index 3  total 3  class 3      type P3 (143)  basis a,b,-a-2b+3c  cell a,b,c  generators -x+y,-x,z
      │  └─ k index 2  total 6  class 3      type P3 (143)  basis a,b,2c  cell a,b,2c  generators -x+y,-x,z
      ├─ k index 3  total 3  class 3      type P3_2 (145)  basis a,b,-a-2b+3c  cell a,b,c  generators -x+y+1/3,-x+2/3,z+1/3
      │  └─ k index 2  total 6  class 3      type P3_1 (144)  basis a,b,2c  cell a,b,2c  generators -x+y+1/3,-x+2/3,z+4/3
      ├─ k index 3  total 3  class 3      type P3_1 (144)  basis a,b,-a-2b+3c  cell a,b,c  generators -x+y+2/3,-x+1/3,z+2/3
      │  └─ k index 2  total 6  class 3      type P3_2 (145)  basis a,b,2c  cell a,b,2c  generators -x+y+2/3,-x+1/3,z+2/3
      ├─ k index 4  total 4  class 3      type R3 (146)  basis 2a,2b,a+c  cell 2a,2b,4/3a+2/3b+1/3c  generators -x+y,-x,z
      ├─ k index 4  total 4  class 3      type R3 (146)  basis 2a,2b,a+c  cell 2a,2b,4/3a+2/3b+1/3c  generators -x+y+1,-x,z
      ├─ k index 4  total 4  class 3      type R3 (146)  basis 2a,2b,a+c  cell 2a,2b,4/3a+2/3b+1/3c  generators -x+y,-x+1,z
      ├─ k index 4  total 4  class 3      type R3 (146)  basis 2a,2b,a+c  cell 2a,2b,4/3a+2/3b+1/3c  generators -x+y+1,-x+1,z
      └─ k index 5  total 5  class 3      type R3 (146)  basis a,b,-a-3b+5c  cell a,b,2/3a+1/3b+5/3c  generators -x+y,-x,z

      """
    input = "# R3, reverse\r\n-Y, X-Y, Z # threefold; -x,-y,-z\r1/3+x, 2/3+y, 1/3+z\n"
    expect run_command("--index 6", input: input) == CommandResult { stdout: tree }
  })
}

// No input leads to a rejected step, so this stands in for a main that has met one.
fn main_after_rejection() -> u8 { report_rejection(:wrong_order) }

test "a rejected step is reported as a bug" with scenarios {
  scenarios.run(main_after_rejection, autostart: false, () => {
    expect run_command("") == refusal(
      3,
      "a step was rejected, since its closure has the wrong number of operations; this is a bug",
    )
  })
}
