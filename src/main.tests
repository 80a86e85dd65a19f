// These tests run the real main on a simulated machine.
import server/scenarios { CommandResult, run_command, write_file }

// Runs a scene on a machine that has the program, and the generator of P4_1 in p41.txt.
pub fn with_tool(scene: fn()) {
  scenarios.run(main, autostart: false, files: [("p41.txt", "-y, x, z+1/4\n")], scene)
}

pub fn refusal(exit_code: u8, message: Str) -> CommandResult {
  CommandResult { exit_code, stderr: "subgroups: {message}\n" }
}

test "generators come from a file or from standard input" with scenarios {
  with_tool(() => {
    tree = """
      Maximal subgroups to depth 1, by steps of index 4 or less
      class 4      type P4_1 (76)  cell a,b,c  generators -y,x,z+1/4
      ├─ t index 2  total 2  class 2      type P2_1 (4)  basis a,b,c  cell a,b,c  generators -x,-y,z+1/2
      ├─ k index 2  total 2  class 4      type P4_1 (76)  basis 2a,a+b,c  cell 2a,a+b,c  generators -y,x,z+1/4
      ├─ k index 2  total 2  class 4      type P4_1 (76)  basis 2a,a+b,c  cell 2a,a+b,c  generators -y+1,x,z+1/4
      └─ k index 3  total 3  class 4      type P4_3 (78)  basis a,b,3c  cell a,b,3c  generators -y,x,z+9/4

      """
    expect run_command("p41.txt") == CommandResult { stdout: tree }
    expect run_command("", input: "y,-x,3/4+z; -x,-y,z+1/2") == run_command("p41.txt")
  })
}

test "a comment in a file whose lines end in CR hides no generator" with scenarios {
  with_tool(() => {
    expect run_command("", input: "-y,x,z # fourfold\r-x,-y,-z # center\r")
      == run_command("", input: "-y,x,z; -x,-y,-z")
  })
}

// R3 has one step to each of P3, P3_1 and P3_2, which undo its centering.
test "a basis is in terms of the parent's, and a cell in terms of the input's" with scenarios {
  with_tool(() => {
    tree = """
      Maximal subgroups to depth 2 and total index 4
      class 3      type R3 (146)  cell a,b,2/3a+1/3b+1/3c  generators -x+y,-x,z
      ├─ t index 3  total 3  class 1      type P1 (1)  basis a,b,c  cell a,b,2/3a+1/3b+1/3c  generators x,y,z
      ├─ k index 2  total 2  class 3      type R3 (146)  basis a,b,-a+2c  cell a,b,1/3a+2/3b+2/3c  generators -x+y,-x,z
      │  └─ k index 2  total 4  class 3      type R3 (146)  basis a,b,-b+2c  cell a,b,2/3a+1/3b+4/3c  generators -x+y,-x,z
      ├─ k index 3  total 3  class 3      type P3 (143)  basis a,b,-2a-b+3c  cell a,b,c  generators -x+y,-x,z
      ├─ k index 3  total 3  class 3      type P3_2 (145)  basis a,b,-2a-b+3c  cell a,b,c  generators -x+y+2/3,-x+1/3,z+1/3
      ├─ k index 3  total 3  class 3      type P3_1 (144)  basis a,b,-2a-b+3c  cell a,b,c  generators -x+y+1/3,-x+2/3,z+2/3
      ├─ k index 4  total 4  class 3      type R3 (146)  basis 2a,2b,b+c  cell 2a,2b,2/3a+4/3b+1/3c  generators -x+y,-x,z
      ├─ k index 4  total 4  class 3      type R3 (146)  basis 2a,2b,b+c  cell 2a,2b,2/3a+4/3b+1/3c  generators -x+y,-x+1,z
      ├─ k index 4  total 4  class 3      type R3 (146)  basis 2a,2b,b+c  cell 2a,2b,2/3a+4/3b+1/3c  generators -x+y+1,-x,z
      └─ k index 4  total 4  class 3      type R3 (146)  basis 2a,2b,b+c  cell 2a,2b,2/3a+4/3b+1/3c  generators -x+y+1,-x+1,z

      """
    expect run_command("-d 2 -i 4", input: "-y,x-y,z; x+2/3,y+1/3,z+1/3")
      == CommandResult { stdout: tree }
  })
}

test "a line's cell keeps P4_3 from reading back as P4_1" with scenarios {
  with_tool(() => {
    tree = """
      Maximal subgroups to depth 1, by steps of index 4 or less
      class 4      type P4_3 (78)  cell a,b,3c  generators -y,x,z+9/4
      ├─ t index 2  total 2  class 2      type P2_1 (4)  basis a,b,c  cell a,b,3c  generators -x,-y,z+3/2
      ├─ k index 2  total 2  class 4      type P4_3 (78)  basis 2a,a+b,c  cell 2a,a+b,3c  generators -y,x,z+9/4
      ├─ k index 2  total 2  class 4      type P4_3 (78)  basis 2a,a+b,c  cell 2a,a+b,3c  generators -y+1,x,z+9/4
      └─ k index 3  total 3  class 4      type P4_1 (76)  basis a,b,3c  cell a,b,9c  generators -y,x,z+9/4

      """
    expect run_command("--cell a,b,3c", input: "-y,x,z+9/4\n") == CommandResult { stdout: tree }
  })
}

test "a cell may have capitals, spaces and a leading minus sign" with scenarios {
  with_tool(() => {
    tree = """
      Maximal subgroups to depth 1, by steps of index 4 or less
      class 4      type P4_1 (76)  cell 2a,a+b,c  generators -y+1,x,z+1/4
      ├─ t index 2  total 2  class 2      type P2_1 (4)  basis a,b,c  cell 2a,a+b,c  generators -x,-y,z+1/2
      ├─ k index 2  total 2  class 4      type P4_1 (76)  basis a,-a+2b,c  cell 2a,2b,c  generators -y+1,x,z+1/4
      ├─ k index 2  total 2  class 4      type P4_1 (76)  basis a,-a+2b,c  cell 2a,2b,c  generators -y,x+1,z+1/4
      └─ k index 3  total 3  class 4      type P4_3 (78)  basis a,b,3c  cell 2a,a+b,3c  generators -y+1,x,z+9/4

      """
    expect run_command("--cell '-A+B, A+B, C'", input: "-y+1,x,z+1/4\n")
      == CommandResult { stdout: tree }
    expect run_command("--cell -a+b,c,a+b", input: "-y+1,x,z+1/4") == CommandResult { stdout: tree }
  })
}

test "a cell may have fractions" with scenarios {
  with_tool(() => {
    tree = """
      Maximal subgroups to depth 1 and total index 2
      class 2/m    type C2/c (15)  cell a,1/2a+3/2b,c  generators -x,y,-z+1/2; -x,-y+1,-z
      ├─ t index 2  total 2  class -1     type P-1 (2)  basis a,b,c  cell a,1/2a+3/2b,c  generators -x,-y+1,-z
      ├─ t index 2  total 2  class 2      type C2 (5)  basis a,b,c  cell a,1/2a+3/2b,c  generators -x,y,-z+1/2
      ├─ t index 2  total 2  class m      type Cc (9)  basis a,b,c  cell a,1/2a+3/2b,c  generators x,-y+1,z+1/2
      ├─ k index 2  total 2  class 2/m    type P2/c (13)  basis a,-a+2b,c  cell a,3b,c  generators -x,y,-z+1/2; -x,-y+1,-z
      ├─ k index 2  total 2  class 2/m    type P2/c (13)  basis a,-a+2b,c  cell a,3b,c  generators -x,y,-z+1/2; -x+1/2,-y+5/2,-z
      ├─ k index 2  total 2  class 2/m    type P2_1/c (14)  basis a,-a+2b,c  cell a,3b,c  generators -x+1/2,y+3/2,-z+1/2; -x,-y+1,-z
      └─ k index 2  total 2  class 2/m    type P2_1/c (14)  basis a,-a+2b,c  cell a,3b,c  generators -x+1/2,y+3/2,-z+1/2; -x+1/2,-y+5/2,-z

      """
    expect run_command("--cell a,1/2a+3/2b,c -d 1 -i 2", input: "-x,y,-z+1/2; -x,-y+1,-z\n")
      == CommandResult { stdout: tree }
  })
}

test "a given cell may be centered" with scenarios {
  with_tool(() => {
    tree = """
      Maximal subgroups to depth 1 and total index 2
      class 4      type P4_1 (76)  cell 2a,a+b,c  generators -y,x,z+1/4
      ├─ t index 2  total 2  class 2      type P2_1 (4)  basis a,b,c  cell 2a,a+b,c  generators -x,-y,z+1/2
      ├─ k index 2  total 2  class 4      type P4_1 (76)  basis a,-a+2b,c  cell 2a,2b,c  generators -y,x,z+1/4
      └─ k index 2  total 2  class 4      type P4_1 (76)  basis a,-a+2b,c  cell 2a,2b,c  generators -y+1,x+1,z+1/4

      """
    expect run_command("--cell 2a,2b,c -d 1 -i 2", input: "-y,x,z+1/4; x+1,y+1,z\n")
      == CommandResult { stdout: tree }
  })
}

fn warning_of(cell: Str) -> Text {
  "subgroups: warning: the group's cell {cell} is smaller than the given one, and not by a standard "
    + "centering; check the generators and the cell\n"
}

test "a slip that shrinks the cell gets a warning, and its tree" with scenarios {
  with_tool(() => {
    tree = """
      Maximal subgroups to depth 1 and total index 2
      class 4      type P4 (75)  cell a,b,1/3c  generators -y,x,z
      ├─ t index 2  total 2  class 2      type P2 (3)  basis a,b,c  cell a,b,1/3c  generators -x,-y,z
      ├─ k index 2  total 2  class 4      type P4 (75)  basis 2a,a+b,c  cell 2a,a+b,1/3c  generators -y,x,z
      ├─ k index 2  total 2  class 4      type P4 (75)  basis 2a,a+b,c  cell 2a,a+b,1/3c  generators -y+1,x,z
      ├─ k index 2  total 2  class 4      type I4 (79)  basis 2a,a+b,a+c  cell 2a,a+b,a+1/3c  generators -y,x,z
      ├─ k index 2  total 2  class 4      type I4 (79)  basis 2a,a+b,a+c  cell 2a,a+b,a+1/3c  generators -y+1,x,z
      ├─ k index 2  total 2  class 4      type P4 (75)  basis a,b,2c  cell a,b,2/3c  generators -y,x,z
      └─ k index 2  total 2  class 4      type P4_2 (77)  basis a,b,2c  cell a,b,2/3c  generators -y,x,z+1/3

      """
    expect run_command("-d 1 -i 2", input: "-y,x,z+1/3\n")
      == CommandResult { stdout: tree, stderr: warning_of("a,b,1/3c") }
  })
}

test "so does a cell that the rotations don't keep" with scenarios {
  with_tool(() => {
    tree = """
      Maximal subgroups to depth 1, by steps of index 4 or less
      class 4      type P4_1 (76)  cell a,b,c  generators -y,x,z+1/4
      ├─ t index 2  total 2  class 2      type P2_1 (4)  basis a,b,c  cell a,b,c  generators -x,-y,z+1/2
      ├─ k index 2  total 2  class 4      type P4_1 (76)  basis 2a,a+b,c  cell 2a,a+b,c  generators -y,x,z+1/4
      ├─ k index 2  total 2  class 4      type P4_1 (76)  basis 2a,a+b,c  cell 2a,a+b,c  generators -y+1,x,z+1/4
      └─ k index 3  total 3  class 4      type P4_3 (78)  basis a,b,3c  cell a,b,3c  generators -y,x,z+9/4

      """
    expect run_command("--cell 2a,b,c", input: "-y,x,z+1/4\n")
      == CommandResult { stdout: tree, stderr: warning_of("a,b,c") }
  })
}

test "an origin with many digits is no trouble" with scenarios {
  with_tool(() => {
    shifted = run_command("--depth 2", input: "-x+1/10007,-y+1/10009,z")
    expect shifted.exit_code == 0
    expect shifted.stdout.count("\n")
      == run_command("--depth 2", input: "-x,-y,z").stdout.count("\n")
  })
}

test "the type tells Fm-3m from Fm-3c" with scenarios {
  with_tool(() => {
    tree = """
      Maximal subgroups to depth 1, by steps of index 4 or less
      class m-3m   type Pm-3m (221)  cell a,b,c  generators -y,x,z; -z,y,x; -x,-y,-z
      ├─ t index 2  total 2  class m-3    type Pm-3 (200)  basis a,b,c  cell a,b,c  generators -y,-z,x; -y,z,-x; -x,-y,-z
      ├─ t index 2  total 2  class -43m   type P-43m (215)  basis a,b,c  cell a,b,c  generators -y,-z,x; -y,z,-x; -y,-x,z
      ├─ t index 2  total 2  class 432    type P432 (207)  basis a,b,c  cell a,b,c  generators -y,x,z; -z,y,x
      ├─ t index 3  total 3  class 4/mmm  type P4/mmm (123)  basis a,b,c  cell a,b,c  generators -y,x,z; -x,y,-z; -x,-y,-z
      ├─ t index 3  total 3  class 4/mmm  type P4/mmm (123)  basis a,b,c  cell a,b,c  generators -z,y,x; -x,-y,z; -x,-y,-z
      ├─ t index 3  total 3  class 4/mmm  type P4/mmm (123)  basis a,b,c  cell a,b,c  generators x,-z,y; -x,-y,z; -x,-y,-z
      ├─ t index 4  total 4  class -3m    type R-3m (166)  basis a,b,c  cell a,b,c  generators -y,-z,x; -x,z,y; -x,-y,-z
      ├─ t index 4  total 4  class -3m    type R-3m (166)  basis a,b,c  cell a,b,c  generators -y,z,-x; -x,-z,-y; -x,-y,-z
      ├─ t index 4  total 4  class -3m    type R-3m (166)  basis a,b,c  cell a,b,c  generators -z,x,-y; -x,z,y; -x,-y,-z
      ├─ t index 4  total 4  class -3m    type R-3m (166)  basis a,b,c  cell a,b,c  generators z,x,y; -x,-z,-y; -x,-y,-z
      ├─ k index 2  total 2  class m-3m   type Fm-3m (225)  basis 2a,a+b,a+c  cell 2a,a+b,a+c  generators -y,x,z; -z,y,x; -x,-y,-z
      ├─ k index 2  total 2  class m-3m   type Fm-3c (226)  basis 2a,a+b,a+c  cell 2a,a+b,a+c  generators -y,x,z; -z,y,x; -x+1,-y,-z
      ├─ k index 2  total 2  class m-3m   type Fm-3c (226)  basis 2a,a+b,a+c  cell 2a,a+b,a+c  generators -y+1,x,z; -z+1,y,x; -x,-y,-z
      ├─ k index 2  total 2  class m-3m   type Fm-3m (225)  basis 2a,a+b,a+c  cell 2a,a+b,a+c  generators -y+1,x,z; -z+1,y,x; -x+1,-y,-z
      ├─ k index 4  total 4  class m-3m   type Im-3m (229)  basis 2a,2b,a+b+c  cell 2a,2b,a+b+c  generators -y,x,z; -z,y,x; -x,-y,-z
      ├─ k index 4  total 4  class m-3m   type Im-3m (229)  basis 2a,2b,a+b+c  cell 2a,2b,a+b+c  generators -y,x,z; -z,y+1,x; -x,-y,-z
      ├─ k index 4  total 4  class m-3m   type Im-3m (229)  basis 2a,2b,a+b+c  cell 2a,2b,a+b+c  generators -y+1,x,z; -z+1,y,x; -x,-y,-z
      ├─ k index 4  total 4  class m-3m   type Im-3m (229)  basis 2a,2b,a+b+c  cell 2a,2b,a+b+c  generators -y+1,x,z; -z+1,y+1,x; -x,-y,-z
      ├─ k index 4  total 4  class m-3m   type Im-3m (229)  basis 2a,2b,a+b+c  cell 2a,2b,a+b+c  generators -y+1,x+1,z; -z,y,x; -x,-y,-z
      ├─ k index 4  total 4  class m-3m   type Im-3m (229)  basis 2a,2b,a+b+c  cell 2a,2b,a+b+c  generators -y+1,x+1,z; -z,y+1,x; -x,-y,-z
      ├─ k index 4  total 4  class m-3m   type Im-3m (229)  basis 2a,2b,a+b+c  cell 2a,2b,a+b+c  generators -y,x+1,z; -z+1,y,x; -x,-y,-z
      └─ k index 4  total 4  class m-3m   type Im-3m (229)  basis 2a,2b,a+b+c  cell 2a,2b,a+b+c  generators -y,x+1,z; -z+1,y+1,x; -x,-y,-z

      """
    expect run_command("", input: "-y,x,z; z,x,y; -x,-y,-z\n") == CommandResult { stdout: tree }
  })
}

test "a left-handed cell doesn't mirror the types" with scenarios {
  with_tool(() => {
    tree = """
      Maximal subgroups to depth 1 and total index 5
      class 622    type P6_222 (180)  cell a,b,c  generators y,-x+y,z+2/3; -x,-x+y,-z+1/3
      ├─ t index 2  total 2  class 32     type P3_221 (154)  basis a,b,c  cell a,b,c  generators -x+y,-x,z+1/3; -x,-x+y,-z+1/3
      ├─ t index 2  total 2  class 32     type P3_212 (153)  basis a,b,c  cell a,b,c  generators -x+y,-x,z+1/3; -x+y,y,-z
      ├─ t index 2  total 2  class 6      type P6_2 (171)  basis a,b,c  cell a,b,c  generators y,-x+y,z+2/3
      ├─ t index 3  total 3  class 222    type C222 (21)  basis a,b,c  cell a,b,c  generators -x,-x+y,-z+1/3; -x,-y,z
      ├─ t index 3  total 3  class 222    type C222 (21)  basis a,b,c  cell a,b,c  generators -x,-y,z; -x+y,y,-z
      ├─ t index 3  total 3  class 222    type C222 (21)  basis a,b,c  cell a,b,c  generators -x,-y,z; -y,-x,-z+2/3
      ├─ k index 2  total 2  class 622    type P6_422 (181)  basis a,b,2c  cell a,b,2c  generators y,-x+y,z+2/3; -x,-x+y,-z+1/3
      ├─ k index 2  total 2  class 622    type P6_422 (181)  basis a,b,2c  cell a,b,2c  generators y,-x+y,z+2/3; -x,-x+y,-z+4/3
      ├─ k index 2  total 2  class 622    type P6_122 (178)  basis a,b,2c  cell a,b,2c  generators y,-x+y,z+5/3; -x,-x+y,-z+1/3
      ├─ k index 2  total 2  class 622    type P6_122 (178)  basis a,b,2c  cell a,b,2c  generators y,-x+y,z+5/3; -x,-x+y,-z+4/3
      ├─ k index 3  total 3  class 622    type P6_222 (180)  basis 3a,2a+b,c  cell 3a,2a+b,c  generators y,-x+y,z+2/3; -x,-x+y,-z+1/3
      ├─ k index 3  total 3  class 622    type P6_222 (180)  basis 3a,2a+b,c  cell 3a,2a+b,c  generators y+1,-x+y,z+2/3; -x,-x+y,-z+1/3
      ├─ k index 3  total 3  class 622    type P6_222 (180)  basis 3a,2a+b,c  cell 3a,2a+b,c  generators y+2,-x+y,z+2/3; -x,-x+y,-z+1/3
      ├─ k index 4  total 4  class 622    type P6_222 (180)  basis 2a,2b,c  cell 2a,2b,c  generators y,-x+y,z+2/3; -x,-x+y,-z+1/3
      ├─ k index 4  total 4  class 622    type P6_222 (180)  basis 2a,2b,c  cell 2a,2b,c  generators y,-x+y+1,z+2/3; -x,-x+y+1,-z+1/3
      ├─ k index 4  total 4  class 622    type P6_222 (180)  basis 2a,2b,c  cell 2a,2b,c  generators y+1,-x+y,z+2/3; -x,-x+y,-z+1/3
      ├─ k index 4  total 4  class 622    type P6_222 (180)  basis 2a,2b,c  cell 2a,2b,c  generators y+1,-x+y+1,z+2/3; -x,-x+y+1,-z+1/3
      ├─ k index 5  total 5  class 622    type P6_422 (181)  basis a,b,5c  cell a,b,5c  generators y,-x+y,z+5/3; -x,-x+y,-z+1/3
      ├─ k index 5  total 5  class 622    type P6_422 (181)  basis a,b,5c  cell a,b,5c  generators y,-x+y,z+5/3; -x,-x+y,-z+4/3
      ├─ k index 5  total 5  class 622    type P6_422 (181)  basis a,b,5c  cell a,b,5c  generators y,-x+y,z+5/3; -x,-x+y,-z+7/3
      ├─ k index 5  total 5  class 622    type P6_422 (181)  basis a,b,5c  cell a,b,5c  generators y,-x+y,z+5/3; -x,-x+y,-z+10/3
      └─ k index 5  total 5  class 622    type P6_422 (181)  basis a,b,5c  cell a,b,5c  generators y,-x+y,z+5/3; -x,-x+y,-z+13/3

      """
    expect run_command("--cell b,a,c -d 1 -i 5", input: "-y,x-y,z+2/3; -x,-y,z; y,x,-z+2/3\n")
      == CommandResult { stdout: tree }
  })
}

// No input leads to a rejected step, so this stands in for a main that has met one.
fn main_after_rejection() -> u8 { report_rejection(:wrong_order) }

test "a rejected step is reported as a bug" with scenarios {
  scenarios.run(main_after_rejection, autostart: false, () => {
    expect run_command("") == refusal(
      3,
      "a step was rejected, since its closure has the wrong number of operations; this is a bug",
    )
  })
}
