// What the lines of a whole tree show.
import server/scenarios { CommandResult, run_command }
import ../examples { Example }
import ../main { with_tool }

// R3 has one step to each of P3, P3_1 and P3_2, which undo its centering.
test "a basis is in terms of the parent's, and a cell in terms of the input's" with scenarios {
  with_tool(() => {
    tree = """
      Maximal subgroups to depth 2 and total index 4
      class 3      type R3 (146)  cell a,b,2/3a+1/3b+1/3c  generators -x+y,-x,z
      ├─ t index 3  total 3  class 1      type P1 (1)  basis a,b,c  cell a,b,2/3a+1/3b+1/3c  generators x,y,z
      ├─ k index 2  total 2  class 3      type R3 (146)  basis a,b,-a+2c  cell a,b,1/3a+2/3b+2/3c  generators -x+y,-x,z
      │  └─ k index 2  total 4  class 3      type R3 (146)  basis a,b,-b+2c  cell a,b,2/3a+1/3b+4/3c  generators -x+y,-x,z
      ├─ k index 3  total 3  class 3      type P3 (143)  basis a,b,-2a-b+3c  cell a,b,c  generators -x+y,-x,z
      ├─ k index 3  total 3  class 3      type P3_2 (145)  basis a,b,-2a-b+3c  cell a,b,c  generators -x+y+2/3,-x+1/3,z+1/3
      ├─ k index 3  total 3  class 3      type P3_1 (144)  basis a,b,-2a-b+3c  cell a,b,c  generators -x+y+1/3,-x+2/3,z+2/3
      ├─ k index 4  total 4  class 3      type R3 (146)  basis 2a,2b,b+c  cell 2a,2b,2/3a+4/3b+1/3c  generators -x+y,-x,z
      ├─ k index 4  total 4  class 3      type R3 (146)  basis 2a,2b,b+c  cell 2a,2b,2/3a+4/3b+1/3c  generators -x+y,-x+1,z
      ├─ k index 4  total 4  class 3      type R3 (146)  basis 2a,2b,b+c  cell 2a,2b,2/3a+4/3b+1/3c  generators -x+y+1,-x,z
      └─ k index 4  total 4  class 3      type R3 (146)  basis 2a,2b,b+c  cell 2a,2b,2/3a+4/3b+1/3c  generators -x+y+1,-x+1,z

      """
    expect run_command("-d 2 -i 4", input: "-y,x-y,z; x+2/3,y+1/3,z+1/3")
      == CommandResult { stdout: tree }
  })
}

test "the type tells Fm-3m from Fm-3c" with scenarios {
  with_tool(() => {
    tree = """
      Maximal subgroups to depth 1, by steps of index 4 or less
      class m-3m   type Pm-3m (221)  cell a,b,c  generators -y,x,z; -z,y,x; -x,-y,-z
      ├─ t index 2  total 2  class m-3    type Pm-3 (200)  basis a,b,c  cell a,b,c  generators -y,-z,x; -y,z,-x; -x,-y,-z
      ├─ t index 2  total 2  class -43m   type P-43m (215)  basis a,b,c  cell a,b,c  generators -y,-z,x; -y,z,-x; -y,-x,z
      ├─ t index 2  total 2  class 432    type P432 (207)  basis a,b,c  cell a,b,c  generators -y,x,z; -z,y,x
      ├─ t index 3  total 3  class 4/mmm  type P4/mmm (123)  basis a,b,c  cell a,b,c  generators -y,x,z; -x,y,-z; -x,-y,-z
      ├─ t index 3  total 3  class 4/mmm  type P4/mmm (123)  basis a,b,c  cell a,b,c  generators -z,y,x; -x,-y,z; -x,-y,-z
      ├─ t index 3  total 3  class 4/mmm  type P4/mmm (123)  basis a,b,c  cell a,b,c  generators x,-z,y; -x,-y,z; -x,-y,-z
      ├─ t index 4  total 4  class -3m    type R-3m (166)  basis a,b,c  cell a,b,c  generators -y,-z,x; -x,z,y; -x,-y,-z
      ├─ t index 4  total 4  class -3m    type R-3m (166)  basis a,b,c  cell a,b,c  generators -y,z,-x; -x,-z,-y; -x,-y,-z
      ├─ t index 4  total 4  class -3m    type R-3m (166)  basis a,b,c  cell a,b,c  generators -z,x,-y; -x,z,y; -x,-y,-z
      ├─ t index 4  total 4  class -3m    type R-3m (166)  basis a,b,c  cell a,b,c  generators z,x,y; -x,-z,-y; -x,-y,-z
      ├─ k index 2  total 2  class m-3m   type Fm-3m (225)  basis 2a,a+b,a+c  cell 2a,a+b,a+c  generators -y,x,z; -z,y,x; -x,-y,-z
      ├─ k index 2  total 2  class m-3m   type Fm-3c (226)  basis 2a,a+b,a+c  cell 2a,a+b,a+c  generators -y,x,z; -z,y,x; -x+1,-y,-z
      ├─ k index 2  total 2  class m-3m   type Fm-3c (226)  basis 2a,a+b,a+c  cell 2a,a+b,a+c  generators -y+1,x,z; -z+1,y,x; -x,-y,-z
      ├─ k index 2  total 2  class m-3m   type Fm-3m (225)  basis 2a,a+b,a+c  cell 2a,a+b,a+c  generators -y+1,x,z; -z+1,y,x; -x+1,-y,-z
      ├─ k index 4  total 4  class m-3m   type Im-3m (229)  basis 2a,2b,a+b+c  cell 2a,2b,a+b+c  generators -y,x,z; -z,y,x; -x,-y,-z
      ├─ k index 4  total 4  class m-3m   type Im-3m (229)  basis 2a,2b,a+b+c  cell 2a,2b,a+b+c  generators -y,x,z; -z,y+1,x; -x,-y,-z
      ├─ k index 4  total 4  class m-3m   type Im-3m (229)  basis 2a,2b,a+b+c  cell 2a,2b,a+b+c  generators -y+1,x,z; -z+1,y,x; -x,-y,-z
      ├─ k index 4  total 4  class m-3m   type Im-3m (229)  basis 2a,2b,a+b+c  cell 2a,2b,a+b+c  generators -y+1,x,z; -z+1,y+1,x; -x,-y,-z
      ├─ k index 4  total 4  class m-3m   type Im-3m (229)  basis 2a,2b,a+b+c  cell 2a,2b,a+b+c  generators -y+1,x+1,z; -z,y,x; -x,-y,-z
      ├─ k index 4  total 4  class m-3m   type Im-3m (229)  basis 2a,2b,a+b+c  cell 2a,2b,a+b+c  generators -y+1,x+1,z; -z,y+1,x; -x,-y,-z
      ├─ k index 4  total 4  class m-3m   type Im-3m (229)  basis 2a,2b,a+b+c  cell 2a,2b,a+b+c  generators -y,x+1,z; -z+1,y,x; -x,-y,-z
      └─ k index 4  total 4  class m-3m   type Im-3m (229)  basis 2a,2b,a+b+c  cell 2a,2b,a+b+c  generators -y,x+1,z; -z+1,y+1,x; -x,-y,-z

      """
    expect run_command("", input: Example.pm_3m.generators) == CommandResult { stdout: tree }
  })
}

test "an origin with many digits is no trouble" with scenarios {
  with_tool(() => {
    shifted = run_command("--depth 2", input: "-x+1/10007,-y+1/10009,z")
    expect shifted.exit_code == 0
    expect shifted.stdout.count("\n")
      == run_command("--depth 2", input: "-x,-y,z").stdout.count("\n")
  })
}
