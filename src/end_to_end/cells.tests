// The first group's cell: how --cell gives it, and the warning when the generators shrink it.
import server/scenarios { CommandResult, run_command }
import ../main { warning_of, with_tool }

test "a line's cell keeps P4_3 from reading back as P4_1" with scenarios {
  with_tool(() => {
    tree = """
      Maximal subgroups to depth 1, by steps of index 4 or less
      class 4      type P4_3 (78)  cell a,b,3c  generators -y,x,z+9/4
      ├─ t index 2  total 2  class 2      type P2_1 (4)  basis a,b,c  cell a,b,3c  generators -x,-y,z+3/2
      ├─ k index 2  total 2  class 4      type P4_3 (78)  basis 2a,a+b,c  cell 2a,a+b,3c  generators -y,x,z+9/4
      ├─ k index 2  total 2  class 4      type P4_3 (78)  basis 2a,a+b,c  cell 2a,a+b,3c  generators -y+1,x,z+9/4
      └─ k index 3  total 3  class 4      type P4_1 (76)  basis a,b,3c  cell a,b,9c  generators -y,x,z+9/4

      """
    expect run_command("--cell a,b,3c", input: "-y,x,z+9/4\n") == CommandResult { stdout: tree }
  })
}

test "a cell may have capitals, spaces and a leading minus sign" with scenarios {
  with_tool(() => {
    tree = """
      Maximal subgroups to depth 1, by steps of index 4 or less
      class 4      type P4_1 (76)  cell 2a,a+b,c  generators -y+1,x,z+1/4
      ├─ t index 2  total 2  class 2      type P2_1 (4)  basis a,b,c  cell 2a,a+b,c  generators -x,-y,z+1/2
      ├─ k index 2  total 2  class 4      type P4_1 (76)  basis a,-a+2b,c  cell 2a,2b,c  generators -y+1,x,z+1/4
      ├─ k index 2  total 2  class 4      type P4_1 (76)  basis a,-a+2b,c  cell 2a,2b,c  generators -y,x+1,z+1/4
      └─ k index 3  total 3  class 4      type P4_3 (78)  basis a,b,3c  cell 2a,a+b,3c  generators -y+1,x,z+9/4

      """
    expect run_command("--cell '-A+B, A+B, C'", input: "-y+1,x,z+1/4\n")
      == CommandResult { stdout: tree }
    expect run_command("--cell -a+b,c,a+b", input: "-y+1,x,z+1/4") == CommandResult { stdout: tree }
  })
}

test "a cell may have fractions" with scenarios {
  with_tool(() => {
    tree = """
      Maximal subgroups to depth 1 and total index 2
      class 2/m    type C2/c (15)  cell a,1/2a+3/2b,c  generators -x,y,-z+1/2; -x,-y+1,-z
      ├─ t index 2  total 2  class -1     type P-1 (2)  basis a,b,c  cell a,1/2a+3/2b,c  generators -x,-y+1,-z
      ├─ t index 2  total 2  class 2      type C2 (5)  basis a,b,c  cell a,1/2a+3/2b,c  generators -x,y,-z+1/2
      ├─ t index 2  total 2  class m      type Cc (9)  basis a,b,c  cell a,1/2a+3/2b,c  generators x,-y+1,z+1/2
      ├─ k index 2  total 2  class 2/m    type P2/c (13)  basis a,-a+2b,c  cell a,3b,c  generators -x,y,-z+1/2; -x,-y+1,-z
      ├─ k index 2  total 2  class 2/m    type P2/c (13)  basis a,-a+2b,c  cell a,3b,c  generators -x,y,-z+1/2; -x+1/2,-y+5/2,-z
      ├─ k index 2  total 2  class 2/m    type P2_1/c (14)  basis a,-a+2b,c  cell a,3b,c  generators -x+1/2,y+3/2,-z+1/2; -x,-y+1,-z
      └─ k index 2  total 2  class 2/m    type P2_1/c (14)  basis a,-a+2b,c  cell a,3b,c  generators -x+1/2,y+3/2,-z+1/2; -x+1/2,-y+5/2,-z

      """
    expect run_command("--cell a,1/2a+3/2b,c -d 1 -i 2", input: "-x,y,-z+1/2; -x,-y+1,-z\n")
      == CommandResult { stdout: tree }
  })
}

test "a given cell may be centered" with scenarios {
  with_tool(() => {
    tree = """
      Maximal subgroups to depth 1 and total index 2
      class 4      type P4_1 (76)  cell 2a,a+b,c  generators -y,x,z+1/4
      ├─ t index 2  total 2  class 2      type P2_1 (4)  basis a,b,c  cell 2a,a+b,c  generators -x,-y,z+1/2
      ├─ k index 2  total 2  class 4      type P4_1 (76)  basis a,-a+2b,c  cell 2a,2b,c  generators -y,x,z+1/4
      └─ k index 2  total 2  class 4      type P4_1 (76)  basis a,-a+2b,c  cell 2a,2b,c  generators -y+1,x+1,z+1/4

      """
    expect run_command("--cell 2a,2b,c -d 1 -i 2", input: "-y,x,z+1/4; x+1,y+1,z\n")
      == CommandResult { stdout: tree }
  })
}

test "a left-handed cell doesn't mirror the types" with scenarios {
  with_tool(() => {
    tree = """
      Maximal subgroups to depth 1 and total index 5
      class 622    type P6_222 (180)  cell a,b,c  generators y,-x+y,z+2/3; -x,-x+y,-z+1/3
      ├─ t index 2  total 2  class 32     type P3_221 (154)  basis a,b,c  cell a,b,c  generators -x+y,-x,z+1/3; -x,-x+y,-z+1/3
      ├─ t index 2  total 2  class 32     type P3_212 (153)  basis a,b,c  cell a,b,c  generators -x+y,-x,z+1/3; -x+y,y,-z
      ├─ t index 2  total 2  class 6      type P6_2 (171)  basis a,b,c  cell a,b,c  generators y,-x+y,z+2/3
      ├─ t index 3  total 3  class 222    type C222 (21)  basis a,b,c  cell a,b,c  generators -x,-x+y,-z+1/3; -x,-y,z
      ├─ t index 3  total 3  class 222    type C222 (21)  basis a,b,c  cell a,b,c  generators -x,-y,z; -x+y,y,-z
      ├─ t index 3  total 3  class 222    type C222 (21)  basis a,b,c  cell a,b,c  generators -x,-y,z; -y,-x,-z+2/3
      ├─ k index 2  total 2  class 622    type P6_422 (181)  basis a,b,2c  cell a,b,2c  generators y,-x+y,z+2/3; -x,-x+y,-z+1/3
      ├─ k index 2  total 2  class 622    type P6_422 (181)  basis a,b,2c  cell a,b,2c  generators y,-x+y,z+2/3; -x,-x+y,-z+4/3
      ├─ k index 2  total 2  class 622    type P6_122 (178)  basis a,b,2c  cell a,b,2c  generators y,-x+y,z+5/3; -x,-x+y,-z+1/3
      ├─ k index 2  total 2  class 622    type P6_122 (178)  basis a,b,2c  cell a,b,2c  generators y,-x+y,z+5/3; -x,-x+y,-z+4/3
      ├─ k index 3  total 3  class 622    type P6_222 (180)  basis 3a,2a+b,c  cell 3a,2a+b,c  generators y,-x+y,z+2/3; -x,-x+y,-z+1/3
      ├─ k index 3  total 3  class 622    type P6_222 (180)  basis 3a,2a+b,c  cell 3a,2a+b,c  generators y+1,-x+y,z+2/3; -x,-x+y,-z+1/3
      ├─ k index 3  total 3  class 622    type P6_222 (180)  basis 3a,2a+b,c  cell 3a,2a+b,c  generators y+2,-x+y,z+2/3; -x,-x+y,-z+1/3
      ├─ k index 4  total 4  class 622    type P6_222 (180)  basis 2a,2b,c  cell 2a,2b,c  generators y,-x+y,z+2/3; -x,-x+y,-z+1/3
      ├─ k index 4  total 4  class 622    type P6_222 (180)  basis 2a,2b,c  cell 2a,2b,c  generators y,-x+y+1,z+2/3; -x,-x+y+1,-z+1/3
      ├─ k index 4  total 4  class 622    type P6_222 (180)  basis 2a,2b,c  cell 2a,2b,c  generators y+1,-x+y,z+2/3; -x,-x+y,-z+1/3
      ├─ k index 4  total 4  class 622    type P6_222 (180)  basis 2a,2b,c  cell 2a,2b,c  generators y+1,-x+y+1,z+2/3; -x,-x+y+1,-z+1/3
      ├─ k index 5  total 5  class 622    type P6_422 (181)  basis a,b,5c  cell a,b,5c  generators y,-x+y,z+5/3; -x,-x+y,-z+1/3
      ├─ k index 5  total 5  class 622    type P6_422 (181)  basis a,b,5c  cell a,b,5c  generators y,-x+y,z+5/3; -x,-x+y,-z+4/3
      ├─ k index 5  total 5  class 622    type P6_422 (181)  basis a,b,5c  cell a,b,5c  generators y,-x+y,z+5/3; -x,-x+y,-z+7/3
      ├─ k index 5  total 5  class 622    type P6_422 (181)  basis a,b,5c  cell a,b,5c  generators y,-x+y,z+5/3; -x,-x+y,-z+10/3
      └─ k index 5  total 5  class 622    type P6_422 (181)  basis a,b,5c  cell a,b,5c  generators y,-x+y,z+5/3; -x,-x+y,-z+13/3

      """
    expect run_command("--cell b,a,c -d 1 -i 5", input: "-y,x-y,z+2/3; -x,-y,z; y,x,-z+2/3\n")
      == CommandResult { stdout: tree }
  })
}

test "a slip that shrinks the cell gets a warning, and its tree" with scenarios {
  with_tool(() => {
    tree = """
      Maximal subgroups to depth 1 and total index 2
      class 4      type P4 (75)  cell a,b,1/3c  generators -y,x,z
      ├─ t index 2  total 2  class 2      type P2 (3)  basis a,b,c  cell a,b,1/3c  generators -x,-y,z
      ├─ k index 2  total 2  class 4      type P4 (75)  basis 2a,a+b,c  cell 2a,a+b,1/3c  generators -y,x,z
      ├─ k index 2  total 2  class 4      type P4 (75)  basis 2a,a+b,c  cell 2a,a+b,1/3c  generators -y+1,x,z
      ├─ k index 2  total 2  class 4      type I4 (79)  basis 2a,a+b,a+c  cell 2a,a+b,a+1/3c  generators -y,x,z
      ├─ k index 2  total 2  class 4      type I4 (79)  basis 2a,a+b,a+c  cell 2a,a+b,a+1/3c  generators -y+1,x,z
      ├─ k index 2  total 2  class 4      type P4 (75)  basis a,b,2c  cell a,b,2/3c  generators -y,x,z
      └─ k index 2  total 2  class 4      type P4_2 (77)  basis a,b,2c  cell a,b,2/3c  generators -y,x,z+1/3

      """
    expect run_command("-d 1 -i 2", input: "-y,x,z+1/3\n")
      == CommandResult { stdout: tree, stderr: warning_of("a,b,1/3c") }
  })
}

test "a cell that the rotations don't keep gets a warning, and its tree" with scenarios {
  with_tool(() => {
    tree = """
      Maximal subgroups to depth 1, by steps of index 4 or less
      class 4      type P4_1 (76)  cell a,b,c  generators -y,x,z+1/4
      ├─ t index 2  total 2  class 2      type P2_1 (4)  basis a,b,c  cell a,b,c  generators -x,-y,z+1/2
      ├─ k index 2  total 2  class 4      type P4_1 (76)  basis 2a,a+b,c  cell 2a,a+b,c  generators -y,x,z+1/4
      ├─ k index 2  total 2  class 4      type P4_1 (76)  basis 2a,a+b,c  cell 2a,a+b,c  generators -y+1,x,z+1/4
      └─ k index 3  total 3  class 4      type P4_3 (78)  basis a,b,3c  cell a,b,3c  generators -y,x,z+9/4

      """
    expect run_command("--cell 2a,b,c", input: "-y,x,z+1/4\n")
      == CommandResult { stdout: tree, stderr: warning_of("a,b,c") }
  })
}
