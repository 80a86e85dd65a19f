// The marks and the count that --distinct adds to a search.
import server/scenarios { CommandResult, run_command, write_file }
import ../examples { Example }
import ../main { with_tool }

test "a match that was shown before says so, and the subgroups are counted" with scenarios {
  with_tool(() => {
    tree = """
      Maximal subgroups to any depth, on chains to type P2_1 (4) and cell a,b,5c
      class 4      type P4_1 (76)  cell a,b,c  generators -y,x,z+1/4
      ├─ t index 2  total 2  class 2      type P2_1 (4)  basis a,b,c  cell a,b,c  generators -x,-y,z+1/2
      │  └─ k index 5  total 10  class 2      type P2_1 (4)  basis a,b,5c  cell a,b,5c  generators -x,-y,z+5/2  # match
      └─ k index 5  total 5  class 4      type P4_1 (76)  basis a,b,5c  cell a,b,5c  generators -y,x,z+5/4
         └─ t index 2  total 10  class 2      type P2_1 (4)  basis a,b,c  cell a,b,5c  generators -x,-y,z+5/2  # match again
      Chains found: 2
      Subgroups found: 1

      """
    memory = each("", "-m 0")
    expect run_command("--to P21 --to-cell a,b,5c --distinct {memory}", input: "-y,x,z+1/4\n")
      == CommandResult { stdout: tree }
  })
}

test "conjugate subgroups aren't repeats" with scenarios {
  with_tool(() => {
    tree = """
      Maximal subgroups to any depth, on chains to type P6_3cm (185) and cell 3a,2a+b,c
      class 6/mmm  type P6_3/mmc (194)  cell a,b,c  generators y,-x+y,z+1/2; -x,-x+y,-z; -x,-y,-z
      ├─ t index 2  total 2  class 6mm    type P6_3mc (186)  basis a,b,c  cell a,b,c  generators y,-x+y,z+1/2; -x,-x+y,z+1/2
      │  ├─ k index 3  total 6  class 6mm    type P6_3cm (185)  basis 3a,2a+b,c  cell 3a,2a+b,c  generators y,-x+y,z+1/2; -x,-x+y,z+1/2  # match
      │  ├─ k index 3  total 6  class 6mm    type P6_3cm (185)  basis 3a,2a+b,c  cell 3a,2a+b,c  generators y+1,-x+y,z+1/2; -x,-x+y,z+1/2  # match
      │  └─ k index 3  total 6  class 6mm    type P6_3cm (185)  basis 3a,2a+b,c  cell 3a,2a+b,c  generators y+2,-x+y,z+1/2; -x,-x+y,z+1/2  # match
      ├─ k index 3  total 3  class 6/mmm  type P6_3/mcm (193)  basis 3a,2a+b,c  cell 3a,2a+b,c  generators y,-x+y,z+1/2; -x,-x+y,-z; -x,-y,-z
      │  └─ t index 2  total 6  class 6mm    type P6_3cm (185)  basis a,b,c  cell 3a,2a+b,c  generators y,-x+y,z+1/2; -x,-x+y,z+1/2  # match again
      ├─ k index 3  total 3  class 6/mmm  type P6_3/mcm (193)  basis 3a,2a+b,c  cell 3a,2a+b,c  generators y+1,-x+y,z+1/2; -x,-x+y,-z; -x+1,-y,-z
      │  └─ t index 2  total 6  class 6mm    type P6_3cm (185)  basis a,b,c  cell 3a,2a+b,c  generators y+1,-x+y,z+1/2; -x,-x+y,z+1/2  # match again
      └─ k index 3  total 3  class 6/mmm  type P6_3/mcm (193)  basis 3a,2a+b,c  cell 3a,2a+b,c  generators y+2,-x+y,z+1/2; -x,-x+y,-z; -x+2,-y,-z
         └─ t index 2  total 6  class 6mm    type P6_3cm (185)  basis a,b,c  cell 3a,2a+b,c  generators y+2,-x+y,z+1/2; -x,-x+y,z+1/2  # match again
      Chains found: 6
      Subgroups found: 3

      """
    write_file("ymno3.txt", "x-y,x,z+1/2; y,x,-z; -x,-y,-z\n")
    memory = each("", "-m 0")
    expect run_command("--to P6_3cm --to-cell 2a+b,-a+b,c --distinct ymno3.txt {memory}")
      == CommandResult { stdout: tree }
  })
}

test "the search goes on below a repeat" with scenarios {
  with_tool(() => {
    tree = """
      Maximal subgroups to any depth, on chains to cell a,b,c
      class 4/m    type P4/m (83)  cell a,b,c  generators -y,x,z; -x,-y,-z
      ├─ t index 2  total 2  class 2/m    type P2/m (10)  basis a,b,c  cell a,b,c  generators -x,-y,z; -x,-y,-z  # match
      │  ├─ t index 2  total 4  class -1     type P-1 (2)  basis a,b,c  cell a,b,c  generators -x,-y,-z  # match
      │  │  └─ t index 2  total 8  class 1      type P1 (1)  basis a,b,c  cell a,b,c  generators x,y,z  # match
      │  ├─ t index 2  total 4  class 2      type P2 (3)  basis a,b,c  cell a,b,c  generators -x,-y,z  # match
      │  │  └─ t index 2  total 8  class 1      type P1 (1)  basis a,b,c  cell a,b,c  generators x,y,z  # match again
      │  └─ t index 2  total 4  class m      type Pm (6)  basis a,b,c  cell a,b,c  generators x,y,-z  # match
      │     └─ t index 2  total 8  class 1      type P1 (1)  basis a,b,c  cell a,b,c  generators x,y,z  # match again
      ├─ t index 2  total 2  class -4     type P-4 (81)  basis a,b,c  cell a,b,c  generators -x,-y,z; -y,x,-z  # match
      │  └─ t index 2  total 4  class 2      type P2 (3)  basis a,b,c  cell a,b,c  generators -x,-y,z  # match again
      │     └─ t index 2  total 8  class 1      type P1 (1)  basis a,b,c  cell a,b,c  generators x,y,z  # match again
      └─ t index 2  total 2  class 4      type P4 (75)  basis a,b,c  cell a,b,c  generators -y,x,z  # match
         └─ t index 2  total 4  class 2      type P2 (3)  basis a,b,c  cell a,b,c  generators -x,-y,z  # match again
            └─ t index 2  total 8  class 1      type P1 (1)  basis a,b,c  cell a,b,c  generators x,y,z  # match again
      Chains found: 13
      Subgroups found: 7

      """
    memory = each("", "-m 0")
    expect run_command("--to-cell a,b,c --distinct {memory}", input: "-y,x,z; -x,-y,-z\n")
      == CommandResult { stdout: tree }
  })
}

test "a chain that's beyond the depth doesn't make a repeat" with scenarios {
  with_tool(() => {
    tree = """
      Maximal subgroups to depth 2, on chains to type P1 (1) and cell 2a,2b,c
      class 3      type P3 (143)  cell a,b,c  generators -x+y,-x,z
      ├─ k index 4  total 4  class 3      type P3 (143)  basis 2a,2b,c  cell 2a,2b,c  generators -x+y,-x,z
      │  └─ t index 3  total 12  class 1      type P1 (1)  basis a,b,c  cell 2a,2b,c  generators x,y,z  # match
      ├─ k index 4  total 4  class 3      type P3 (143)  basis 2a,2b,c  cell 2a,2b,c  generators -x+y,-x+1,z
      │  └─ t index 3  total 12  class 1      type P1 (1)  basis a,b,c  cell 2a,2b,c  generators x,y,z  # match again
      ├─ k index 4  total 4  class 3      type P3 (143)  basis 2a,2b,c  cell 2a,2b,c  generators -x+y+1,-x,z
      │  └─ t index 3  total 12  class 1      type P1 (1)  basis a,b,c  cell 2a,2b,c  generators x,y,z  # match again
      └─ k index 4  total 4  class 3      type P3 (143)  basis 2a,2b,c  cell 2a,2b,c  generators -x+y+1,-x+1,z
         └─ t index 3  total 12  class 1      type P1 (1)  basis a,b,c  cell 2a,2b,c  generators x,y,z  # match again
      Chains found: 4
      Subgroups found: 1

      """
    memory = each("", "-m 0")
    expect run_command("--to 1 --to-cell 2a,2b,c -d 2 --distinct {memory}", input: "-y,x-y,z\n")
      == CommandResult { stdout: tree }
  })
}

test "a type alone has repeats too, and only matches are marked" with scenarios {
  with_tool(() => {
    tree = """
      Maximal subgroups to total index 4, on chains to type P2_1 (4)
      class 4      type P4_1 (76)  cell a,b,c  generators -y,x,z+1/4
      ├─ t index 2  total 2  class 2      type P2_1 (4)  basis a,b,c  cell a,b,c  generators -x,-y,z+1/2  # match
      │  ├─ k index 2  total 4  class 2      type P2_1 (4)  basis 2a,b,c  cell 2a,b,c  generators -x,-y,z+1/2  # match
      │  ├─ k index 2  total 4  class 2      type P2_1 (4)  basis 2a,b,c  cell 2a,b,c  generators -x+1,-y,z+1/2  # match
      │  ├─ k index 2  total 4  class 2      type P2_1 (4)  basis 2a,a+b,c  cell 2a,a+b,c  generators -x,-y,z+1/2  # match
      │  ├─ k index 2  total 4  class 2      type P2_1 (4)  basis 2a,a+b,c  cell 2a,a+b,c  generators -x+1,-y,z+1/2  # match
      │  ├─ k index 2  total 4  class 2      type P2_1 (4)  basis a,2b,c  cell a,2b,c  generators -x,-y,z+1/2  # match
      │  └─ k index 2  total 4  class 2      type P2_1 (4)  basis a,2b,c  cell a,2b,c  generators -x,-y+1,z+1/2  # match
      ├─ k index 2  total 2  class 4      type P4_1 (76)  basis 2a,a+b,c  cell 2a,a+b,c  generators -y,x,z+1/4
      │  └─ t index 2  total 4  class 2      type P2_1 (4)  basis a,b,c  cell 2a,a+b,c  generators -x,-y,z+1/2  # match again
      └─ k index 2  total 2  class 4      type P4_1 (76)  basis 2a,a+b,c  cell 2a,a+b,c  generators -y+1,x,z+1/4
         └─ t index 2  total 4  class 2      type P2_1 (4)  basis a,b,c  cell 2a,a+b,c  generators -x,-y,z+1/2  # match again
      Chains found: 9
      Subgroups found: 7

      """
    memory = each("", "-m 0")
    expect run_command("--to P2_1 -i 4 --distinct {memory}", input: "-y,x,z+1/4\n")
      == CommandResult { stdout: tree }
  })
}

test "no chains end at no subgroups" with scenarios {
  with_tool(() => {
    tree = """
      Maximal subgroups to depth 2, by steps of index 4 or less, on chains to type Fd-3m (227)
      class m-3m   type Pm-3m (221)  cell a,b,c  generators -y,x,z; -z,y,x; -x,-y,-z
      Chains found: 0
      Subgroups found: 0

      """
    memory = each("", "-m 0")
    expect run_command("--to Fd-3m -d 2 --distinct {memory}", input: Example.pm_3m.generators)
      == CommandResult { stdout: tree }
  })
}
