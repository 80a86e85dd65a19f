// Searches by --to and --to-cell.
import server/scenarios { CommandResult, run_command }
import ../examples { Example }
import ../main { warning_of, with_tool }

test "the search goes on below a match, and the first group isn't one" with scenarios {
  with_tool(() => {
    tree = """
      Maximal subgroups to total index 9, on chains to type P4_1 (76)
      class 4      type P4_1 (76)  cell a,b,c  generators -y,x,z+1/4
      ├─ k index 2  total 2  class 4      type P4_1 (76)  basis 2a,a+b,c  cell 2a,a+b,c  generators -y,x,z+1/4  # match
      │  ├─ k index 2  total 4  class 4      type P4_1 (76)  basis a,-a+2b,c  cell 2a,2b,c  generators -y,x,z+1/4  # match
      │  │  ├─ k index 2  total 8  class 4      type P4_1 (76)  basis 2a,a+b,c  cell 4a,2a+2b,c  generators -y,x,z+1/4  # match
      │  │  └─ k index 2  total 8  class 4      type P4_1 (76)  basis 2a,a+b,c  cell 4a,2a+2b,c  generators -y+2,x,z+1/4  # match
      │  └─ k index 2  total 4  class 4      type P4_1 (76)  basis a,-a+2b,c  cell 2a,2b,c  generators -y+1,x+1,z+1/4  # match
      │     ├─ k index 2  total 8  class 4      type P4_1 (76)  basis 2a,a+b,c  cell 4a,2a+2b,c  generators -y+1,x+1,z+1/4  # match
      │     └─ k index 2  total 8  class 4      type P4_1 (76)  basis 2a,a+b,c  cell 4a,2a+2b,c  generators -y+3,x+1,z+1/4  # match
      ├─ k index 2  total 2  class 4      type P4_1 (76)  basis 2a,a+b,c  cell 2a,a+b,c  generators -y+1,x,z+1/4  # match
      │  ├─ k index 2  total 4  class 4      type P4_1 (76)  basis a,-a+2b,c  cell 2a,2b,c  generators -y+1,x,z+1/4  # match
      │  │  ├─ k index 2  total 8  class 4      type P4_1 (76)  basis 2a,a+b,c  cell 4a,2a+2b,c  generators -y+1,x,z+1/4  # match
      │  │  └─ k index 2  total 8  class 4      type P4_1 (76)  basis 2a,a+b,c  cell 4a,2a+2b,c  generators -y+3,x,z+1/4  # match
      │  └─ k index 2  total 4  class 4      type P4_1 (76)  basis a,-a+2b,c  cell 2a,2b,c  generators -y,x+1,z+1/4  # match
      │     ├─ k index 2  total 8  class 4      type P4_1 (76)  basis 2a,a+b,c  cell 4a,2a+2b,c  generators -y,x+1,z+1/4  # match
      │     └─ k index 2  total 8  class 4      type P4_1 (76)  basis 2a,a+b,c  cell 4a,2a+2b,c  generators -y+2,x+1,z+1/4  # match
      ├─ k index 3  total 3  class 4      type P4_3 (78)  basis a,b,3c  cell a,b,3c  generators -y,x,z+9/4
      │  └─ k index 3  total 9  class 4      type P4_1 (76)  basis a,b,3c  cell a,b,9c  generators -y,x,z+9/4  # match
      ├─ k index 5  total 5  class 4      type P4_1 (76)  basis a,b,5c  cell a,b,5c  generators -y,x,z+5/4  # match
      ├─ k index 5  total 5  class 4      type P4_1 (76)  basis 5a,3a+b,c  cell 5a,3a+b,c  generators -y,x,z+1/4  # match
      ├─ k index 5  total 5  class 4      type P4_1 (76)  basis 5a,3a+b,c  cell 5a,3a+b,c  generators -y+1,x,z+1/4  # match
      ├─ k index 5  total 5  class 4      type P4_1 (76)  basis 5a,3a+b,c  cell 5a,3a+b,c  generators -y+2,x,z+1/4  # match
      ├─ k index 5  total 5  class 4      type P4_1 (76)  basis 5a,3a+b,c  cell 5a,3a+b,c  generators -y+3,x,z+1/4  # match
      ├─ k index 5  total 5  class 4      type P4_1 (76)  basis 5a,3a+b,c  cell 5a,3a+b,c  generators -y+4,x,z+1/4  # match
      ├─ k index 5  total 5  class 4      type P4_1 (76)  basis 5a,2a+b,c  cell 5a,2a+b,c  generators -y,x,z+1/4  # match
      ├─ k index 5  total 5  class 4      type P4_1 (76)  basis 5a,2a+b,c  cell 5a,2a+b,c  generators -y+1,x,z+1/4  # match
      ├─ k index 5  total 5  class 4      type P4_1 (76)  basis 5a,2a+b,c  cell 5a,2a+b,c  generators -y+2,x,z+1/4  # match
      ├─ k index 5  total 5  class 4      type P4_1 (76)  basis 5a,2a+b,c  cell 5a,2a+b,c  generators -y+3,x,z+1/4  # match
      ├─ k index 5  total 5  class 4      type P4_1 (76)  basis 5a,2a+b,c  cell 5a,2a+b,c  generators -y+4,x,z+1/4  # match
      ├─ k index 9  total 9  class 4      type P4_1 (76)  basis 3a,3b,c  cell 3a,3b,c  generators -y,x,z+1/4  # match
      ├─ k index 9  total 9  class 4      type P4_1 (76)  basis 3a,3b,c  cell 3a,3b,c  generators -y,x+1,z+1/4  # match
      ├─ k index 9  total 9  class 4      type P4_1 (76)  basis 3a,3b,c  cell 3a,3b,c  generators -y,x+2,z+1/4  # match
      ├─ k index 9  total 9  class 4      type P4_1 (76)  basis 3a,3b,c  cell 3a,3b,c  generators -y+1,x,z+1/4  # match
      ├─ k index 9  total 9  class 4      type P4_1 (76)  basis 3a,3b,c  cell 3a,3b,c  generators -y+1,x+1,z+1/4  # match
      ├─ k index 9  total 9  class 4      type P4_1 (76)  basis 3a,3b,c  cell 3a,3b,c  generators -y+1,x+2,z+1/4  # match
      ├─ k index 9  total 9  class 4      type P4_1 (76)  basis 3a,3b,c  cell 3a,3b,c  generators -y+2,x,z+1/4  # match
      ├─ k index 9  total 9  class 4      type P4_1 (76)  basis 3a,3b,c  cell 3a,3b,c  generators -y+2,x+1,z+1/4  # match
      └─ k index 9  total 9  class 4      type P4_1 (76)  basis 3a,3b,c  cell 3a,3b,c  generators -y+2,x+2,z+1/4  # match
      Chains found: 35

      """
    expect run_command("--to 'p 41' -i 9", input: "-y,x,z+1/4\n") == CommandResult { stdout: tree }
  })
}

test "a cubic group's mirror image is one step of index 27 away" with scenarios {
  with_tool(() => {
    tree = """
      Maximal subgroups to depth 1 and total index 27, on chains to type P4_332 (212)
      class 432    type P4_132 (213)  cell a,b,c  generators -y+1/4,x+3/4,z+1/4; -z+1/4,y+3/4,x+1/4
      ├─ k index 27  total 27  class 432    type P4_332 (212)  basis 3a,3b,3c  cell 3a,3b,3c  generators -y+9/4,x+3/4,z+9/4; -z+1/4,y+3/4,x+1/4  # match
      ├─ k index 27  total 27  class 432    type P4_332 (212)  basis 3a,3b,3c  cell 3a,3b,3c  generators -y+5/4,x+3/4,z+9/4; -z+1/4,y+3/4,x+5/4  # match
      ├─ k index 27  total 27  class 432    type P4_332 (212)  basis 3a,3b,3c  cell 3a,3b,3c  generators -y+1/4,x+3/4,z+9/4; -z+1/4,y+3/4,x+9/4  # match
      ├─ k index 27  total 27  class 432    type P4_332 (212)  basis 3a,3b,3c  cell 3a,3b,3c  generators -y+1/4,x+3/4,z+9/4; -z+5/4,y+3/4,x+1/4  # match
      ├─ k index 27  total 27  class 432    type P4_332 (212)  basis 3a,3b,3c  cell 3a,3b,3c  generators -y+9/4,x+3/4,z+9/4; -z+5/4,y+3/4,x+5/4  # match
      ├─ k index 27  total 27  class 432    type P4_332 (212)  basis 3a,3b,3c  cell 3a,3b,3c  generators -y+5/4,x+3/4,z+9/4; -z+5/4,y+3/4,x+9/4  # match
      ├─ k index 27  total 27  class 432    type P4_332 (212)  basis 3a,3b,3c  cell 3a,3b,3c  generators -y+5/4,x+3/4,z+9/4; -z+9/4,y+3/4,x+1/4  # match
      ├─ k index 27  total 27  class 432    type P4_332 (212)  basis 3a,3b,3c  cell 3a,3b,3c  generators -y+1/4,x+3/4,z+9/4; -z+9/4,y+3/4,x+5/4  # match
      ├─ k index 27  total 27  class 432    type P4_332 (212)  basis 3a,3b,3c  cell 3a,3b,3c  generators -y+9/4,x+3/4,z+9/4; -z+9/4,y+3/4,x+9/4  # match
      ├─ k index 27  total 27  class 432    type P4_332 (212)  basis 3a,3b,3c  cell 3a,3b,3c  generators -y+1/4,x+7/4,z+9/4; -z+1/4,y+3/4,x+1/4  # match
      ├─ k index 27  total 27  class 432    type P4_332 (212)  basis 3a,3b,3c  cell 3a,3b,3c  generators -y+9/4,x+7/4,z+9/4; -z+1/4,y+3/4,x+5/4  # match
      ├─ k index 27  total 27  class 432    type P4_332 (212)  basis 3a,3b,3c  cell 3a,3b,3c  generators -y+5/4,x+7/4,z+9/4; -z+1/4,y+3/4,x+9/4  # match
      ├─ k index 27  total 27  class 432    type P4_332 (212)  basis 3a,3b,3c  cell 3a,3b,3c  generators -y+5/4,x+7/4,z+9/4; -z+5/4,y+3/4,x+1/4  # match
      ├─ k index 27  total 27  class 432    type P4_332 (212)  basis 3a,3b,3c  cell 3a,3b,3c  generators -y+1/4,x+7/4,z+9/4; -z+5/4,y+3/4,x+5/4  # match
      ├─ k index 27  total 27  class 432    type P4_332 (212)  basis 3a,3b,3c  cell 3a,3b,3c  generators -y+9/4,x+7/4,z+9/4; -z+5/4,y+3/4,x+9/4  # match
      ├─ k index 27  total 27  class 432    type P4_332 (212)  basis 3a,3b,3c  cell 3a,3b,3c  generators -y+9/4,x+7/4,z+9/4; -z+9/4,y+3/4,x+1/4  # match
      ├─ k index 27  total 27  class 432    type P4_332 (212)  basis 3a,3b,3c  cell 3a,3b,3c  generators -y+5/4,x+7/4,z+9/4; -z+9/4,y+3/4,x+5/4  # match
      ├─ k index 27  total 27  class 432    type P4_332 (212)  basis 3a,3b,3c  cell 3a,3b,3c  generators -y+1/4,x+7/4,z+9/4; -z+9/4,y+3/4,x+9/4  # match
      ├─ k index 27  total 27  class 432    type P4_332 (212)  basis 3a,3b,3c  cell 3a,3b,3c  generators -y+5/4,x+11/4,z+9/4; -z+1/4,y+3/4,x+1/4  # match
      ├─ k index 27  total 27  class 432    type P4_332 (212)  basis 3a,3b,3c  cell 3a,3b,3c  generators -y+1/4,x+11/4,z+9/4; -z+1/4,y+3/4,x+5/4  # match
      ├─ k index 27  total 27  class 432    type P4_332 (212)  basis 3a,3b,3c  cell 3a,3b,3c  generators -y+9/4,x+11/4,z+9/4; -z+1/4,y+3/4,x+9/4  # match
      ├─ k index 27  total 27  class 432    type P4_332 (212)  basis 3a,3b,3c  cell 3a,3b,3c  generators -y+9/4,x+11/4,z+9/4; -z+5/4,y+3/4,x+1/4  # match
      ├─ k index 27  total 27  class 432    type P4_332 (212)  basis 3a,3b,3c  cell 3a,3b,3c  generators -y+5/4,x+11/4,z+9/4; -z+5/4,y+3/4,x+5/4  # match
      ├─ k index 27  total 27  class 432    type P4_332 (212)  basis 3a,3b,3c  cell 3a,3b,3c  generators -y+1/4,x+11/4,z+9/4; -z+5/4,y+3/4,x+9/4  # match
      ├─ k index 27  total 27  class 432    type P4_332 (212)  basis 3a,3b,3c  cell 3a,3b,3c  generators -y+1/4,x+11/4,z+9/4; -z+9/4,y+3/4,x+1/4  # match
      ├─ k index 27  total 27  class 432    type P4_332 (212)  basis 3a,3b,3c  cell 3a,3b,3c  generators -y+9/4,x+11/4,z+9/4; -z+9/4,y+3/4,x+5/4  # match
      └─ k index 27  total 27  class 432    type P4_332 (212)  basis 3a,3b,3c  cell 3a,3b,3c  generators -y+5/4,x+11/4,z+9/4; -z+9/4,y+3/4,x+9/4  # match
      Chains found: 27

      """
    input = "-y+1/4,x+3/4,z+1/4; x+1/2,-y+1/2,-z; z,x,y\n"
    expect run_command("--to P4_332 -d 1 -i 27", input: input) == CommandResult { stdout: tree }
  })
}

test "a cell alone searches every depth and index, whatever its basis" with scenarios {
  with_tool(() => {
    tree = """
      Maximal subgroups to any depth, on chains to cell a,b,5c
      class 4      type P4_1 (76)  cell a,b,c  generators -y,x,z+1/4
      ├─ t index 2  total 2  class 2      type P2_1 (4)  basis a,b,c  cell a,b,c  generators -x,-y,z+1/2
      │  ├─ t index 2  total 4  class 1      type P1 (1)  basis a,b,c  cell a,b,c  generators x,y,z
      │  │  └─ k index 5  total 20  class 1      type P1 (1)  basis a,b,5c  cell a,b,5c  generators x,y,z  # match
      │  └─ k index 5  total 10  class 2      type P2_1 (4)  basis a,b,5c  cell a,b,5c  generators -x,-y,z+5/2  # match
      │     └─ t index 2  total 20  class 1      type P1 (1)  basis a,b,c  cell a,b,5c  generators x,y,z  # match
      └─ k index 5  total 5  class 4      type P4_1 (76)  basis a,b,5c  cell a,b,5c  generators -y,x,z+5/4  # match
         └─ t index 2  total 10  class 2      type P2_1 (4)  basis a,b,c  cell a,b,5c  generators -x,-y,z+5/2  # match
            └─ t index 2  total 20  class 1      type P1 (1)  basis a,b,c  cell a,b,5c  generators x,y,z  # match
      Chains found: 6

      """
    expect run_command("--to-cell b,a,a+5c", input: "-y,x,z+1/4\n")
      == CommandResult { stdout: tree }
  })
}

test "a target's cell is in the input's axes, and may be the first group's own" with scenarios {
  with_tool(() => {
    tree = """
      Maximal subgroups to any depth, on chains to cell a,1/2a+3/2b,c
      class 2      type C2 (5)  cell a,1/2a+3/2b,c  generators -x,y,-z
      └─ t index 2  total 2  class 1      type P1 (1)  basis a,b,c  cell a,1/2a+3/2b,c  generators x,y,z  # match
      Chains found: 1

      """
    expect run_command("--cell a,1/2a+3/2b,c --to-cell c:-a,3b,c", input: "-x,y,-z")
      == CommandResult { stdout: tree }
  })
}

test "a target's cell may be smaller than the given one, after a warning" with scenarios {
  with_tool(() => {
    tree = """
      Maximal subgroups to depth 1, on chains to type P4_2 (77) and cell a,b,2/3c
      class 4      type P4 (75)  cell a,b,1/3c  generators -y,x,z
      └─ k index 2  total 2  class 4      type P4_2 (77)  basis a,b,2c  cell a,b,2/3c  generators -y,x,z+1/3  # match
      Chains found: 1

      """
    expect run_command("--to P4_2 --to-cell a,b,2/3c -d 1", input: "-y,x,z+1/3\n")
      == CommandResult { stdout: tree, stderr: warning_of("a,b,1/3c") }
  })
}

test "finding no chain isn't an error" with scenarios {
  with_tool(() => {
    tree = """
      Maximal subgroups to depth 2, by steps of index 4 or less, on chains to type Fd-3m (227)
      class m-3m   type Pm-3m (221)  cell a,b,c  generators -y,x,z; -z,y,x; -x,-y,-z
      Chains found: 0

      """
    expect run_command("--to Fd-3m -d 2", input: Example.pm_3m.generators)
      == CommandResult { stdout: tree }
  })
}

test "a target that symmetry rules out has no chains, and nothing is searched" with scenarios {
  with_tool(() => {
    (input, options) = each(
      ("x-y,x,z+1/3; -y,-x,-z+2/3", "--to P2_1/c --depth 6"),
      ("x-y,x,z+1/2; -y,-x,-z+1/2; -x,-y,-z", "--to P4_1 --index 256"),
      ("-x+1/2,-y,z+1/2; -x,y+1/2,-z; -x,-y,-z", "--to Pmm2 --depth 6"),
      (Example.pm_3m.generators, "--to P4 --to-cell 2a,4b,8c"),
    )
    result = run_command("{options} --stats", input: input)
    expect result.exit_code == 0
    expect result.stdout.lines()[2..] == ["Chains found: 0"]
    expect result.stderr == "closures: 0 computed, 0 reused, 0 bytes kept\n"
  })
}

test "a cell's rotations are found however large and oblique it is" with scenarios {
  with_tool(() => {
    result = run_command("p41.txt --to P4_1 --to-cell 1000000000000a,999999999a+b,c")
    expect result.exit_code == 0
    expect result.stdout.lines()[2..] == ["Chains found: 0"]
  })
}

test "ruling a type out doesn't overflow where the first group didn't" with scenarios {
  with_tool(() => {
    edge = 6702914034373864657
    result = run_command("--cell {edge}a,{edge}b,{edge}c --to I4cm -d 1", input: "-y-1,x-1,z-1")
    expect result.exit_code == 0
    expect result.stdout.lines()[2..] == ["Chains found: 0"]
  })
}
