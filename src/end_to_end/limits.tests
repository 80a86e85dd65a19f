// How --depth, --index and --memory limit a run.
import server/scenarios { CommandResult, run_command }
import ../examples { Example }
import ../main { with_tool }

test "an index alone limits neither the depth nor a step" with scenarios {
  with_tool(() => {
    tree = run_command("p41.txt --index 8").stdout
    expect tree.starts_with("Maximal subgroups to total index 8\n")
    expect tree.contains("└─ k index 7  total 7  class 4 ")
    expect tree.lines()[1..] == run_command("p41.txt --index 8 --depth 3").stdout.lines()[1..]
    expect tree.lines()[1..] != run_command("p41.txt --index 8 --depth 2").stdout.lines()[1..]
  })
}

test "with a cell, a depth takes steps of any index" with scenarios {
  with_tool(() => {
    tree = """
      Maximal subgroups to depth 3, on chains to type P4_1 (76) and cell a,b,5c
      class 4      type P4_1 (76)  cell a,b,c  generators -y,x,z+1/4
      └─ k index 5  total 5  class 4      type P4_1 (76)  basis a,b,5c  cell a,b,5c  generators -y,x,z+5/4  # match
      Chains found: 1

      """
    expect run_command("--to P41 --to-cell a,b,5c --depth 3", input: "-y,x,z+1/4\n")
      == CommandResult { stdout: tree }
  })
}

test "with a cell and a depth, a step of index 5 may come first or last" with scenarios {
  with_tool(() => {
    tree = """
      Maximal subgroups to depth 2, on chains to type P2_1 (4) and cell a,b,5c
      class 4      type P4_1 (76)  cell a,b,c  generators -y,x,z+1/4
      ├─ t index 2  total 2  class 2      type P2_1 (4)  basis a,b,c  cell a,b,c  generators -x,-y,z+1/2
      │  └─ k index 5  total 10  class 2      type P2_1 (4)  basis a,b,5c  cell a,b,5c  generators -x,-y,z+5/2  # match
      └─ k index 5  total 5  class 4      type P4_1 (76)  basis a,b,5c  cell a,b,5c  generators -y,x,z+5/4
         └─ t index 2  total 10  class 2      type P2_1 (4)  basis a,b,c  cell a,b,5c  generators -x,-y,z+5/2  # match again
      Chains found: 2
      Subgroups found: 1

      """
    expect run_command("--to P2_1 --to-cell a,b,5c -d 2 --distinct -m 0", input: "-y,x,z+1/4\n")
      == CommandResult { stdout: tree }
  })
}

test "a cell that's beyond the limits has no chains, however large it is" with scenarios {
  with_tool(() => {
    edge = 1 << 40
    result =
      run_command("p41.txt {each("-d 30", "-i 1000000000")} --to-cell {edge}a,{edge}b,{edge}c")
    expect result.exit_code == 0
    expect result.stdout.lines()[2..] == ["Chains found: 0"]
  })
}

test "a generous index adds nothing where the depth leaves no room for a large step"
    with scenarios {
  with_tool(() => {
    (input, options, index, count) = each(
      (Example.pm_3m.generators, "--to Pnma --depth 4", 1000, 120),
      ("-x,-y,-z", "--to P1 --depth 1", 500, 1),
      ("-x,y+1/2,-z+1/2; -x,-y,-z", "--to P1 --depth 2", 1000, 3),
    )
    lines = run_command("{options} --index {index}", input: input).stdout.lines()
    expect lines.last() == "Chains found: {count}"
    expect lines[1..] == run_command(options, input: input).stdout.lines()[1..]
  })
}

test "a chain may go through a mirror image, by a step of index 5" with scenarios {
  with_tool(() => {
    tree = """
      Maximal subgroups to depth 2 and total index 10, on chains to type P6_5 (170)
      class 622    type P6_122 (178)  cell a,b,c  generators y,-x+y,z+5/6; -x,-x+y,-z+2/3
      ├─ t index 2  total 2  class 6      type P6_1 (169)  basis a,b,c  cell a,b,c  generators y,-x+y,z+5/6
      │  └─ k index 5  total 10  class 6      type P6_5 (170)  basis a,b,5c  cell a,b,5c  generators y,-x+y,z+5/6  # match
      ├─ k index 5  total 5  class 622    type P6_522 (179)  basis a,b,5c  cell a,b,5c  generators y,-x+y,z+5/6; -x,-x+y,-z+2/3
      │  └─ t index 2  total 10  class 6      type P6_5 (170)  basis a,b,c  cell a,b,5c  generators y,-x+y,z+5/6  # match
      ├─ k index 5  total 5  class 622    type P6_522 (179)  basis a,b,5c  cell a,b,5c  generators y,-x+y,z+5/6; -x,-x+y,-z+5/3
      │  └─ t index 2  total 10  class 6      type P6_5 (170)  basis a,b,c  cell a,b,5c  generators y,-x+y,z+5/6  # match
      ├─ k index 5  total 5  class 622    type P6_522 (179)  basis a,b,5c  cell a,b,5c  generators y,-x+y,z+5/6; -x,-x+y,-z+8/3
      │  └─ t index 2  total 10  class 6      type P6_5 (170)  basis a,b,c  cell a,b,5c  generators y,-x+y,z+5/6  # match
      ├─ k index 5  total 5  class 622    type P6_522 (179)  basis a,b,5c  cell a,b,5c  generators y,-x+y,z+5/6; -x,-x+y,-z+11/3
      │  └─ t index 2  total 10  class 6      type P6_5 (170)  basis a,b,c  cell a,b,5c  generators y,-x+y,z+5/6  # match
      └─ k index 5  total 5  class 622    type P6_522 (179)  basis a,b,5c  cell a,b,5c  generators y,-x+y,z+5/6; -x,-x+y,-z+14/3
         └─ t index 2  total 10  class 6      type P6_5 (170)  basis a,b,c  cell a,b,5c  generators y,-x+y,z+5/6  # match
      Chains found: 6

      """
    expect run_command("--to P6_5 -d 2 -i 10", input: "x-y,x,z+1/6; -y,-x,-z+5/6\n")
      == CommandResult { stdout: tree }
  })
}

test "the memory limit changes how much is reused, and never the tree" with scenarios {
  with_tool(() => {
    // P2_12_12_1 reaches P1 through each of its three P2_1s.
    expect run_command("--index 4 --stats", input: "-x+1/2,-y,z+1/2; -x,y+1/2,-z+1/2").stderr
      .starts_with("closures: 31 computed, 2 reused, ")

    roomy = run_command("p41.txt --depth 3")
    expect roomy.exit_code == 0
    for limit in ["0", "1000", "4K", "1G"] {
      expect run_command("p41.txt --depth 3 --memory {limit}") == roomy
    }

    expect run_command("p41.txt --memory 0 --stats").stderr
      == "closures: 4 computed, 0 reused, 0 bytes kept\n"
  })
}

test "the help gives the default memory limit" with scenarios {
  with_tool(() => {
    expect run_command("--help").stdout.contains("(64M by default)")
  })
}
