// Searches for the real phases of perovskites, whose cubic form is Pm-3m.
import server/scenarios { CommandResult, run_command }
import ../examples { Example }
import ../main { with_tool }

fn run_on_perovskite(options: Str) -> CommandResult {
  run_command(options, input: Example.pm_3m.generators)
}

const distinct_pnma_tree = """
  Maximal subgroups to any depth, on chains to type Pnma (62) and cell 2a,2b,a+c
  class m-3m   type Pm-3m (221)  cell a,b,c  generators -y,x,z; -z,y,x; -x,-y,-z
  └─ t index 3  total 3  class 4/mmm  type P4/mmm (123)  basis a,b,c  cell a,b,c  generators -z,y,x; -x,-y,z; -x,-y,-z
     ├─ t index 2  total 6  class mmm    type Cmmm (65)  basis a,b,c  cell a,b,c  generators -x,y,-z; -z,-y,-x; -x,-y,-z
     │  ├─ k index 2  total 12  class mmm    type Cmcm (63)  basis a,2b,c  cell a,2b,c  generators -x,y+1,-z; -z,-y,-x; -x,-y,-z
     │  │  ├─ k index 2  total 24  class mmm    type Pnma (62)  basis 2a,b,a+c  cell 2a,2b,a+c  generators -x,y+1,-z; -z+1,-y,-x; -x,-y,-z  # match
     │  │  └─ k index 2  total 24  class mmm    type Pnma (62)  basis 2a,b,a+c  cell 2a,2b,a+c  generators -x,y+1,-z; -z+1,-y,-x; -x+1,-y,-z  # match
     │  ├─ k index 2  total 12  class mmm    type Cmcm (63)  basis a,2b,c  cell a,2b,c  generators -x,y+1,-z; -z,-y,-x; -x,-y+1,-z
     │  │  ├─ k index 2  total 24  class mmm    type Pnma (62)  basis 2a,b,a+c  cell 2a,2b,a+c  generators -x,y+1,-z; -z+1,-y,-x; -x,-y+1,-z  # match
     │  │  └─ k index 2  total 24  class mmm    type Pnma (62)  basis 2a,b,a+c  cell 2a,2b,a+c  generators -x,y+1,-z; -z+1,-y,-x; -x+1,-y+1,-z  # match
     │  ├─ k index 2  total 12  class mmm    type Cmcm (63)  basis a,2b,c  cell a,2b,c  generators -x,y+1,-z; -z,-y+1,-x; -x,-y,-z
     │  │  ├─ k index 2  total 24  class mmm    type Pnma (62)  basis 2a,b,a+c  cell 2a,2b,a+c  generators -x,y+1,-z; -z+1,-y+1,-x; -x,-y,-z  # match
     │  │  └─ k index 2  total 24  class mmm    type Pnma (62)  basis 2a,b,a+c  cell 2a,2b,a+c  generators -x,y+1,-z; -z+1,-y+1,-x; -x+1,-y,-z  # match
     │  ├─ k index 2  total 12  class mmm    type Cmcm (63)  basis a,2b,c  cell a,2b,c  generators -x,y+1,-z; -z,-y+1,-x; -x,-y+1,-z
     │  │  ├─ k index 2  total 24  class mmm    type Pnma (62)  basis 2a,b,a+c  cell 2a,2b,a+c  generators -x,y+1,-z; -z+1,-y+1,-x; -x,-y+1,-z  # match
     │  │  └─ k index 2  total 24  class mmm    type Pnma (62)  basis 2a,b,a+c  cell 2a,2b,a+c  generators -x,y+1,-z; -z+1,-y+1,-x; -x+1,-y+1,-z  # match
     │  ├─ k index 2  total 12  class mmm    type Imma (74)  basis 2a,a+b,a+c  cell 2a,a+b,a+c  generators -x+1,y,-z; -z,-y,-x; -x,-y,-z
     │  │  ├─ k index 2  total 24  class mmm    type Pnma (62)  basis a,-a+2b,c  cell 2a,2b,a+c  generators -x,y+1,-z; -z+1,-y+1,-x; -x,-y,-z  # match again
     │  │  └─ k index 2  total 24  class mmm    type Pnma (62)  basis a,-a+2b,c  cell 2a,2b,a+c  generators -x,y+1,-z; -z+1,-y+1,-x; -x+1,-y+1,-z  # match again
     │  ├─ k index 2  total 12  class mmm    type Imma (74)  basis 2a,a+b,a+c  cell 2a,a+b,a+c  generators -x+1,y,-z; -z,-y,-x; -x+1,-y,-z
     │  │  ├─ k index 2  total 24  class mmm    type Pnma (62)  basis a,-a+2b,c  cell 2a,2b,a+c  generators -x,y+1,-z; -z+1,-y+1,-x; -x+1,-y,-z  # match again
     │  │  └─ k index 2  total 24  class mmm    type Pnma (62)  basis a,-a+2b,c  cell 2a,2b,a+c  generators -x,y+1,-z; -z+1,-y+1,-x; -x,-y+1,-z  # match again
     │  ├─ k index 2  total 12  class mmm    type Imma (74)  basis 2a,a+b,a+c  cell 2a,a+b,a+c  generators -x+1,y,-z; -z+1,-y,-x; -x,-y,-z
     │  │  ├─ k index 2  total 24  class mmm    type Pnma (62)  basis a,-a+2b,c  cell 2a,2b,a+c  generators -x,y+1,-z; -z+1,-y,-x; -x,-y,-z  # match again
     │  │  └─ k index 2  total 24  class mmm    type Pnma (62)  basis a,-a+2b,c  cell 2a,2b,a+c  generators -x,y+1,-z; -z+1,-y,-x; -x+1,-y+1,-z  # match again
     │  ├─ k index 2  total 12  class mmm    type Imma (74)  basis 2a,a+b,a+c  cell 2a,a+b,a+c  generators -x+1,y,-z; -z+1,-y,-x; -x+1,-y,-z
     │  │  ├─ k index 2  total 24  class mmm    type Pnma (62)  basis a,-a+2b,c  cell 2a,2b,a+c  generators -x,y+1,-z; -z+1,-y,-x; -x+1,-y,-z  # match again
     │  │  └─ k index 2  total 24  class mmm    type Pnma (62)  basis a,-a+2b,c  cell 2a,2b,a+c  generators -x,y+1,-z; -z+1,-y,-x; -x,-y+1,-z  # match again
     │  ├─ k index 2  total 12  class mmm    type Pbam (55)  basis 2a,b,a+c  cell 2a,b,a+c  generators -x,y,-z; -z+1,-y,-x; -x,-y,-z
     │  │  ├─ k index 2  total 24  class mmm    type Pnma (62)  basis a,2b,c  cell 2a,2b,a+c  generators -x,y+1,-z; -z+1,-y,-x; -x,-y,-z  # match again
     │  │  ├─ k index 2  total 24  class mmm    type Pnma (62)  basis a,2b,c  cell 2a,2b,a+c  generators -x,y+1,-z; -z+1,-y,-x; -x,-y+1,-z  # match again
     │  │  ├─ k index 2  total 24  class mmm    type Pnma (62)  basis a,2b,c  cell 2a,2b,a+c  generators -x,y+1,-z; -z+1,-y+1,-x; -x,-y,-z  # match again
     │  │  └─ k index 2  total 24  class mmm    type Pnma (62)  basis a,2b,c  cell 2a,2b,a+c  generators -x,y+1,-z; -z+1,-y+1,-x; -x,-y+1,-z  # match again
     │  └─ k index 2  total 12  class mmm    type Pmmn (59)  basis 2a,b,a+c  cell 2a,b,a+c  generators -x,y,-z; -z+1,-y,-x; -x+1,-y,-z
     │     ├─ k index 2  total 24  class mmm    type Pnma (62)  basis a,2b,c  cell 2a,2b,a+c  generators -x,y+1,-z; -z+1,-y,-x; -x+1,-y,-z  # match again
     │     ├─ k index 2  total 24  class mmm    type Pnma (62)  basis a,2b,c  cell 2a,2b,a+c  generators -x,y+1,-z; -z+1,-y,-x; -x+1,-y+1,-z  # match again
     │     ├─ k index 2  total 24  class mmm    type Pnma (62)  basis a,2b,c  cell 2a,2b,a+c  generators -x,y+1,-z; -z+1,-y+1,-x; -x+1,-y,-z  # match again
     │     └─ k index 2  total 24  class mmm    type Pnma (62)  basis a,2b,c  cell 2a,2b,a+c  generators -x,y+1,-z; -z+1,-y+1,-x; -x+1,-y+1,-z  # match again
     ├─ k index 2  total 6  class 4/mmm  type P4/mbm (127)  basis 2a,b,a+c  cell 2a,b,a+c  generators -z,y,x; -x+1,-y,z; -x,-y,-z
     │  └─ t index 2  total 12  class mmm    type Pbam (55)  basis a,b,c  cell 2a,b,a+c  generators -x,y,-z; -z+1,-y,-x; -x,-y,-z
     │     ├─ k index 2  total 24  class mmm    type Pnma (62)  basis a,2b,c  cell 2a,2b,a+c  generators -x,y+1,-z; -z+1,-y,-x; -x,-y,-z  # match again
     │     ├─ k index 2  total 24  class mmm    type Pnma (62)  basis a,2b,c  cell 2a,2b,a+c  generators -x,y+1,-z; -z+1,-y,-x; -x,-y+1,-z  # match again
     │     ├─ k index 2  total 24  class mmm    type Pnma (62)  basis a,2b,c  cell 2a,2b,a+c  generators -x,y+1,-z; -z+1,-y+1,-x; -x,-y,-z  # match again
     │     └─ k index 2  total 24  class mmm    type Pnma (62)  basis a,2b,c  cell 2a,2b,a+c  generators -x,y+1,-z; -z+1,-y+1,-x; -x,-y+1,-z  # match again
     ├─ k index 2  total 6  class 4/mmm  type P4/nmm (129)  basis 2a,b,a+c  cell 2a,b,a+c  generators -z,y,x; -x+1,-y,z; -x+1,-y,-z
     │  └─ t index 2  total 12  class mmm    type Pmmn (59)  basis a,b,c  cell 2a,b,a+c  generators -x,y,-z; -z+1,-y,-x; -x+1,-y,-z
     │     ├─ k index 2  total 24  class mmm    type Pnma (62)  basis a,2b,c  cell 2a,2b,a+c  generators -x,y+1,-z; -z+1,-y,-x; -x+1,-y,-z  # match again
     │     ├─ k index 2  total 24  class mmm    type Pnma (62)  basis a,2b,c  cell 2a,2b,a+c  generators -x,y+1,-z; -z+1,-y,-x; -x+1,-y+1,-z  # match again
     │     ├─ k index 2  total 24  class mmm    type Pnma (62)  basis a,2b,c  cell 2a,2b,a+c  generators -x,y+1,-z; -z+1,-y+1,-x; -x+1,-y,-z  # match again
     │     └─ k index 2  total 24  class mmm    type Pnma (62)  basis a,2b,c  cell 2a,2b,a+c  generators -x,y+1,-z; -z+1,-y+1,-x; -x+1,-y+1,-z  # match again
     ├─ k index 2  total 6  class 4/mmm  type P4/mbm (127)  basis 2a,b,a+c  cell 2a,b,a+c  generators -z+1,y,x; -x,-y,z; -x,-y,-z
     │  └─ t index 2  total 12  class mmm    type Pbam (55)  basis a,b,c  cell 2a,b,a+c  generators -x,y,-z; -z+1,-y,-x; -x,-y,-z
     │     ├─ k index 2  total 24  class mmm    type Pnma (62)  basis a,2b,c  cell 2a,2b,a+c  generators -x,y+1,-z; -z+1,-y,-x; -x,-y,-z  # match again
     │     ├─ k index 2  total 24  class mmm    type Pnma (62)  basis a,2b,c  cell 2a,2b,a+c  generators -x,y+1,-z; -z+1,-y,-x; -x,-y+1,-z  # match again
     │     ├─ k index 2  total 24  class mmm    type Pnma (62)  basis a,2b,c  cell 2a,2b,a+c  generators -x,y+1,-z; -z+1,-y+1,-x; -x,-y,-z  # match again
     │     └─ k index 2  total 24  class mmm    type Pnma (62)  basis a,2b,c  cell 2a,2b,a+c  generators -x,y+1,-z; -z+1,-y+1,-x; -x,-y+1,-z  # match again
     └─ k index 2  total 6  class 4/mmm  type P4/nmm (129)  basis 2a,b,a+c  cell 2a,b,a+c  generators -z+1,y,x; -x,-y,z; -x+1,-y,-z
        └─ t index 2  total 12  class mmm    type Pmmn (59)  basis a,b,c  cell 2a,b,a+c  generators -x,y,-z; -z+1,-y,-x; -x+1,-y,-z
           ├─ k index 2  total 24  class mmm    type Pnma (62)  basis a,2b,c  cell 2a,2b,a+c  generators -x,y+1,-z; -z+1,-y,-x; -x+1,-y,-z  # match again
           ├─ k index 2  total 24  class mmm    type Pnma (62)  basis a,2b,c  cell 2a,2b,a+c  generators -x,y+1,-z; -z+1,-y,-x; -x+1,-y+1,-z  # match again
           ├─ k index 2  total 24  class mmm    type Pnma (62)  basis a,2b,c  cell 2a,2b,a+c  generators -x,y+1,-z; -z+1,-y+1,-x; -x+1,-y,-z  # match again
           └─ k index 2  total 24  class mmm    type Pnma (62)  basis a,2b,c  cell 2a,2b,a+c  generators -x,y+1,-z; -z+1,-y+1,-x; -x+1,-y+1,-z  # match again
  Chains found: 40
  Subgroups found: 8

  """

test "perovskite has 40 chains to the Pnma of one supercell" with scenarios {
  with_tool(() => {
    tree =
      distinct_pnma_tree.replace("# match again", "# match").trim_suffix("Subgroups found: 8\n")
    expect run_on_perovskite("--to Pnma --to-cell a+c,2b,-a+c") == CommandResult { stdout: tree }
  })
}

test "perovskite's 40 chains end at 8 subgroups" with scenarios {
  with_tool(() => {
    memory = each("", "-m 0")
    expect run_on_perovskite("--distinct --to Pnma --to-cell a+c,2b,-a+c {memory}")
      == CommandResult { stdout: distinct_pnma_tree }
  })
}

test "a target's cell may be centered" with scenarios {
  with_tool(() => {
    tree = """
      Maximal subgroups to depth 2, on chains to type I4/mcm (140) and cell 2a,a+b,a+c
      class m-3m   type Pm-3m (221)  cell a,b,c  generators -y,x,z; -z,y,x; -x,-y,-z
      ├─ t index 3  total 3  class 4/mmm  type P4/mmm (123)  basis a,b,c  cell a,b,c  generators -y,x,z; -x,y,-z; -x,-y,-z
      │  ├─ k index 2  total 6  class 4/mmm  type I4/mcm (140)  basis 2a,a+b,a+c  cell 2a,a+b,a+c  generators -y,x,z; -x,y,-z; -x+1,-y,-z  # match
      │  ├─ k index 2  total 6  class 4/mmm  type I4/mcm (140)  basis 2a,a+b,a+c  cell 2a,a+b,a+c  generators -y,x,z; -x+1,y,-z; -x,-y,-z  # match
      │  ├─ k index 2  total 6  class 4/mmm  type I4/mcm (140)  basis 2a,a+b,a+c  cell 2a,a+b,a+c  generators -y+1,x,z; -x,y,-z; -x,-y,-z  # match
      │  └─ k index 2  total 6  class 4/mmm  type I4/mcm (140)  basis 2a,a+b,a+c  cell 2a,a+b,a+c  generators -y+1,x,z; -x+1,y,-z; -x+1,-y,-z  # match
      ├─ t index 3  total 3  class 4/mmm  type P4/mmm (123)  basis a,b,c  cell a,b,c  generators -z,y,x; -x,-y,z; -x,-y,-z
      │  ├─ k index 2  total 6  class 4/mmm  type I4/mcm (140)  basis 2a,a+b,a+c  cell 2a,a+b,a+c  generators -z,y,x; -x,-y,z; -x+1,-y,-z  # match
      │  ├─ k index 2  total 6  class 4/mmm  type I4/mcm (140)  basis 2a,a+b,a+c  cell 2a,a+b,a+c  generators -z,y,x; -x+1,-y,z; -x,-y,-z  # match
      │  ├─ k index 2  total 6  class 4/mmm  type I4/mcm (140)  basis 2a,a+b,a+c  cell 2a,a+b,a+c  generators -z+1,y,x; -x,-y,z; -x,-y,-z  # match
      │  └─ k index 2  total 6  class 4/mmm  type I4/mcm (140)  basis 2a,a+b,a+c  cell 2a,a+b,a+c  generators -z+1,y,x; -x+1,-y,z; -x+1,-y,-z  # match
      ├─ t index 3  total 3  class 4/mmm  type P4/mmm (123)  basis a,b,c  cell a,b,c  generators x,-z,y; -x,-y,z; -x,-y,-z
      │  ├─ k index 2  total 6  class 4/mmm  type I4/mcm (140)  basis 2a,a+b,a+c  cell 2a,a+b,a+c  generators x,-z,y; -x,-y,z; -x+1,-y,-z  # match
      │  ├─ k index 2  total 6  class 4/mmm  type I4/mcm (140)  basis 2a,a+b,a+c  cell 2a,a+b,a+c  generators x,-z,y; -x+1,-y,z; -x,-y,-z  # match
      │  ├─ k index 2  total 6  class 4/mmm  type I4/mcm (140)  basis 2a,a+b,a+c  cell 2a,a+b,a+c  generators x+1,-z,y; -x,-y,z; -x,-y,-z  # match
      │  └─ k index 2  total 6  class 4/mmm  type I4/mcm (140)  basis 2a,a+b,a+c  cell 2a,a+b,a+c  generators x+1,-z,y; -x+1,-y,z; -x+1,-y,-z  # match
      ├─ k index 2  total 2  class m-3m   type Fm-3c (226)  basis 2a,a+b,a+c  cell 2a,a+b,a+c  generators -y,x,z; -z,y,x; -x+1,-y,-z
      │  ├─ t index 3  total 6  class 4/mmm  type I4/mcm (140)  basis a,b,c  cell 2a,a+b,a+c  generators -y,x,z; -x,y,-z; -x+1,-y,-z  # match
      │  ├─ t index 3  total 6  class 4/mmm  type I4/mcm (140)  basis a,b,c  cell 2a,a+b,a+c  generators -z,y,x; -x,-y,z; -x+1,-y,-z  # match
      │  └─ t index 3  total 6  class 4/mmm  type I4/mcm (140)  basis a,b,c  cell 2a,a+b,a+c  generators x,-z,y; -x,-y,z; -x+1,-y,-z  # match
      └─ k index 2  total 2  class m-3m   type Fm-3c (226)  basis 2a,a+b,a+c  cell 2a,a+b,a+c  generators -y+1,x,z; -z+1,y,x; -x,-y,-z
         ├─ t index 3  total 6  class 4/mmm  type I4/mcm (140)  basis a,b,c  cell 2a,a+b,a+c  generators -y+1,x,z; -x,y,-z; -x,-y,-z  # match
         ├─ t index 3  total 6  class 4/mmm  type I4/mcm (140)  basis a,b,c  cell 2a,a+b,a+c  generators -z+1,y,x; -x,-y,z; -x,-y,-z  # match
         └─ t index 3  total 6  class 4/mmm  type I4/mcm (140)  basis a,b,c  cell 2a,a+b,a+c  generators x+1,-z,y; -x,-y,z; -x,-y,-z  # match
      Chains found: 18

      """
    expect run_on_perovskite("--to 140 --to-cell I:a-b,a+b,2c -d 2 -m 0")
      == CommandResult { stdout: tree }
  })
}

test "a target's cell may be rhombohedral" with scenarios {
  with_tool(() => {
    tree = """
      Maximal subgroups to any depth, on chains to type R-3c (167) and cell 2a,a+b,a+c
      class m-3m   type Pm-3m (221)  cell a,b,c  generators -y,x,z; -z,y,x; -x,-y,-z
      ├─ t index 4  total 4  class -3m    type R-3m (166)  basis a,b,c  cell a,b,c  generators -y,-z,x; -x,z,y; -x,-y,-z
      │  ├─ k index 2  total 8  class -3m    type R-3c (167)  basis 2a,a+b,a+c  cell 2a,a+b,a+c  generators -y,-z,x; -x,z,y; -x+1,-y,-z  # match
      │  └─ k index 2  total 8  class -3m    type R-3c (167)  basis 2a,a+b,a+c  cell 2a,a+b,a+c  generators -y,-z,x; -x+1,z,y; -x,-y,-z  # match
      ├─ t index 4  total 4  class -3m    type R-3m (166)  basis a,b,c  cell a,b,c  generators -y,z,-x; -x,-z,-y; -x,-y,-z
      │  ├─ k index 2  total 8  class -3m    type R-3c (167)  basis 2a,a+b,a+c  cell 2a,a+b,a+c  generators -y,z,-x; -x,-z,-y; -x+1,-y,-z  # match
      │  └─ k index 2  total 8  class -3m    type R-3c (167)  basis 2a,a+b,a+c  cell 2a,a+b,a+c  generators -y,z,-x; -x+1,-z,-y; -x,-y,-z  # match
      ├─ t index 4  total 4  class -3m    type R-3m (166)  basis a,b,c  cell a,b,c  generators -z,x,-y; -x,z,y; -x,-y,-z
      │  ├─ k index 2  total 8  class -3m    type R-3c (167)  basis 2a,a+b,a+c  cell 2a,a+b,a+c  generators -z,x,-y; -x,z,y; -x+1,-y,-z  # match
      │  └─ k index 2  total 8  class -3m    type R-3c (167)  basis 2a,a+b,a+c  cell 2a,a+b,a+c  generators -z,x,-y; -x+1,z,y; -x,-y,-z  # match
      ├─ t index 4  total 4  class -3m    type R-3m (166)  basis a,b,c  cell a,b,c  generators z,x,y; -x,-z,-y; -x,-y,-z
      │  ├─ k index 2  total 8  class -3m    type R-3c (167)  basis 2a,a+b,a+c  cell 2a,a+b,a+c  generators z,x,y; -x,-z,-y; -x+1,-y,-z  # match
      │  └─ k index 2  total 8  class -3m    type R-3c (167)  basis 2a,a+b,a+c  cell 2a,a+b,a+c  generators z,x,y; -x+1,-z,-y; -x,-y,-z  # match
      ├─ k index 2  total 2  class m-3m   type Fm-3c (226)  basis 2a,a+b,a+c  cell 2a,a+b,a+c  generators -y,x,z; -z,y,x; -x+1,-y,-z
      │  ├─ t index 4  total 8  class -3m    type R-3c (167)  basis a,b,c  cell 2a,a+b,a+c  generators -y,-z,x; -x,z,y; -x+1,-y,-z  # match again
      │  ├─ t index 4  total 8  class -3m    type R-3c (167)  basis a,b,c  cell 2a,a+b,a+c  generators -y,z,-x; -x,-z,-y; -x+1,-y,-z  # match again
      │  ├─ t index 4  total 8  class -3m    type R-3c (167)  basis a,b,c  cell 2a,a+b,a+c  generators -z,x,-y; -x,z,y; -x+1,-y,-z  # match again
      │  └─ t index 4  total 8  class -3m    type R-3c (167)  basis a,b,c  cell 2a,a+b,a+c  generators z,x,y; -x,-z,-y; -x+1,-y,-z  # match again
      └─ k index 2  total 2  class m-3m   type Fm-3c (226)  basis 2a,a+b,a+c  cell 2a,a+b,a+c  generators -y+1,x,z; -z+1,y,x; -x,-y,-z
         ├─ t index 4  total 8  class -3m    type R-3c (167)  basis a,b,c  cell 2a,a+b,a+c  generators -y,-z,x; -x+1,z,y; -x,-y,-z  # match again
         ├─ t index 4  total 8  class -3m    type R-3c (167)  basis a,b,c  cell 2a,a+b,a+c  generators -y,z,-x; -x+1,-z,-y; -x,-y,-z  # match again
         ├─ t index 4  total 8  class -3m    type R-3c (167)  basis a,b,c  cell 2a,a+b,a+c  generators -z,x,-y; -x+1,z,y; -x,-y,-z  # match again
         └─ t index 4  total 8  class -3m    type R-3c (167)  basis a,b,c  cell 2a,a+b,a+c  generators z,x,y; -x+1,-z,-y; -x,-y,-z  # match again
      Chains found: 16
      Subgroups found: 8

      """
    result =
      run_on_perovskite("--to R-3c --to-cell R:-a+b,-b+c,2a+2b+2c --distinct --memory 0 --stats")
    expect result.exit_code == 0
    expect result.stdout == tree
    expect result.stderr.ends_with(" computed, 0 reused, 0 bytes kept\n")
  })
}
