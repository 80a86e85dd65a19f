// What the command refuses, with its messages and exit codes.
import server/scenarios { CommandResult, run_command }
import ../examples { Example }
import ../main { refusal, with_tool }

test "bad input is refused" with scenarios {
  with_tool(() => {
    expect run_command("", input: "x,y,z\nx,y")
      == refusal(1, "line 2: x,y: expected three coordinates, as in -y,x,z+1/2")
    expect run_command("", input: "-x,-y,z\n-y,x-y,z+0.333\n") == refusal(
      1,
      "line 2: -y,x-y,z+0.333: a decimal may not be exact, so write a fraction such as 1/3",
    )
    expect run_command("", input: "") == refusal(1, "there are no generators; for P1, write x,y,z")
    expect run_command("", input: "x,y,z+99999999999999999999")
      == refusal(1, "the numbers are too large for exact 64-bit arithmetic")
    expect run_command("p41.txt --cell a,b,99999999999999999999c")
      == refusal(1, "the numbers are too large for exact 64-bit arithmetic")
    expect run_command("", input: each("x+y,y,z", "-y,x,z; -y,x-y,z\n"))
      == refusal(1, "not a space group, since the rotations generate an infinite point group")
    expect run_command("p41.txt --depth 0") == refusal(2, "--depth must be at least 1 (see --help)")
    expect run_command("p41.txt --memory lots")
      == refusal(2, "--memory must be a size such as 64M (see --help)")
    expect run_command("p41.txt --memory=-1")
      == refusal(2, "--memory must be a size such as 64M (see --help)")
    expect run_command("missing") == refusal(2, "\"missing\": no such file or folder")
  })
}

test "a bad cell is a bad option, whatever the generators are" with scenarios {
  with_tool(() => {
    input = each("-x,-y,-z\n", "nonsense")
    expect run_command("--cell a,b,a+b", input: input)
      == refusal(2, "--cell: the three vectors lie in one plane, so the cell has no volume")
    expect run_command("--cell a,b,c+1/2", input: input)
      == refusal(2, "--cell: expected terms that end in a, b or c, such as a, -2b or +1/2c")
    expect run_command("--cell a,b", input: input)
      == refusal(2, "--cell: expected three vectors, as in 2a,a+b,c")
    expect run_command("--cell a,b,0.5c", input: input)
      == refusal(2, "--cell: a decimal may not be exact, so write a fraction such as 1/3")
    expect run_command("--cell a,b,1/0c", input: input)
      == refusal(2, "--cell: a fraction's denominator is zero")
  })
}

test "a type that isn't one of the 230 is a bad option, and so is a type with no limit"
    with scenarios {
  with_tool(() => {
    input = each(Example.pm_3m.generators, "nonsense")
    for name in ["Pbnm", "231", "0", "''"] {
      expect run_command("--to {name} -i 24", input: input) == refusal(
        2,
        "--to must be a standard setting's symbol, such as Pnma, or else give the number, from 1 to 230 (see --help)",
      )
    }

    expect run_command("--to Pnma", input: input)
      == refusal(2, "--to needs --depth, --index or --to-cell (see --help)")
  })
}

test "an underscore in the wrong place is refused as Pbnm is" with scenarios {
  with_tool(() => {
    quartz = "x-y,x,z+1/3; -y,-x,-z+2/3\n"
    expect run_command("--to {each("P3_12", "P6_22", "15_2")} --depth 2", input: quartz)
      == run_command("--to Pbnm --depth 2", input: quartz)
    expect run_command("--to P3_121 --depth 2", input: quartz).stdout.ends_with("Chains found: 6\n")
  })
}

test "a target's cell is refused as --cell is, whatever the generators are" with scenarios {
  with_tool(() => {
    input = each("-x,-y,-z\n", "nonsense")
    for cell in ["a,b,a+b", "a,b,c+1/2", "a,b", "a,b,0.5c", "a,b,1/0c"] {
      message = run_command("--cell {cell}").stderr.replace("--cell", "--to-cell")
      expect run_command("--to-cell {each("", "I:")}{cell}", input: input)
        == CommandResult { exit_code: 2, stderr: message }
    }

    expect run_command("--to-cell H:a,b,c", input: input)
      == refusal(2, "--to-cell: expected P, A, B, C, I, F or R before the colon")
  })
}

test "a target's cell is refused if it has a translation that the first group lacks"
    with scenarios {
  with_tool(() => {
    options = each(
      "--to-cell a,b,1/3c",
      "--to-cell a,b,1/2c",
      "--to-cell I:a,b,c",
      "--cell a,b,3c --to-cell 3a,3b,c",
    )
    expect run_command(options, input: "-y,x,z+9/4")
      == refusal(2, "--to-cell: it has a translation that the first group lacks")
  })
}

test "--distinct with no target is a bad option, whatever the generators are" with scenarios {
  with_tool(() => {
    expect run_command("--distinct {each("-d 2", "")}", input: each("-y,x,z+1/4\n", "nonsense"))
      == refusal(2, "--distinct needs --to or --to-cell (see --help)")
  })
}

test "a run that ends in an overflow prints neither count" with scenarios {
  with_tool(() => {
    plain = run_command("--to P1 -d 100", input: "x,y,z")
    expect plain.exit_code == 1 and plain.stdout.ends_with("  # match\n")
    expect run_command("--to P1 -d 100 --distinct", input: "x,y,z") == plain
  })
}
