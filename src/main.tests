// These tests run the real main on a simulated machine.
import server/scenarios { CommandResult, run_command }

const orchard = """
  plant,origin,parent 1,parent 2
  Gala,founder
  Red Delicious,founder
  F1,cross,Gala,Red Delicious
  F2,selfing,F1
  F3,selfing,F2
  Cutting A,clone,F1
  Cutting B,clone,F1
  Twin cross,cross,Cutting A,Cutting B
  Windfall,cross,Gala,?
  """

fn with_tool(scene: fn()) {
  scenarios.run(main, autostart: false, files: [("orchard.csv", orchard)], scene)
}

fn printed(stdout: Str) -> CommandResult { CommandResult { stdout } }

fn refused(exit_code: u8, message: Str) -> CommandResult {
  CommandResult { exit_code, stderr: "pedigree: {message}\n" }
}

test "kinship prints one fraction" with scenarios {
  with_tool(() => {
    expect run_command("kinship orchard.csv F3 Gala") == printed("1/4\n")
    expect run_command("kinship orchard.csv F3 F3") == printed("7/8\n")
    expect run_command("kinship orchard.csv 'Cutting A' 'Cutting B'") == printed("1/2\n")
    expect run_command("kinship orchard.csv Windfall F1") == printed("1/8\n")
    expect run_command("kinship orchard.csv Windfall 'Red Delicious'") == printed("0\n")
  })
}

test "inbreeding prints the named plants, or else all that are listed" with scenarios {
  with_tool(() => {
    expect run_command("inbreeding orchard.csv 'Twin cross' F3 F2 F3")
      == printed("Twin cross\t1/2\nF3\t3/4\nF2\t1/2\nF3\t3/4\n")
    expect run_command("inbreeding orchard.csv") == printed(
      "Gala\t0\nRed Delicious\t0\nF1\t0\nF2\t1/2\nF3\t3/4\nCutting A\t0\nCutting B\t0\n"
        + "Twin cross\t1/2\nWindfall\t0\n"
    )
    expect run_command("inbreeding -", input: "") == printed("")
    expect run_command("inbreeding - -- -a", input: "-a,selfing,?") == printed("-a\t1/2\n")
  })
}

test "a loop is rejected even if the question doesn't touch it" with scenarios {
  with_tool(() => {
    expect run_command("kinship - X X", input: "X,founder\nA,selfing,B\nB,clone,A\n")
      == refused(1, """
        standard input:2: "A" is its own ancestor:
          line 2: "A" comes from "B"
          line 3: "B" comes from "A"
        """)
  })
}

test "a failed run prints no answers" with scenarios {
  with_tool(() => {
    expect run_command("inbreeding orchard.csv F1 F9") == refused(1, `no plant is named "F9"`)
    expect run_command("kinship orchard.csv Gala '?'") == refused(1, `no plant is named "?"`)
    expect run_command("inbreeding -", input: [0xff])
      == refused(1, "standard input: the text isn't UTF-8")
    expect run_command("inbreeding lost.csv") == refused(2, "lost.csv: no such file or folder")
    expect run_command("kinship orchard.csv Gala").exit_code == 2
  })
}

test "the help shows the file's layout" with scenarios {
  with_tool(() => {
    expect run_command("--help").stdout.contains("NAME,cross,PARENT,PARENT")
  })
}
