// These tests run the real main on a simulated machine, with files that are written by hand.
// drawn_files.tests does the same with drawn ones.
import server/scenarios { CommandResult, run_command }

const orchard = """
  plant,origin,parent 1,parent 2
  Gala,founder
  Red Delicious,founder
  F1,cross,Gala,Red Delicious
  F2,selfing,F1
  F3,selfing,F2
  Cutting A,clone,F1
  Cutting B,clone,F1
  Twin cross,cross,Cutting A,Cutting B
  Windfall,cross,Gala,?
  """

pub fn with_tool(scene: fn()) {
  scenarios.run(main, autostart: false, files: [("orchard.csv", orchard)], scene)
}

pub fn printed(stdout: Str) -> CommandResult { CommandResult { stdout } }

pub fn refused(exit_code: u8, message: Str) -> CommandResult {
  CommandResult { exit_code, stderr: "pedigree: {message}\n" }
}

test "kinship prints one fraction" with scenarios {
  with_tool(() => {
    expect run_command("kinship orchard.csv F3 Gala") == printed("1/4\n")
    expect run_command("kinship orchard.csv F3 F3") == printed("7/8\n")
    expect run_command("kinship orchard.csv 'Cutting A' 'Cutting B'") == printed("1/2\n")
    expect run_command("kinship orchard.csv Windfall F1") == printed("1/8\n")
    expect run_command("kinship orchard.csv Windfall 'Red Delicious'") == printed("0\n")
  })
}

test "inbreeding prints the named plants, or else all that are listed" with scenarios {
  with_tool(() => {
    expect run_command("inbreeding orchard.csv 'Twin cross' F3 F2 F3")
      == printed("Twin cross\t1/2\nF3\t3/4\nF2\t1/2\nF3\t3/4\n")
    expect run_command("inbreeding orchard.csv") == printed(
      "Gala\t0\nRed Delicious\t0\nF1\t0\nF2\t1/2\nF3\t3/4\nCutting A\t0\nCutting B\t0\n"
        + "Twin cross\t1/2\nWindfall\t0\n"
    )
    expect run_command("inbreeding -", input: "") == printed("")
    expect run_command("inbreeding - -- -a", input: "-a,selfing,?") == printed("-a\t1/2\n")
  })
}

test "a loop is rejected even if the question doesn't touch it" with scenarios {
  with_tool(() => {
    expect run_command("kinship - X X", input: "X,founder\nA,selfing,B\nB,clone,A\n")
      == refused(1, """
        standard input:2: "A" is its own ancestor:
          line 2: "A" comes from "B"
          line 3: "B" comes from "A"
        """)
  })
}

test "a failed run prints no answers" with scenarios {
  with_tool(() => {
    expect run_command("inbreeding orchard.csv F1 F9") == refused(1, `no plant is named "F9"`)
    expect run_command("kinship orchard.csv Gala '?'") == refused(1, `no plant is named "?"`)
    expect run_command("inbreeding -", input: [0xff])
      == refused(1, "standard input: the text isn't UTF-8")
    expect run_command("inbreeding lost.csv") == refused(2, "lost.csv: no such file or folder")
    expect run_command("kinship lost.csv A B") == refused(2, "lost.csv: no such file or folder")
    expect run_command("kinship orchard.csv Gala").exit_code == 2
  })
}

test "a mistake in a file is reported with the file's name" with scenarios {
  with_tool(() => {
    scenarios.write_file("twice.csv", "A,founder\nA,founder")
    expect run_command("inbreeding twice.csv")
      == refused(1, `twice.csv:2: "A" is already listed on line 1`)
  })
}

test "a repeat is reported when two exports are joined, each with a byte-order mark"
    with scenarios {
  with_tool(() => {
    joined = "\u{feff}Gala,founder\nF1,cross,Gala,?\n" + "\u{feff}Gala,selfing,?\n"
    expect run_command("inbreeding -", input: joined)
      == refused(1, `standard input:3: "Gala" is already listed on line 1`)
  })
}

test "an accent that's typed as one character or as two is the same name" with scenarios {
  with_tool(() => {
    (one, two) = ("S\u{fc}d", "Su\u{308}d")
    family = "{one},founder\nX,cross,{one},{two}\n"
    expect run_command("inbreeding - X", input: family + "{two},founder")
      == refused(1, "standard input:3: \"{one}\" is already listed on line 1")
    expect run_command("inbreeding - X {two}", input: family) == printed("X\t1/2\n{one}\t0\n")
  })
}

test "a direction mark in a name is ignored, and an override is refused by its code"
    with scenarios {
  pasted = "Gala,founder\nSport\u{200f},clone,Gala\u{200e}\nS,cross,\u{200f}Gala,Sport\nT,selfing,S\u{61c}\n"
  with_tool(() => {
    expect run_command("inbreeding -", input: pasted)
      == printed("Gala\t0\nSport\u{200f}\t0\nS\t1/2\nT\t3/4\n")
    expect run_command("inbreeding -", input: "Gala,founder\nS,selfing,\u{202e}Gala\n") == refused(
      1,
      "standard input:2: a cell has a tab, a line break or another control character (U+202E)",
    )
  })
}

test "a repeat in another spelling is reported, though another plant is asked about"
    with scenarios {
  input = "S\u{fc}d 1,founder\nX,selfing,?\nSu\u{308}d\u{a0}1,pure\n"
  with_tool(() => {
    expect run_command("inbreeding - X", input)
      == refused(1, "standard input:3: \"S\u{fc}d 1\" is already listed on line 1")
  })
}

test "a spreadsheet's export is read, but not one with semicolons" with scenarios {
  export = "\u{feff}Plant,Origin,Mother,Father,Count\r\n\"Cox, red\",FOUNDER,,,\r\n,,,,\r\n"
    + " S3 , Selfing , \"Cox, red\" ,,003\r\nBack,cross,S3,\"Cox, red\",\r\n"
  with_tool(() => {
    expect run_command("inbreeding -", input: export)
      == printed("Cox, red\t0\nS3\t7/8\nBack\t1/2\n")
    scenarios.write_file("p.csv", "plant;origin;parent\nA;founder;\nB;selfing;A\n")
    expect run_command("inbreeding p.csv")
      == refused(1, "p.csv:1: expected a plant's name, a comma and its origin")
    scenarios.write_file("p.csv", "")
    expect run_command("inbreeding p.csv") == printed("")
  })
}

test "a plant that's crossed with itself is as inbred as a cross of its clones" with scenarios {
  input = "-7,selfing,?\nA,clone,-7\nB,clone,A\nTwins,cross,A,B\nSame,cross,-7,-7\n"
  with_tool(() => {
    expect run_command("inbreeding - -- -7 Twins Same", input)
      == printed("-7\t1/2\nTwins\t3/4\nSame\t3/4\n")
  })
}

test "the help shows the file's layout" with scenarios {
  with_tool(() => {
    help = run_command("--help").stdout
    for row in [
      "NAME,pure", "NAME,cross,PARENT,PARENT", "NAME,backcross,PLANT,RECURRENT,COUNT",
      "NAME,selfing,PARENT,,COUNT", "NAME,doubled,PARENT",
    ] {
      expect help.contains(row)
    }
  })
}

// ## Headers

const ran_into_header = "a row ran into the header (look for a missing line end or a stray quote)"

test "a header that has swallowed plants is refused" with scenarios {
  with_tool(() => {
    scenarios.write_file(
      "p.csv",
      "plant,origin,parent 1,parent 2Wild,founder\nGala,founder\nS,selfing,Gala\n",
    )
    expect run_command("mates p.csv S") == refused(1, "p.csv:1: {ran_into_header}")
    scenarios.write_file("p.csv", "\nplant,origin,\"notes\nA, Pure \nB,founder x\"\nC,founder\n")
    expect run_command("inbreeding p.csv") == refused(1, "p.csv:2: {ran_into_header}")
    scenarios.write_file(
      "p.csv",
      "plant,origin,parent 1,parent 2\u{2028}A,founder\u{2028}B,pure\u{2028}",
    )
    expect run_command("inbreeding p.csv") == refused(1, "p.csv:1: {ran_into_header}")
  })
}

const swapped_columns =
  "the recurrent parent goes in the fourth cell: NAME,backcross,PLANT,RECURRENT,COUNT"

test "a header that puts the recurrent parent third is refused" with scenarios {
  swapped =
    "plant,origin,Recurrent parent,donor,count\nElite,pure\nDonor,pure\nX,backcross,Elite,Donor,3\n"
  wrapped = "clone,origin,Non-recurrent parent,\"Recurrent\nparent\",\"Selfing\ngenerations\","
    + "\"notes (cross, selfing)\"\nElite,pure\nDonor,pure\nX,backcross,Donor,Elite,3"
  with_tool(() => {
    scenarios.write_file("p.csv", swapped)
    expect run_command("kinship p.csv X Elite") == refused(1, "p.csv:1: {swapped_columns}")
    expect run_command("kinship - X Elite", input: wrapped) == printed("7/8\n")
  })
}

// ## Inbred lines

test "each doubled haploid is a separate draw from its parent" with scenarios {
  input = """
    DH1,doubled,F1
    DH2,doubled,F1
    F1,cross,A,B
    A,pure
    B,founder
    Cutting,clone,DH1
    Sisters,cross,DH1,DH2
    Twins,cross,DH1,Cutting
    Back to A,cross,DH1,A
    Back to B,cross,DH1,B
    Stray,doubled,?
    """

  with_tool(() => {
    expect run_command("inbreeding -", input) == printed(
      "DH1\t1\nDH2\t1\nF1\t0\nA\t1\nB\t0\nCutting\t1\nSisters\t1/2\nTwins\t1\n"
        + "Back to A\t1/2\nBack to B\t1/4\nStray\t1\n"
    )
  })
}

test "pure lines are backcrossed and selfed for several generations in one row" with scenarios {
  input = """
    plant,origin,parent 1,parent 2,generations
    Elite,pure,,,
    Donor,Pure,,,
    F1,cross,Elite,Donor,
    BC1,cross,F1,Elite,
    BC3,backcross,F1,Elite,3
    BC3F4,selfing,BC3,,3
    F6,selfing,F1,,5
    Seed stock,selfing,Elite,,100
    """

  with_tool(() => {
    expect run_command("inbreeding -", input) == printed(
      "Elite\t1\nDonor\t1\nF1\t0\nBC1\t1/2\nBC3\t7/8\nBC3F4\t63/64\nF6\t31/32\nSeed stock\t1\n"
    )
    expect run_command(
      "kinship - D B",
      input: "A,founder\nB,cross,A,?\nC,backcross,B,A,2\nD,doubled,C",
    ) == printed("5/16\n")
  })
}

test "two rows with the same parents and count share none of their generations" with scenarios {
  selfed = """
    A,pure
    B,pure
    F1,cross,A,B
    L1,selfing,F1,,4
    L2,selfing,F1,,4
    F4,selfing,F1,,3
    M1,selfing,F4,,1
    M2,selfing,F4
    Apart,cross,L1,L2
    Close,cross,M1,M2
    """

  backcrossed = """
    A,founder
    Once,backcross,A,?
    Thrice,backcross,A,?,3
    Again,backcross,A,?,3
    Both,cross,Thrice,Again
    Old line,selfing,?,,70
    """

  with_tool(() => {
    expect run_command("inbreeding - L1 M1 Apart Close", input: selfed)
      == printed("L1\t15/16\nM1\t15/16\nApart\t1/2\nClose\t15/16\n")
    expect run_command("inbreeding -", input: backcrossed) == printed(
      "A\t0\nOnce\t0\nThrice\t3/8\nAgain\t3/8\nBoth\t1/128\n"
        + "Old line\t1180591620717411303423/1180591620717411303424\n"
    )
  })
}

test "a count that's misplaced or too large is reported" with scenarios {
  with_tool(() => {
    expect run_command("inbreeding -", input: "12,founder\n15,founder\nX,selfing,12,15\n")
      == refused(
        1,
        "standard input:3: a selfing has one parent (a count goes in the fifth cell: NAME,selfing,PARENT,,COUNT)",
      )
    expect run_command("inbreeding -", input: "A,pure\nB,selfing,A,,100\nC,backcross,B,A,101\n")
      == refused(1, `standard input:3: "101" isn't a count: write a whole number from 1 to 100`)
  })
}

// ## Mates

const relatives = """
  plant,origin,parent 1,parent 2
  Gala,founder
  Sport,clone,Gala
  Seedling,cross,Gala,Wild crab
  Wild crab,founder
  Back,cross,Seedling,Gala
  Open,cross,Seedling,?
  """

test "mates prints the other plants, least related first" with scenarios {
  with_tool(() => {
    scenarios.write_file("p.csv", relatives)
    all = printed("Wild crab\t0\nOpen\t1/8\nSeedling\t1/4\nBack\t3/8\nSport\t1/2\n")
    expect run_command("mates p.csv Gala") == all
    expect run_command("mates p.csv Gala --top 1000000") == all
    expect run_command("mates - Gala --top 2", input: relatives)
      == printed("Wild crab\t0\nOpen\t1/8\n")
    expect run_command("mates - Only", input: "Only,selfing,?,,5\n") == printed("")
  })
}

test "a candidate counts once, and the plant itself never does" with scenarios {
  with_tool(() => {
    expect run_command("mates - Gala Sport Gala Seedling Back Seedling", input: relatives)
      == printed("Seedling\t1/4\nBack\t3/8\nSport\t1/2\n")
    expect run_command("mates - Gala Gala", input: relatives) == printed("")
    expect run_command("mates - Gala 'Wild  crab' 'Wild crab' ' Gala'", input: relatives)
      == printed("Wild crab\t0\n")
    expect run_command("mates - A 'B 1'", input: "A,pure\nB  1,clone,A") == printed("B  1\t1\n")
  })
}

test "a few mates are ranked across lines that go at different paces" with scenarios {
  input =
    "a0,founder\nb0,founder\na1,selfing,a0,,5\nb1,cross,b0,a1\na2,selfing,a1,,5\nb2,cross,b1,a2\n"
      + "a3,selfing,a2,,5\nb3,cross,b2,a3\nZ,selfing,a3,,100\n"
  with_tool(() => {
    expect run_command("mates - b3 a3 b3 Z b0 a0 a3 --top 3", input)
      == printed("b0\t1/16\na0\t7/16\nZ\t114415/131072\n")
  })
}

test "ten mates are printed if no number is given" with scenarios {
  rows = List.filled_by(12, n => "G{n + 1},cross,G{n},?\n")
  with_tool(() => {
    expect run_command("mates - G0", input: "G0,founder\n" + rows.join("")) == printed(
      "G12\t1/8192\nG11\t1/4096\nG10\t1/2048\nG9\t1/1024\nG8\t1/512\nG7\t1/256\nG6\t1/128\n"
        + "G5\t1/64\nG4\t1/32\nG3\t1/16\n"
    )
  })
}

test "eleven named candidates are ranked, and the ten least related are printed" with scenarios {
  input = """
    Elite,pure
    Donor,pure
    Wild,founder
    Other,founder
    F1,cross,Elite,Donor
    X,cross,F1,Elite
    F2,selfing,F1
    DH,doubled,F1
    BC2,backcross,F1,Elite,2
    Back,backcross,F1,Donor,2
    Cutting,clone,X
    Child,cross,X,?
    Open,cross,Donor,?
    """

  with_tool(() => {
    expect run_command("mates - X Elite Donor F1 F2 DH BC2 Back Cutting Child Open Wild", input)
      == printed(
        "Wild\t0\nOpen\t1/8\nDonor\t1/4\nBack\t5/16\nChild\t3/8\nDH\t1/2\nF1\t1/2\nF2\t1/2\n"
          + "BC2\t11/16\nCutting\t3/4\n"
      )
  })
}

test "mates are ranked by differences that a float would lose" with scenarios {
  input = """
    Elite,pure
    Donor,pure
    F1,cross,Elite,Donor
    A,backcross,F1,Elite,66
    B,backcross,F1,Elite,70
    C,backcross,F1,Elite,64
    D,backcross,F1,Elite,68
    """

  with_tool(() => {
    expect run_command("mates - Elite --top 4", input) == printed(
      "Donor\t0\nF1\t1/2\nC\t36893488147419103231/36893488147419103232\n"
        + "A\t147573952589676412927/147573952589676412928\n"
    )
  })
}

test "mates that tie go by name, whatever order they're listed or named in" with scenarios {
  rows: List<Text> = ["a,pure", "L2,pure", "Mine,pure", "\u{200b}L10,pure", "Z,pure"]
  expected = printed("\u{200b}L10\t0\nL2\t0\nZ\t0\n")
  with_tool(() => {
    for input in [rows.join("\n"), rows.reversed().join("\n")] {
      expect run_command("mates - Mine --top 3", input) == expected
      expect run_command("mates - Mine Z a L2 L10 --top 3", input) == expected
    }
  })
}

test "a plant or a candidate that isn't listed is reported, even past the top" with scenarios {
  with_tool(() => {
    for names in ["Gala Open Fuji --top 1", "Fuji", "Fuji Fuji", "Fuji Gala"] {
      expect run_command("mates - {names}", input: relatives)
        == refused(1, `no plant is named "Fuji"`)
    }

    expect run_command("mates - Gala '?'", input: relatives) == refused(1, `no plant is named "?"`)
    expect run_command("mates lost.csv Gala") == refused(2, "lost.csv: no such file or folder")
  })
}

test "--top takes a whole number from 1 to a million" with scenarios {
  with_tool(() => {
    for top in [
      "0", "-1", "1000001", "99999999999999999999", "1.5", "1e3", "0x10", "ten", "''", "",
    ] {
      result = run_command("mates - Gala --top {top}", input: relatives)
      expect result.exit_code == 2 and result.stdout == "" and result.stderr.contains("--top")
    }
  })
}

test "the last --top counts, and may have a sign and leading zeros" with scenarios {
  input = "Mine,pure\na,pure\nL2,pure\nZ,pure\nL10,pure\n"
  with_tool(() => {
    expect run_command("mates - Mine --top 1 --top +003", input) == printed("L10\t0\nL2\t0\nZ\t0\n")
  })
}

test "the help tells of mates" with scenarios {
  with_tool(() => {
    help = run_command("--help").stdout
    expect help.contains("mates FILE PLANT [CANDIDATES...]") and help.contains("--top N")
    expect run_command("mates --help").stdout.contains("--top N")
  })
}
