// Runs the whole program on several files (R20).
import server/scenarios { CommandResult, run_command }
import ../main { refusal, with_tool }
import ../samples { Header, bgn, iea, patched, with_delimiters, with_sets }

pub const monday = with_sets([
  "BGN*00*R1*20240115~RDR*RT*DM~BLI*UP*111*10~",
  "BGN*00*R2*20240115~RDR*RT~BLI*UP*222*5~",
]) + "\r\n"

pub const tuesday = with_delimiters(
  Header { control: "2" }.with_sets([
    "BGN*01*R1*20240116~", "BGN*00*R3*20240116~RDR*RT~BLI*VN*AB-2*1.5~",
  ]),
  element: "|",
  component: ":",
  terminator: "\n",
)

const wednesday = Header { control: "3" }.with_sets(["BGN*00*R4*20240117~RDR*RT~BLI*UP*111*X~"])

fn with_days(scene: fn()) {
  with_tool(() => {
    scenarios.write_file("mon.edi", monday)
    scenarios.write_file("tue.edi", tuesday)
    scenarios.write_file("wed.edi", wednesday)
    scenarios.write_file("blank.edi", " \r\n")
    scene()
  })
}

const credit = Header { control: "5" }.with_sets(["BGN*05*R1*20240115~RDR*CR~BLI*UP*111*3~"])

// Monday's item of R2, which no other notice changes.
const r2_line = "SHOP\tR2\t00\t2024-01-15\tUP\t222\t5\tEA\tRT\t\n"

test "returns and totals cover all the files, with standard input in its place" with scenarios {
  r3_line = "SHOP\tR3\t00\t2024-01-16\tVN\tAB-2\t1.5\tEA\tRT\t\n"
  with_days(() => {
    expect run_command("--open mon.edi tue.edi") == CommandResult { stdout: r2_line + r3_line }
    expect run_command("mon.edi --totals - tue.edi", input: credit)
      == CommandResult { stdout: "00\tRT\tEA\t3\t16.5\n05\tCR\tEA\t1\t3\n" }
  })
}

test "notices of one date go by the order in which their files are named" with scenarios {
  scrap = Header { control: "6" }.with_sets(["BGN*05*R1*20240115~RDR*SC~BLI*UP*111*7~"])
  stdout = r2_line + "SHOP\tR1\t05\t2024-01-15\tUP\t111\t3\tEA\tCR\t\n"
  with_tool(() => {
    scenarios.write_file("a.edi", credit)
    scenarios.write_file("b.edi", scrap)
    expect run_command("- b.edi a.edi --open", input: monday) == CommandResult { stdout }
  })
}

test "a fault names its file, and counts segments from that file's start" with scenarios {
  with_days(() => {
    scenarios.write_file("again.edi", monday)
    expect run_command("mon.edi tue.edi wed.edi")
      == refusal(1, "bad-element at segment 6 in wed.edi")
    expect run_command("--status mon.edi tue.edi again.edi")
      == refusal(1, "duplicate at segment 1 in again.edi")
  })
}

test "a file that lacks its IEA is blamed, and not the good file after it" with scenarios {
  cut_short = patched(with_sets(["{bgn}RDR*RT~BLI*UP*111*2~"]), iea, "")
  with_tool(() => {
    scenarios.write_file("mon.edi", cut_short)
    scenarios.write_file("tue.edi", Header { control: "2" }.with_sets(["BGN*01*R1*20240116~"]))
    expect run_command("--open mon.edi tue.edi") == refusal(1, "unclosed at segment 8 in mon.edi")
  })
}

test "a blank or missing file is reported ahead of a bad item in an earlier one" with scenarios {
  with_days(() => {
    expect run_command("wed.edi blank.edi tue.edi") == refusal(1, "empty-input in blank.edi")
    expect run_command("--open wed.edi teu.edi mon.edi") == refusal(3, "not-found in teu.edi")
  })
}

test "standard input may be named only once" with scenarios {
  with_days(() => {
    expect run_command("- mon.edi -", input: tuesday) == refusal(2, "usage")
  })
}

test "files that are named out of order don't undo a cancellation of the same date" with scenarios {
  thu = Header { control: "2" }.with_sets([
    "BGN*01*R1*20240115~",
    "BGN*00*R2*20240117~RDR*RT*DM~BLI*UP*111*3~",
    "BGN*01*R2*20240118~",
  ])
  wed = with_sets([
    "BGN*00*R1*20240115~RDR*RT*DM~BLI*UP*111*2~",
    "BGN*00*R2*20240115~RDR*RT*DM~BLI*UP*111*3~",
    "BGN*01*R2*20240116~",
    "BGN*01*R3*20240115~",
    "BGN*07*R3*20240116~RDR*RT*DM~BLI*UP*111*1~",
    "BGN*01*R4*20240115~",
    "BGN*00*R4*20240116~RDR*RT*DM~BLI*UP*111*4~",
    "BGN*05*R4*20240117~RDR*RT*DM~BLI*UP*111*6~",
  ])
  stdout = "SHOP\tR1\tunclear\t2024-01-15\t2\nSHOP\tR2\tcancelled\t2024-01-18\t4\n"
    + "SHOP\tR3\tcancelled\t2024-01-16\t2\nSHOP\tR4\topen\t2024-01-17\t3\n"
  with_tool(() => {
    scenarios.write_file("thu.edi", thu)
    scenarios.write_file("wed.edi", wed)
    expect run_command("--status thu.edi wed.edi") == CommandResult { stdout }
    expect run_command("--open thu.edi wed.edi") == refusal(1, "unclear at segment 4 in wed.edi")
  })
}

test "the first file that can't be read stops the run, before any pass" with scenarios {
  with_days(() => {
    expect run_command("blank.edi folder absent.edi") == refusal(3, "unreadable in folder")
    expect run_command("blank.edi absent.edi folder") == refusal(3, "not-found in absent.edi")
    expect run_command("folder ''") == refusal(3, "unreadable in folder")
  })
}

test "the unclear return that's reported is the first in input order, whatever its number"
    with scenarios {
  dispute = Header { control: "4" }.with_sets(["BGN*00*R9*20240117~", "BGN*00*R2*20240117~"])
  with_days(() => {
    scenarios.write_file("odd.edi", Header { control: "5" }.with_sets(["BGN*04*R1*20240116~"]))
    expect run_command("--open mon.edi - odd.edi", input: dispute)
      == refusal(1, "unclear at segment 7 in -")
    expect run_command("--open --totals odd.edi - mon.edi", input: dispute)
      == refusal(1, "unclear at segment 4 in odd.edi")
  })
}

test "a failure names its file as it was given, and is still one line" with scenarios {
  with_tool(() => {
    expect run_command("a.edi ./folder/b.edi") == refusal(1, "empty-input in ./folder/b.edi")
    expect run_command("a.edi 'café 1.edi'") == refusal(3, "not-found in café 1.edi")
    expect run_command("a.edi 'x\r\ny'") == refusal(3, `not-found in x\x0d\x0ay`)
  })
}
