// Runs the whole program with --open and --status (R16 to R19).
import server/scenarios { CommandResult, run_command }
import ../main { refusal, with_tool }
import ../model
import ../samples { Header, bgn, patched, with_delimiters, with_sets }
import ./comparisons { modeled }

// RMA1 is replaced, RMA2 and RMA0 are cancelled, and only a test cancels RMA3.
const week = with_sets([
  "BGN*00*RMA1*20240115~RDR*RT*DM~BLI*UP*111*10~BLI*UP*112*1~",
  "BGN*00*RMA2*20240115~RDR*RT~BLI*UP*222*5~",
  "BGN*00*RMA3*20240115~RDR*RT~BLI*UP*333*2~BLI*VN*AB-2*1.5*LB~RDR*SC~",
])
  + Header { control: "2" }.with_sets([
    "BGN*05*RMA1*20240116~RDR*RT*DM~BLI*UP*111*8~",
    "BGN*01*RMA2*20240116~",
    "BGN*01*RMA0*20240116~RDR*RT~BLI*UP*999*4~",
  ])
  + Header { control: "3", usage: "T" }.with_sets([
    "BGN*00*TEST*20240117~RDR*RT~BLI*UP*111*99~", "BGN*01*RMA3*20240117~",
  ])

// Y and Z end unclear. X was unclear too, until it was replaced.
const muddle = with_sets([
  "BGN*00*X*20240115~RDR*RT~BLI*UP*1*1~",
  "BGN*00*X*20240116~RDR*RT~BLI*UP*1*2~",
  "BGN*00*Y*20240115~RDR*RT~BLI*UP*2*1~",
  "BGN*00*Y*20240115~RDR*SC~BLI*UP*2*1~",
  "BGN*04*Z*20240110~",
  "BGN*05*X*20240117~",
  "BGN*04*Y*20240118~",
])

test "--status gives each return's state, latest date and number of notices" with scenarios {
  of_week = "SHOP\tRMA1\topen\t2024-01-16\t2\nSHOP\tRMA2\tcancelled\t2024-01-16\t2\n"
    + "SHOP\tRMA3\topen\t2024-01-15\t1\nSHOP\tRMA0\tcancelled\t2024-01-16\t1\n"
  of_muddle = "SHOP\tX\topen\t2024-01-17\t3\nSHOP\tY\tunclear\t2024-01-18\t3\n"
    + "SHOP\tZ\tunclear\t2024-01-10\t1\n"
  with_tool(() => {
    expect run_command("--status", input: week) == CommandResult { stdout: of_week }
    expect run_command("--status -", input: muddle) == CommandResult { stdout: of_muddle }
  })
}

test "--status has no totals" with scenarios {
  with_tool(() => {
    expect run_command("--status --totals", input: week) == refusal(2, "usage")
  })
}

test "--open lists and totals only what hasn't been replaced, cancelled or sent as a test"
    with scenarios {
  items = "SHOP\tRMA3\t00\t2024-01-15\tUP\t333\t2\tEA\tRT\t\n"
    + "SHOP\tRMA3\t00\t2024-01-15\tVN\tAB-2\t1.5\tLB\tSC\t\n"
    + "SHOP\tRMA1\t05\t2024-01-16\tUP\t111\t8\tEA\tRT\tDM\n"
  rows = "RT\tEA\t2\t10\nSC\tLB\t1\t1.5\n"
  with_tool(() => {
    scenarios.write_file("week.edi", week)
    expect run_command("week.edi --open") == CommandResult { stdout: items }
    expect run_command("--totals --open", input: week) == CommandResult { stdout: rows }
  })
}

test "resends, copies and other senders change nothing, and only a replacement reopens"
    with scenarios {
  repeats = with_sets([
    "BGN*05*A*20240120~RDR*CR~BLI*UP*1*3~",
    "BGN*00*A*20240115~RDR*RT~BLI*UP*1*9~",
    "BGN*00*B*20240115~RDR*RT*DM~BLI*UP*2*2~",
    "BGN*00*B*20240116~N1*ST*DEPOT~BLI*UP*2*02.0*EA~RDR*RT*DM~",
    "BGN*00*C*20240115~RDR*RT~BLI*UP*3*1~",
    "BGN*01*C*20240115~",
    "BGN*05*C*20240115~RDR*RT~BLI*UP*3*6~",
    "BGN*07*D*20240115~RDR*RT~BLI*UP*4*4~",
    "BGN*07*A*20240121~RDR*RT~BLI*UP*1*9~",
  ])
  others = Header { sender_qualifier: "01" }.with_sets(["BGN*01*A*20240125~"])
    + Header { sender: "MART" }.with_sets(["BGN*01*B*20240125~"])
  of_repeats = "SHOP\tA\t05\t2024-01-20\tUP\t1\t3\tEA\tCR\t\n"
    + "SHOP\tB\t00\t2024-01-15\tUP\t2\t2\tEA\tRT\tDM\n"
    + "SHOP\tC\t05\t2024-01-15\tUP\t3\t6\tEA\tRT\t\n"
    + "SHOP\tD\t07\t2024-01-15\tUP\t4\t4\tEA\tRT\t\n"
  not_replaced = patched(repeats, "BGN*05*C", "BGN*00*C")
  with_tool(() => {
    expect run_command("--open", input: repeats + others) == CommandResult { stdout: of_repeats }
    expect run_command("--open", input: not_replaced + others)
      == refusal(1, "unclear at segment 33")
  })
}

test "--open fails at the notice that turned a return unclear, with --totals too" with scenarios {
  with_tool(() => {
    expect run_command("--open", input: muddle) == refusal(1, "unclear at segment 19")
    expect run_command("--open --totals", input: muddle) == refusal(1, "unclear at segment 19")
  })
}

test "a bad item in a test stops the run, ahead of an earlier unclear return" with scenarios {
  input = with_sets(["BGN*04*R1*20240115~"])
    + Header { control: "2", usage: "T" }.with_sets(["BGN*00*R2*20240115~BLI*UP*1*1~"])
  with_tool(() => {
    expect run_command("--open --totals", input: input)
      == refusal(1, "no-disposition at segment 12")
  })
}

test "a bad item in a cancellation stops the run" with scenarios {
  input = with_sets(["{bgn}RDR*RT~BLI*UP*111*2~", "BGN*01*R1*20240116~BLI*UP*111*2~"])
  with_tool(() => {
    expect run_command("--status", input: input) == refusal(1, "no-disposition at segment 10")
  })
}

test "a copy that disagrees is ignored" with scenarios {
  input = with_sets(["{bgn}RDR*RT~BLI*UP*111*2~", "BGN*07*R1*20240116~RDR*RT~BLI*UP*111*5~"])
  stdout = "SHOP\tR1\t00\t2024-01-15\tUP\t111\t2\tEA\tRT\t\n"
  with_tool(() => {
    expect run_command("--open", input: input) == CommandResult { stdout }
  })
}

test "a replacement with a mistyped later year outlasts a cancellation" with scenarios {
  input = with_sets(["BGN*05*R1*20420115~RDR*RT~BLI*UP*111*2~", "BGN*01*R1*20240116~"])
  stdout = "SHOP\tR1\t05\t2042-01-15\tUP\t111\t2\tEA\tRT\t\n"
  with_tool(() => {
    expect run_command("--open", input: input) == CommandResult { stdout }
  })
}

test "a mistyped year is trusted, and another ISA05 is another sender" with scenarios {
  input = with_sets([
    "BGN*00*R1*20420115~RDR*RT~BLI*UP*111*2~",
    "BGN*00*R2*20240115~RDR*RT~BLI*UP*222*5~",
  ])
    + Header { control: "2" }.with_sets(["BGN*01*R1*20240116~"])
    + Header { control: "3", sender_qualifier: "01" }.with_sets(["BGN*01*R2*20240116~"])
  stdout = "SHOP\tR1\tunclear\t2042-01-15\t2\nSHOP\tR2\topen\t2024-01-15\t1\n"
    + "SHOP\tR2\tcancelled\t2024-01-16\t1\n"
  with_tool(() => {
    expect run_command("--status", input: input) == CommandResult { stdout }
  })
}

test "an original that's resent after a cancellation makes its return unclear" with scenarios {
  input = with_sets([
    "BGN*00*R1*20240115~RDR*RT*DM~BLI*UP*111*2~",
    "BGN*05*R1*20240116~RDR*RT*DM~BLI*UP*111*5~",
    "BGN*01*R1*20240117~",
    "BGN*00*R1*20240118~RDR*RT*DM~BLI*UP*111*2~",
  ])
  with_tool(() => {
    expect run_command("--open", input: input) == refusal(1, "unclear at segment 17")
  })
}

test "a padded reference finds its return, and a leading space or a small letter doesn't"
    with scenarios {
  input = with_sets([
    "BGN*00*R1*20240115~RDR*RT*DM~BLI*UP*111*2~",
    "BGN*00*{"R2".pad_end(30)}*20240115~RDR*RT*DM~BLI*UP*111*3~",
    "BGN*00*R3*20240115~RDR*RT*DM~BLI*UP*111*4~",
    "BGN*05*R1 *20240116~RDR*RT*DM~BLI*UP*111*5~",
    "BGN*01*R2*20240116~",
    "BGN*01* R3*20240116~",
    "BGN*01*r3*20240116~",
  ])
  stdout = "SHOP\tR3\t00\t2024-01-15\tUP\t111\t4\tEA\tRT\tDM\n"
    + "SHOP\tR1\t05\t2024-01-16\tUP\t111\t5\tEA\tRT\tDM\n"
  row = "RT\tEA\t2\t9\n"
  with_tool(() => {
    expect run_command("--open", input: input) == CommandResult { stdout }
    expect run_command("--open --totals", input: input) == CommandResult { stdout: row }
  })
}

test "open totals sort by disposition and then unit, whatever the purpose" with scenarios {
  input = with_sets([
    "BGN*00*A*20240115~RDR*aa~BLI*UP*1*1~BLI*UP*1*2*LB~RDR*ZZ~",
    "BGN*07*B*20240115~RDR*ZZ~BLI*UP*1*.5*LB~BLI*UP*1*4~",
  ])
  stdout = "ZZ\tEA\t1\t4\nZZ\tLB\t2\t2.5\naa\tEA\t1\t1\n"
  with_tool(() => {
    expect run_command("--open --totals", input: input) == CommandResult { stdout }
  })
}

test "P4: a return's notices match across interchanges that have other delimiters" with scenarios {
  first = with_sets(["{bgn}RDR*RT~BLI*UP*1*2~"])
  resend = Header { control: "2" }.with_sets(["{bgn}RDR*RT~BLI*UP*1*2~"])
  rewritten = with_delimiters(resend, "|", ":", "\n")
  options = each("--open", "--open --totals", "--status")
  with_tool(() => {
    usual = run_command(options, input: first + resend)
    expect usual.exit_code == 0 and run_command(options, input: first + rewritten) == usual
  })
}

test "the lowest segment is reported, whichever unclear return came first" with scenarios {
  input = with_sets([bgn, "BGN*04*R2*20240116~", "BGN*04*R1*20240115~"])
  with_tool(() => {
    expect run_command("--open", input: input) == refusal(1, "unclear at segment 7")
  })
}

test "a test gives a return no line, no place in the order, no date and no count" with scenarios {
  tests = Header { usage: "T" }.with_sets(["BGN*00*B*20250101~", "BGN*00*C*20250101~"])
  input = tests + Header { control: "2" }.with_sets(["BGN*00*A*20240115~", "BGN*00*B*20240115~"])
  stdout = "SHOP\tA\topen\t2024-01-15\t1\nSHOP\tB\topen\t2024-01-15\t1\n"
  with_tool(() => {
    expect run_command("--status", input: input) == CommandResult { stdout }
    expect run_command("--status", input: tests) == CommandResult {}
  })
}

test "a test that's marked with a small t cancels no real return, and opens none" with scenarios {
  tests = Header { control: "2", usage: "t" }.with_sets([
    "BGN*01*R1*20240116~", "BGN*00*R9*20240116~RDR*RT*DM~BLI*UP*111*99~",
  ])
  input = with_sets(["BGN*00*R1*20240115~RDR*RT*DM~BLI*UP*111*2~"])
    + tests
    + Header { control: "3", usage: "I" }.with_sets(["BGN*00*R2*20240116~RDR*RT*DM~BLI*UP*111*5~"])
  stdout = "RT\tEA\t2\t7\n"
  with_tool(() => {
    expect run_command("--open --totals", input: input) == CommandResult { stdout }
  })
}

test "with any ISA15, notices count as if they were real, or for T and t as if never sent"
    with scenarios {
  mark = Char(u8(each(32..=126)))
  if mark is '*' | '>' | '~' { return }  // A header's elements can't hold its delimiters.

  first = with_sets(["{bgn}RDR*RT~BLI*UP*1*1~", "BGN*00*R2*20240115~RDR*RT~BLI*UP*2*2~"])
  later: List<Str> = [
    "BGN*01*R1*20240116~",
    "BGN*05*R2*20240116~RDR*RT~BLI*UP*2*4~",
    "BGN*00*R3*20240116~RDR*RT~BLI*UP*3*8~",
  ]
  marked = first + Header { control: "2", usage: "{mark}" }.with_sets(later)
  real = first + Header { control: "2" }.with_sets(later)
  counted = if mark is 'T' | 't' { first } else { real }
  with_tool(
    () => for options in ["--open", "--open --totals", "--status"] {
      expected = run_command(options, input: counted)
      expect expected.exit_code == 0 and run_command(options, input: marked) == expected
      expect modeled([model.File { name: "-", bytes: marked.bytes }], options) == expected
    }
  )
}
