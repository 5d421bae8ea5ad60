// These tests run the real main on a simulated machine.
import system { FakeDisk, FakeStdin, FsError }
import server/scenarios { CommandResult, main_host, run_command, start_command }
import ./documents
import ./samples { bgn, gs, iea, isa, with_sets }

const example = "{isa}{gs}ST*180*0001~BGN*00*RMA1*20240115~RDR*RT*DM~BLI*UP*111*2~"
  + "BLI*VN*AB-2*01.500*LB~RDR*SC~SE*7*0001~GE*1*1~{iea}"

const example_items = "SHOP\tRMA1\t00\t2024-01-15\tUP\t111\t2\tEA\tRT\tDM\n"
  + "SHOP\tRMA1\t00\t2024-01-15\tVN\tAB-2\t1.5\tLB\tSC\tDM\n"

pub fn with_tool(scene: fn()) {
  scenarios.run(main, autostart: false, files: [("a.edi", example), ("folder/b.edi", "")], scene)
}

pub fn refusal(exit_code: Int, message: Str) -> CommandResult {
  CommandResult { exit_code, stderr: "error: {message}\n" }
}

fn expect_fault(input: Str, message: Str) {
  expect run_command("", input: input) == refusal(1, message)
}

test "it lists the items of a file or of standard input" with scenarios {
  with_tool(() => {
    expect run_command("a.edi") == CommandResult { stdout: example_items }
    expect run_command("", input: example) == CommandResult { stdout: example_items }
    expect run_command("", input: with_sets([bgn])) == CommandResult {}
  })
}

test "each interchange has its own delimiters" with scenarios {
  input = "{isa}\r\n{gs}\r\nST*180*0001~{bgn}N1*ST*DEPOT~BLI*UP*111*10~RDR*RT~SE*6*0001~"
    + "GE*1*1~{iea}\r\n"
    + "ISA|00|          |00|          |ZZ|SHOP           |ZZ|DEPOT          |240116|1200|U|00401|"
    + "000000002|0|P|:!GS|AN|SHOP|DEPOT|20240116|1200|1|X|004010!ST|180|0001!BGN|00|R2|20240116!"
    + "BLI|VN|A*B|3|CA!RDR|CR|DM!SE|5|0001!GE|1|1!IEA|1|000000002!"
  stdout = "SHOP\tR1\t00\t2024-01-15\tUP\t111\t10\tEA\tRT\t\n"
    + "SHOP\tR2\t00\t2024-01-16\tVN\tA*B\t3\tCA\tCR\tDM\n"
  with_tool(() => {
    expect run_command("-", input: input) == CommandResult { stdout }
  })
}

test "the given example of totals" with scenarios {
  input = "ISA|00|          |00|          |ZZ|SHOP           |ZZ|DEPOT          |240229|1200|U|"
    + "00401|000000001|0|P|:\nGS|AN|SHOP|DEPOT|20240229|1200|1|X|004010VICS\nST|180|0001\n"
    + "BGN|00|R2|20240229\nBLI|UP|1|0.1|LB\nRDR|RT\nBLI|UP|2|.2|LB\nRDR|RT\nBLI|UP|3|4\nRDR|CR\n"
    + "SE|9|0001\nGE|1|001\nIEA|1|000000001\n"
  stdout = "00\tCR\tEA\t1\t4\n00\tRT\tLB\t2\t0.3\n"
  with_tool(() => {
    expect run_command("--totals", input: input) == CommandResult { stdout }
  })
}

test "totals span the sets, and sort in byte order by purpose, disposition and unit"
    with scenarios {
  input = with_sets([
    "BGN*13*R1*20240115~RDR*AA~BLI*UP*1*999999999.999~",
    "{bgn}RDR*aa~BLI*UP*1*1~BLI*UP*1*2*LB~RDR*ZZ~BLI*UP*1*3*E ~RDR*ZZ~BLI*UP*1*4~RDR*ZZ~",
    "BGN*13*R3*20240116~BLI*VN*2*.001*EA~RDR*AA*DM~",
  ])
  stdout = "00\tZZ\tE \t1\t3\n00\tZZ\tEA\t1\t4\n00\tZZ\tLB\t1\t2\n00\taa\tEA\t1\t1\n"
    + "13\tAA\tEA\t2\t1000000000\n"
  with_tool(() => {
    expect run_command("--totals", input: input) == CommandResult { stdout }
    expect run_command("--totals", input: with_sets([bgn])) == CommandResult {}
  })
}

test "--totals comes before or after FILE, and only once" with scenarios {
  stdout = "00\tRT\tEA\t1\t2\n00\tSC\tLB\t1\t1.5\n"
  with_tool(() => {
    expect run_command("--totals a.edi") == CommandResult { stdout }
    expect run_command("a.edi --totals") == CommandResult { stdout }
    expect run_command("--totals a.edi --totals") == refusal(2, "usage")
    expect run_command("--totals=yes a.edi") == refusal(2, "usage")
  })
}

test "every command line of up to three arguments reads the right input, or is refused"
    with scenarios {
  var words = List<Str>()
  for _ in 0..each(0..=3) {
    words.push(each("--totals", "-", "a.edi", "absent.edi", "''", "-x"))
  }

  operands = words.filter(word => word != "--totals")
  options = words.size - operands.size
  is_misused = options > 1 or words.has("-x") or words.count(word => word == "-") > 1
  missing = operands.first_where(word => word is "absent.edi" | "''")
  expected = match (operands[..], options) {
    _ if is_misused => refusal(2, "usage")
    ([] | ["-"], 0) => CommandResult { stdout: "SHOP\tR1\t00\t2024-01-15\tUP\t9\t7\tEA\tCR\t\n" }
    ([] | ["-"], 1) => CommandResult { stdout: "00\tCR\tEA\t1\t7\n" }
    (["a.edi"], 0) => CommandResult { stdout: example_items }
    (["a.edi"], 1) => CommandResult { stdout: "00\tRT\tEA\t1\t2\n00\tSC\tLB\t1\t1.5\n" }
    (["absent.edi"] | ["''"], _) => refusal(3, "not-found")
    _ if missing is some(name) => refusal(3, "not-found in {name.replace("''", "")}")
    // a.edi and standard input have the same sender and control number.
    else => refusal(1, "duplicate at segment 1 in {operands[1]}")
  }

  input = with_sets(["{bgn}BLI*UP*9*7~RDR*CR~"])
  with_tool(() => {
    expect run_command(words.join(" "), input: input) == expected
  })
}

test "a reference is listed without its trailing spaces, and a product with them" with scenarios {
  input = with_sets([
    "BGN*00*R1  *20240115~RDR*RT*DM~BLI*UP*111*2*  ~RDR*  *  ~BLI*VN*AB-2 *1.5* ~RDR*SC*     ~",
  ])
  stdout = "SHOP\tR1\t00\t2024-01-15\tUP\t111\t2\tEA\tRT\tDM\n"
    + "SHOP\tR1\t00\t2024-01-15\tVN\tAB-2 \t1.5\tEA\tSC\tDM\n"
  with_tool(() => {
    expect run_command("", input: input) == CommandResult { stdout }
  })
}

test "options come in any order and only once, and --status goes with no other" with scenarios {
  var words = List<Str>()
  for _ in 0..each(1..=3) { words.push(each("--open", "--totals", "--status")) }
  expected = match words.sorted().join(" ") {
    "--open" => CommandResult { stdout: example_items }
    "--totals" => CommandResult { stdout: "00\tRT\tEA\t1\t2\n00\tSC\tLB\t1\t1.5\n" }
    "--open --totals" => CommandResult { stdout: "RT\tEA\t1\t2\nSC\tLB\t1\t1.5\n" }
    "--status" => CommandResult { stdout: "SHOP\tRMA1\topen\t2024-01-15\t1\n" }
    else => refusal(2, "usage")
  }

  at = each(0..=words.size)
  with_tool(() => {
    for file in ["a.edi", "absent.edi", "''"] {
      is_missing = file != "a.edi" and expected.exit_code == 0
      expect run_command((words[..at] + [file] + words[at..]).join(" "))
        == if is_missing { refusal(3, "not-found") } else { expected }
    }
  })
}

test "the given examples of faults" with scenarios {
  one_item = with_sets(["{bgn}BLI*UP*111*1~RDR*RT~"])
  with_tool(() => {
    expect_fault(
      one_item.replace("111*1", "111*X").replace("SE*5", "SE*4"),
      "count-mismatch at segment 7",
    )
    expect_fault(one_item.replace(iea, "IEA*1*000000002~"), "control-mismatch at segment 9")
    expect_fault(
      with_sets(["{bgn}BLI*UP*111*1~RDR*RT~BLI*UP*222*1~"]),
      "no-disposition at segment 7",
    )
    expect_fault(with_sets(["BGN*00*R1*20230229~"]), "bad-element at segment 4")
    expect_fault(one_item.replace("111*1", "111**EA"), "missing-element at segment 5")
    expect_fault(
      with_sets([bgn, "BGN*00*R2*20240115~"]).replace("0002", "0001"),
      "duplicate at segment 6",
    )
    expect_fault(one_item.replace(iea, ""), "unclosed at segment 8")
    expect_fault(" \r\n", "empty-input")
  })
}

test "spaces don't pass for a disposition, a reason, a unit or a reference" with scenarios {
  with_defaults = with_sets(["{bgn}RDR*RT*DM~BLI*UP*111*2*  ~RDR*  *  ~BLI*UP*111*2~"])
  no_defaults = with_sets(["{bgn}BLI*UP*111*2~RDR*  *DM~"])
  no_reference = with_sets(["BGN*00* *20240115~RDR*RT*DM~BLI*UP*111*2~"])
  line = "SHOP\tR1\t00\t2024-01-15\tUP\t111\t2\tEA\tRT\tDM\n"
  row = "00\tRT\tEA\t2\t4\n"
  with_tool(() => {
    expect run_command("", input: with_defaults) == CommandResult { stdout: line + line }
    expect run_command("--totals", input: with_defaults) == CommandResult { stdout: row }
    expect run_command("--totals", input: no_defaults) == refusal(1, "no-disposition at segment 5")
    expect run_command("--status", input: no_reference)
      == refusal(1, "missing-element at segment 4")
  })
}

test "any element after the header gives the same answer whether it's spaces or empty"
    with scenarios {
  document: documents.Document =
    example.trim_suffix("~").split('~').map(segment => segment.split('*').map(part => "{part}"))
  at = each(1..document.size)
  position = each(1..document[at].size)
  var emptied = copy document, blanked = copy document
  emptied[at][position] = ""
  blanked[at][position] = " ".repeat(each(1, 2, 3, 4, 8, 9, 49))
  with_tool(() => {
    expect run_command("", input: documents.write(blanked))
      == run_command("", input: documents.write(emptied))
  })
}

test "a late fault of an earlier pass comes first, and nothing is printed" with scenarios {
  with_tool(() => {
    expect_fault(example.replace("SE*7", "SE*8") + "x~", "bad-segment at segment 12")
    expect_fault(example.replace("RMA1", "") + gs, "bad-order at segment 12")
    expect_fault(example + "IS", "truncated at segment 12")
  })
}

test "an unknown option or a second - is a usage error, before any read" with scenarios {
  arguments = each("--help", "-h", "--", "-5", "- -", "- absent.edi -", "absent.edi -x")
  with_tool(() => { expect run_command(arguments) == refusal(2, "usage") })
}

test "a FILE that can't be read" with scenarios {
  with_tool(() => {
    expect run_command("absent.edi") == refusal(3, "not-found")
    expect run_command("a.edi/below") == refusal(3, "not-found")
    expect run_command("''") == refusal(3, "not-found")
    expect run_command("folder") == refusal(3, "unreadable")
  })
}

test "a FILE that the user may not read is unreadable" with scenarios {
  with_tool(() => {
    main_host().edit_disk(disk => { disk.denied = ["a.edi"] })
    expect run_command("a.edi") == refusal(3, "unreadable")
  })
}

test "any other failure to open or read is unreadable"
    with Fs, Disk, FileInfo, FileControl = FakeDisk.new(), Stdin = FakeStdin.new(example) {
  reason = each(FsError.all.filter(case => case is not :missing | :not_folder | :too_large))
  Fs.files["a.edi"] = example.bytes
  file = Source { name: "a.edi", path: "a.edi" }
  expect read_input([file]).bytes == example.bytes

  Disk.open.answer_next(:failed(reason))
  expect read_input([file]) fails :unreadable(0)

  Disk.read_at_yielding.answer_next(:failed(reason))
  expect read_input([file]) fails :unreadable(0)

  // The bytes that came before the failure mustn't pass for the whole input.
  Stdin.read_into.answer_next(:ok(1))
  Stdin.read_into.answer_next(:failed(reason))
  expect read_input([standard_input()]) fails :unreadable(0)
}

test "a reader that goes away ends the tool with 141" with scenarios {
  with_tool(() => {
    process = start_command("a.edi")
    process.close_output()
    expect process.wait_for_exit(1m) == 141
  })
}
