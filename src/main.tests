// Tests the command line, reading and writing, by running the real main on a simulated machine. The
// tests in runs/ use the same machine for the spec's rules.
import system { FakeDisk, FakeStdin, FsError }
import server/scenarios { CommandResult, main_host, run_command, start_command }
import ./samples { bgn, gs, iea, isa, with_sets }

// The first example in SPEC.md.
pub const example = "{isa}{gs}ST*180*0001~BGN*00*RMA1*20240115~RDR*RT*DM~BLI*UP*111*2~"
  + "BLI*VN*AB-2*01.500*LB~RDR*SC~SE*7*0001~GE*1*1~{iea}"

const example_items = "SHOP\tRMA1\t00\t2024-01-15\tUP\t111\t2\tEA\tRT\tDM\n"
  + "SHOP\tRMA1\t00\t2024-01-15\tVN\tAB-2\t1.5\tLB\tSC\tDM\n"

pub fn with_tool(scene: fn()) {
  scenarios.run(main, autostart: false, files: [("a.edi", example), ("folder/b.edi", "")], scene)
}

pub fn refusal(exit_code: Int, message: Str) -> CommandResult {
  CommandResult { exit_code, stderr: "error: {message}\n" }
}

test "it lists the items of a file or of standard input" with scenarios {
  with_tool(() => {
    expect run_command("a.edi") == CommandResult { stdout: example_items }
    expect run_command("", input: example) == CommandResult { stdout: example_items }
    expect run_command("", input: with_sets([bgn])) == CommandResult {}
  })
}

test "every command line of up to three arguments reads the right input, or is refused"
    with scenarios {
  var words = List<Str>()
  for _ in 0..each(0..=3) {
    words.push(each("--totals", "-", "a.edi", "absent.edi", "''", "-x"))
  }

  operands = words.filter(word => word != "--totals")
  options = words.size - operands.size
  is_misused = options > 1 or words.has("-x") or words.count(word => word == "-") > 1
  missing = operands.first_where(word => word is "absent.edi" | "''")
  expected = match (operands[..], options) {
    _ if is_misused => refusal(2, "usage")
    ([] | ["-"], 0) => CommandResult { stdout: "SHOP\tR1\t00\t2024-01-15\tUP\t9\t7\tEA\tCR\t\n" }
    ([] | ["-"], 1) => CommandResult { stdout: "00\tCR\tEA\t1\t7\n" }
    (["a.edi"], 0) => CommandResult { stdout: example_items }
    (["a.edi"], 1) => CommandResult { stdout: "00\tRT\tEA\t1\t2\n00\tSC\tLB\t1\t1.5\n" }
    (["absent.edi"] | ["''"], _) => refusal(3, "not-found")
    _ if missing is some(name) => refusal(3, "not-found in {name.replace("''", "")}")
    // a.edi and standard input have the same sender and control number.
    else => refusal(1, "duplicate at segment 1 in {operands[1]}")
  }

  input = with_sets(["{bgn}BLI*UP*9*7~RDR*CR~"])
  with_tool(() => {
    expect run_command(words.join(" "), input: input) == expected
  })
}

test "options come in any order and only once, and --status goes with no other" with scenarios {
  var words = List<Str>()
  for _ in 0..each(1..=3) { words.push(each("--open", "--totals", "--status")) }
  expected = match words.sorted().join(" ") {
    "--open" => CommandResult { stdout: example_items }
    "--totals" => CommandResult { stdout: "00\tRT\tEA\t1\t2\n00\tSC\tLB\t1\t1.5\n" }
    "--open --totals" => CommandResult { stdout: "RT\tEA\t1\t2\nSC\tLB\t1\t1.5\n" }
    "--status" => CommandResult { stdout: "SHOP\tRMA1\topen\t2024-01-15\t1\n" }
    else => refusal(2, "usage")
  }

  at = each(0..=words.size)
  with_tool(() => {
    for file in ["a.edi", "absent.edi", "''"] {
      is_missing = file != "a.edi" and expected.exit_code == 0
      expect run_command((words[..at] + [file] + words[at..]).join(" "))
        == if is_missing { refusal(3, "not-found") } else { expected }
    }
  })
}

test "an unknown option or a second - is a usage error, before any read" with scenarios {
  arguments =
    each("--help", "-h", "--", "-5", "--totals=yes a.edi", "- -", "- absent.edi -", "absent.edi -x")
  with_tool(() => { expect run_command(arguments) == refusal(2, "usage") })
}

test "a FILE that doesn't exist is not-found, and a folder is unreadable" with scenarios {
  with_tool(() => {
    expect run_command("absent.edi") == refusal(3, "not-found")
    expect run_command("a.edi/below") == refusal(3, "not-found")
    expect run_command("''") == refusal(3, "not-found")
    expect run_command("folder") == refusal(3, "unreadable")
  })
}

test "a FILE that the user may not read is unreadable" with scenarios {
  with_tool(() => {
    main_host().edit_disk(disk => { disk.denied = ["a.edi"] })
    expect run_command("a.edi") == refusal(3, "unreadable")
  })
}

test "any other failure to open or read is unreadable"
    with Fs, Disk, FileInfo, FileControl = FakeDisk.new(), Stdin = FakeStdin.new(example) {
  reason = each(FsError.all.filter(case => case is not :missing | :not_folder | :too_large))
  Fs.files["a.edi"] = example.bytes
  file = Source { name: "a.edi", path: "a.edi" }
  expect read_input([file]).joined == example.bytes

  Disk.open.answer_next(:failed(reason))
  expect read_input([file]) fails :unreadable(0)

  Disk.read_at_yielding.answer_next(:failed(reason))
  expect read_input([file]) fails :unreadable(0)

  // The bytes that came before the failure mustn't pass for the whole input.
  Stdin.read_into.answer_next(:ok(1))
  Stdin.read_into.answer_next(:failed(reason))
  expect read_input([standard_input()]) fails :unreadable(0)
}

test "a reader that goes away ends the tool with 141" with scenarios {
  with_tool(() => {
    process = start_command("a.edi")
    process.close_output()
    expect process.wait_for_exit(1m) == 141
  })
}
