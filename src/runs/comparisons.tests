// Runs the whole program on generated inputs, and compares it with the model, or with itself on an
// input that should give the same answer.
import server/scenarios { CommandResult, run_command }
import ../damage { Edit }
import ../documents { Step, every_kind_of_step }
import ../main { refusal, with_tool }
import ../model
import ../samples { isa }
import ../traffic { Sent }
import ./files { monday, tuesday }

pub fn modeled(files: [model.File], options: Str) -> CommandResult {
  (CommandResult { stdout: model.output(files, options) }) catch rejected {
    refusal(1, rejected.message)
  }
}

// Pipes the input in, with each mix of options.
fn expect_runs_as_modeled(input: [u8]) {
  for options in model.all_options {
    expect run_command(options, input: input)
      == modeled([model.File { name: "-", bytes: input }], options)
  }
}

test "valid inputs print what the model does" (steps: List<Step>) with scenarios {
  with_tool(() => expect_runs_as_modeled(documents.write(documents.build(steps))))
}

test "notices that share returns end as the model says" (notices: List<Sent>) with scenarios {
  with_tool(() => expect_runs_as_modeled(traffic.write(notices)))
}

test "one return's notices end as the model says" (notices: List<Sent>) with scenarios {
  history =
    notices.map(sent => Sent { ..sent, sender: :usual, is_test: false, is_second_return: false })
  with_tool(() => expect_runs_as_modeled(traffic.write(history)))
}

test "P13: padding references with spaces changes no answer" (notices: List<Sent>) with scenarios {
  padded = traffic.write(notices)
  plain = traffic.write(notices.map(sent => Sent { ..sent, padding: 0 }))
  with_tool(
    () => for options in model.all_options {
      expect run_command(options, input: padded) == run_command(options, input: plain)
    }
  )
}

test "P6: inputs with edited segments end as the model says" (
  steps: List<Step>,
  edits: List<Edit>,
  mends_counts: Bool,
) with scenarios {
  var document = documents.build(steps)
  for change in edits.first_items(3) { damage.apply(edit document, change) }
  if mends_counts { damage.mend_counts(edit document) }
  with_tool(() => expect_runs_as_modeled(documents.write(document)))
}

test "P6: inputs with changed bytes end as the model says" (
  steps: List<Step>,
  position: u16,
  removed: u8,
  inserted: List<u8>,
) with scenarios {
  whole = documents.write(documents.build(steps))
  start = Int(position) % whole.size
  end = min(start + removed, whole.size)
  with_tool(() => {
    expect_runs_as_modeled(concat([whole[..start], inserted, whole[end..]]))
    expect_runs_as_modeled(whole[..start])
  })
}

test "P6: any bytes end as the model says" (bytes: List<u8>) with scenarios {
  with_tool(() => {
    expect_runs_as_modeled(bytes)
    expect_runs_as_modeled(concat([isa, bytes]))
  })
}

// The second file is standard input.
fn expect_files_as_modeled(contents: [List<u8>]) {
  var files = List<model.File>()
  for at, bytes in contents {
    name = if at == 1 { "-" } else { "{at}.edi" }
    if at != 1 { scenarios.write_file(name, bytes) }
    files.push(model.File { name, bytes })
  }

  names = files.map(file => file.name).join(" ")
  for options in model.all_options {
    expect run_command("{names} {options}", input: contents.get(1) else [])
      == modeled(files, options)
  }
}

// Returns a good file for each interchange.
fn by_interchange(input: Str) -> List<List<u8>> {
  input.split_text("ISA*").list()[1..].map(rest => concat(["ISA*", rest]))
}

test "P10: good files end as the model says, and as they do joined" (
  first: Sent,
  others: List<Sent>,
  is_resent: Bool,
) with scenarios {
  var files = by_interchange(traffic.write([first] + others))
  if is_resent { files.push(files[0]) }
  with_tool(() => {
    expect_files_as_modeled(files)

    var names = "", joined = List<u8>()
    for at, file in files {
      scenarios.write_file("{at}.edi", file)
      names.add(" {at}.edi")
      joined.extend(file)
    }

    for options in model.all_options {
      (named, piped) = (run_command(options + names), run_command(options, input: joined))
      expect named.stdout == piped.stdout and named.exit_code == piped.exit_code
    }
  })
}

// An interchange, an edit to it, and how many bytes are then lost from its end.
data DamagedFile { control: u8, change: Edit?, mends_counts: Bool, lost: u8? }

fn DamagedFile.bytes(self) -> List<u8> {
  var document = documents.build(every_kind_of_step[..4], first_control: @control)
  if @change is some(change) { damage.apply(edit document, change) }
  if @mends_counts { damage.mend_counts(edit document) }
  whole = documents.write(document)
  whole[..whole.size - Int(@lost else 0) % whole.size]
}

test "P6: damaged files end as the model says" (files: [DamagedFile; 3]) with scenarios {
  with_tool(() => expect_files_as_modeled(files.map(file => file.bytes())))
}

test "P6: an input that's divided at any byte ends as the model says" with scenarios {
  whole = monday + tuesday
  at = each(0..=whole.size)
  with_tool(() => expect_files_as_modeled([whole.bytes[..at], whole.bytes[at..]]))
}
