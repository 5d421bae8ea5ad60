// x12returns [--open] [--totals] [FILE]
// x12returns --status [FILE]
//
// Lists or totals the returned items in an X12 180 file, or says where each return stands. This is
// the only module that reads or writes.
must only panic explicitly

import io
import system
import ./batches { Batch }
import ./faults { EmptyFile, FileFault }
import ./items { Contents, Item }
import ./lines
import ./numberings { Numbering }
import ./reader
import ./rules/histories
import ./rules/inputs
import ./rules/joining
import ./rules/output
import ./totals
import ./tracking

const max_input_bytes = 67_108_864

// What's printed.
type View = items | totals | open_items | open_totals | status

// With no `file`, the input is standard input.
data Options { view: View, file: Path? }

// The failures that come before the input is looked at.
table Refusal | code: Str    | exit_code: u8 {
  usage       | "usage"      | 2
  not_found   | "not-found"  | 3
  unreadable  | "unreadable" | 3
  too_large   | "too-large"  | 1
}

// This doesn't use std/cli, which accepts --help and --, and refuses an empty FILE. The spec has
// other answers for all three.
fn read_options() -> Options {
  var wants_open = false
  var wants_totals = false
  var wants_status = false
  var operand: system.Setting? = none
  for argument in Env.args() {
    is_operand = argument == "-" or not argument.starts_with("-")
    if is_operand and operand is none {
      operand = argument
    } else if argument == "--open" and not wants_open {
      wants_open = true
    } else if argument == "--totals" and not wants_totals {
      wants_totals = true
    } else if argument == "--status" and not wants_status {
      wants_status = true
    } else {
      fail Refusal.usage
    }
  }

  view = view_for(wants_open, wants_totals, wants_status) else fail Refusal.usage
  Options { view, file: path_of(operand else "-") }
}

table view_for(wants_open: Bool, wants_totals: Bool, wants_status: Bool) -> View? {
  false | false | false => :items
  false | true  | false => :totals
  true  | false | false => :open_items
  true  | true  | false => :open_totals
  false | false | true  => :status
  _     | _     | true  => none
}

// Returns none for standard input.
fn path_of(operand: system.Setting) -> Path? {
  // No file has an empty name. Reading one would fail as an invalid path, and not as a missing one.
  if operand.is_empty() { fail Refusal.not_found }
  if operand == "-" { none } else { "{operand}" }
}

fn read_input(file: Path?) -> List<u8> {
  // It reads that file in one go, up to the spec's limit, and returns all that it read.
  claim before io.reader_or_stdin(opened) { opened == file }
  claim before io.Reader.read_all(_, max_bytes) { max_bytes == 67_108_864 }
  claim io.reader_or_stdin.calls.size == 1 and io.Reader.read_all.calls.size <= 1
  claim never uses files except [io.reader_or_stdin, io.Reader.read_all]
  claim never uses Stdin except [io.reader_or_stdin, io.Reader.read_all]
  claim if succeeds { last io.Reader.read_all returned bytes and result == bytes }

  // It has no reason of its own to refuse an input.
  claim fails == (io.reader_or_stdin failed _ or io.Reader.read_all failed _)

  io.reader_or_stdin(file).read_all(max_input_bytes) catch e {
    fail match e.reason {
      :missing | :not_folder => Refusal.not_found
      :too_large => Refusal.too_large
      else => Refusal.unreadable
    }
  }
}

fn print_items(items: [Item]) {
  claim if succeeds {
    io.printed() == output.listing(items.map(item => item.entry()))
  }

  io.with_stdout(add => for item in items { add(lines.of_item(item)) })
}

fn print_totals(rows: [totals.Row]) {
  claim if succeeds { io.printed() == output.summary(rows) }

  io.with_stdout(add => for row in rows { add(lines.of_row(row)) })
}

fn print_returns(returns: [tracking.Return]) {
  claim if succeeds {
    io.printed() == output.overview(returns.map(found => found.status()))
  }

  io.with_stdout(add => for found in returns { add(lines.of_return(found)) })
}

fn open_items(take contents: Contents, numbering: Numbering) -> List<Item> {
  tracking.open_items(contents) catch fault { fail numbering.locate(fault) }
}

fn run() {
  // The input is the one that the options name, and it's read only once.
  claim before read_input(file) { last read_options returned options and file == options.file }
  claim read_input.calls.size <= 1
  claim never uses files except [read_input]
  claim never uses Stdin except [read_input]

  // Nothing is printed until the whole input has passed.
  claim before io.with_stdout(_) { reader.read returned _ }
  claim never uses Stdout except [io.with_stdout]

  // What's printed is just what the spec gives for the bytes that were read.
  claim if succeeds {
    last read_options returned options
      and last read_input returned input
      and inputs.is_valid(input)
      and match options.view {
        :items => io.printed() == output.listing(inputs.entries(input))
        :totals => last totals.rows returned rows
          and output.are_totals(rows, inputs.entries(input), :apart)
          and io.printed() == output.summary(rows)
        :open_items => histories.are_clear(inputs.statuses(input))
          and io.printed() == output.listing(inputs.open_entries(input))
        :open_totals => histories.are_clear(inputs.statuses(input))
          and last totals.rows returned rows
          and output.are_totals(rows, inputs.open_entries(input), :together)
          and io.printed() == output.summary(rows)
        :status => io.printed() == output.overview(inputs.statuses(input))
      }
  }

  // An input is only refused for the spec's reason, and a refusal prints nothing.
  claim if fails FileFault(found) {
    last read_options returned options
      and last read_input returned input
      and if joining.are_valid([input]) {
        options.view is :open_items | :open_totals and joining.is_first_unclear(found, [input])
      } else {
        joining.is_first_fault(found, [input])
      }
  }

  claim if fails EmptyFile(_) { last read_input returned input and inputs.is_empty(input) }
  claim if fails and not (fails io.Error) { io.with_stdout never called }

  // Nothing else can stop a valid input once it has been read, unless its output is lost.
  claim if fails Refusal(_) { read_options failed _ or read_input failed _ }
  claim if fails io.Error(_) { io.with_stdout failed _ }

  options = read_options()
  var batch = Batch()
  batch.add(read_input(options.file))
  (contents, numbering) = reader.read(batch)
  match options.view {
    :items => print_items(contents.items)
    :totals => print_totals(totals.rows(contents.items, :apart))
    :open_items => print_items(open_items(contents, numbering))
    :open_totals => print_totals(totals.rows(open_items(contents, numbering), :together))
    :status => print_returns(tracking.returns(contents))
  }
}

fn report(exit_code: u8, message: Str) -> u8 {
  io.print_error("error: {message}")
  exit_code
}

fn main() -> u8 {
  claim run.calls.size == 1 and (result == 0) == (run returned _)
  claim never uses Stdout except [run]
  claim never uses Log except [io.print_error]
  claim never uses files except [run]
  claim never uses Stdin except [run]

  // A failure is reported once, and a fault with its own code and segment.
  claim io.print_error.calls.size == if result == 0 { 0 } else { 1 }
  claim before io.print_error(message) {
    every run failed failure {
      if failure is FileFault { fault, .. } {
        message == "error: {fault.kind.code} at segment {fault.segment}"
      }
    }
  }

  run() catch failure {
    return match failure {
      Refusal(refusal) => report(refusal.exit_code, refusal.code)
      EmptyFile(_) => report(1, "empty-input")
      FileFault { fault, .. } => report(1, "{fault.kind.code} at segment {fault.segment}")
      io.Error(_) => report(101, "unwritable")
    }
  }

  0
}
