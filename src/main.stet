// x12returns [--open] [--totals] [FILE...]
// x12returns --status [FILE...]
//
// Lists or totals the returned items in X12 180 files, or says where each return stands. This is
// the only module that reads or writes.
must only panic explicitly

import io
import ./batches { Batch }
import ./faults { EmptyFile, Fault, FileFault }
import ./items { Contents, Item }
import ./lines
import ./numberings { Numbering }
import ./proofs/blame
import ./reader { Accepted }
import ./rules/inputs
import ./rules/joining
import ./rules/output
import ./rules/returns
import ./totals
import ./tracking

const max_input_bytes = 67_108_864

// What's printed.
type View = items | totals | open_items | open_totals | status

// A FILE, as the command line names it. Standard input has no path.
data Source { name: Text, path: Path? }

data Options { view: View, sources: List<Source> } where sources.size > 0

// The command line isn't one that the spec allows.
data Usage {}

// Why the input couldn't be read. `file` is a position among the sources.
type Refusal = not_found(file: Size) | unreadable(file: Size) | too_large

// This doesn't use std/cli, which accepts --help and --, and refuses an empty FILE. The spec has
// other answers for all three.
fn read_options() -> Options {
  var wants_open = false
  var wants_totals = false
  var wants_status = false
  var wants_stdin = false
  var sources = List<Source>()
  for argument in Env.args() {
    if not argument.starts_with("-") {
      sources.push(Source { name: "{argument}", path: "{argument}" })
    } else if argument == "-" and not wants_stdin {
      wants_stdin = true
      sources.push(standard_input())
    } else if argument == "--open" and not wants_open {
      wants_open = true
    } else if argument == "--totals" and not wants_totals {
      wants_totals = true
    } else if argument == "--status" and not wants_status {
      wants_status = true
    } else {
      fail Usage {}
    }
  }

  view = view_for(wants_open, wants_totals, wants_status) else fail Usage {}
  if sources.is_empty() { sources.push(standard_input()) }
  Options { view, sources }
}

fn standard_input() -> Source { Source { name: "-", path: none } }

table view_for(wants_open: Bool, wants_totals: Bool, wants_status: Bool) -> View? {
  false | false | false => :items
  false | true  | false => :totals
  true  | false | false => :open_items
  true  | true  | false => :open_totals
  false | false | true  => :status
  _     | _     | true  => none
}

fn read_input(sources: [Source]) -> Batch {
  // It reads each file once, in order, and allows it what's left of the spec's limit.
  claim before read_file(source, file, max_bytes) {
    read_file never failed _
      and file == read_file.calls.size
      and sources.get(file) == source
      and max_bytes == 67_108_864 - joining.joined(files_read()).size
  }

  claim never uses files except [read_file]
  claim never uses Stdin except [read_file]
  claim if succeeds {
    result.files() == files_read() and result.file_count() == sources.size
  }

  claim if succeeds { joining.joined(result.files()).size <= 67_108_864 }

  // It stops at the first that's refused, and has no reason of its own to refuse one.
  claim fails == (read_file failed _)
  claim if fails refusal { read_file failed refusal }
  claim if fails :not_found(file) | :unreadable(file) { file < sources.size }

  var batch = Batch()
  for file, source in sources {
    invariant batch.files() == files_read()

    batch.add(read_file(source, file, max_input_bytes - batch.joined.size))
  }

  batch
}

spec fn files_read() -> [[u8]] { read_file.calls.map(call => call.result else []) }

fn read_file(source: Source, file: Size, max_bytes: Size) -> List<u8> {
  // It reads that file in one go, up to the limit, and returns all that it read.
  claim before io.reader_or_stdin(opened) { opened == source.path }
  claim before io.Reader.read_all(_, limit) { limit == max_bytes }
  claim io.reader_or_stdin.calls.size == 1 and io.Reader.read_all.calls.size <= 1
  claim never uses files except [io.reader_or_stdin, io.Reader.read_all]
  claim never uses Stdin except [io.reader_or_stdin, io.Reader.read_all]
  claim if succeeds { last io.Reader.read_all returned bytes and result == bytes }
  claim if succeeds { result.size <= max_bytes }

  // It has no reason of its own to refuse an input.
  claim fails == (io.reader_or_stdin failed _ or io.Reader.read_all failed _)
  claim if fails :not_found(blamed) | :unreadable(blamed) { blamed == file }

  io.reader_or_stdin(source.path).read_all(max_bytes) catch e {
    fail match e.reason {
      :missing | :not_folder => Refusal.not_found(file)
      :invalid if source.name.is_empty() => Refusal.not_found(file)  // No file has an empty name.
      :too_large => Refusal.too_large
      else => Refusal.unreadable(file)
    }
  }
}

fn print_items(items: [Item]) {
  claim if succeeds {
    io.printed() == output.listing(items.map(item => item.entry()))
  }

  io.with_stdout(add => for item in items { add(lines.of_item(item)) })
}

fn print_totals(rows: [totals.Row]) {
  claim if succeeds { io.printed() == output.summary(rows) }

  io.with_stdout(add => for row in rows { add(lines.of_row(row)) })
}

fn print_returns(all: [tracking.Return]) {
  claim if succeeds {
    io.printed() == output.overview(all.map(found => found.status()))
  }

  io.with_stdout(add => for found in all { add(lines.of_return(found)) })
}

// Returns the open items, and turns an `unclear` fault into one that says which file it's in.
fn open_items_or_file_fault(take contents: Contents, numbering: Numbering) -> List<Item> {
  spec headings = (old contents).headings()
  spec entries = (old contents).entries()
  spec statuses = returns.statuses(headings, entries)
  proved require contents.is_indexed() and blame.are_within(headings, numbering.counts.sum())
  claim succeeds == returns.are_clear(statuses)
  claim if succeeds {
    result.map(item => item.entry()) == returns.open_entries(headings, entries)
  }

  claim if fails found {
    any across: Fault {
      returns.is_first_unclear(across, statuses) and numbering.places(across, found)
    }
  }

  tracking.open_items(contents) catch fault {
    proof blame.unclear_is_within(fault, headings, entries, numbering.counts.sum())
    fail numbering.locate(fault)
  }
}

fn run(options: Options) {
  // The input is the one that the options name, and it's read only once.
  claim before read_input(sources) { sources == options.sources }
  claim read_input.calls.size <= 1
  claim never uses files except [read_input]
  claim never uses Stdin except [read_input]

  // Nothing is printed until the whole input has passed.
  claim before io.with_stdout(_) { reader.read returned _ }
  claim never uses Stdout except [io.with_stdout]

  // What's printed is just what the spec gives for the bytes that were read, joined.
  claim if succeeds {
    last read_input returned batch and joining.are_valid(batch.files()) and {
      input = joining.joined(batch.files())
      match options.view {
        :items => io.printed() == output.listing(inputs.entries(input))
        :totals => last totals.rows returned rows
          and output.are_totals(rows, inputs.entries(input), :apart)
          and io.printed() == output.summary(rows)
        :open_items => returns.are_clear(inputs.statuses(input))
          and io.printed() == output.listing(inputs.open_entries(input))
        :open_totals => returns.are_clear(inputs.statuses(input))
          and last totals.rows returned rows
          and output.are_totals(rows, inputs.open_entries(input), :together)
          and io.printed() == output.summary(rows)
        :status => io.printed() == output.overview(inputs.statuses(input))
      }
    }
  }

  // An input is only refused for the spec's reason, and a refusal prints nothing.
  claim if fails FileFault(found) {
    last read_input returned batch
      and if joining.are_valid(batch.files()) {
        options.view is :open_items | :open_totals
          and joining.is_first_unclear(found, batch.files())
      } else {
        joining.is_first_fault(found, batch.files())
      }
  }

  claim if fails EmptyFile(empty) {
    last read_input returned batch and joining.is_first_empty(empty.file, batch.files())
  }

  claim if fails and not (fails io.Error) { io.with_stdout never called }

  // Nothing else can stop a valid input once it has been read, unless its output is lost.
  claim if fails Refusal(_) { read_input failed _ }
  claim if fails io.Error(_) { io.with_stdout failed _ }

  // A failure is never placed in a file that wasn't named.
  claim if fails FileFault(found) { found.file < options.sources.size }
  claim if fails EmptyFile(empty) { empty.file < options.sources.size }
  claim if fails Refusal(:not_found(file) | :unreadable(file)) { file < options.sources.size }

  batch = read_input(options.sources)
  Accepted { contents, numbering } = reader.read(batch)
  match options.view {
    :items => print_items(contents.items)
    :totals => print_totals(totals.rows(contents.items, :apart))
    :open_items => print_items(open_items_or_file_fault(contents, numbering))
    :open_totals =>
      print_totals(totals.rows(open_items_or_file_fault(contents, numbering), :together))
    :status => print_returns(tracking.all_returns(contents))
  }
}

// Says which file a failure is in, if there are several. A line break in its name is escaped, so
// that the failure is still one line.
fn place(file: Size, sources: [Source]) -> Text {
  proved require file < sources.size
  claim not (result.has('\n') or result.has('\r'))
  claim if sources.size == 1 {
    result == ""
  } else if not (sources[file].name.has('\n') or sources[file].name.has('\r')) {
    result == " in {sources[file].name}"
  }

  if sources.size == 1 { return "" }
  name = sources[file].name.replace("\n", `\x0a`).replace("\r", `\x0d`)
  " in {name}"
}

fn report(exit_code: u8, message: Str) -> u8 {
  io.print_error("error: {message}")
  exit_code
}

fn main() -> u8 {
  claim before run(options) { last read_options returned given and options == given }
  claim read_options.calls.size == 1 and run.calls.size == if read_options failed _ { 0 } else { 1 }
  claim (result == 0) == (run returned _)
  claim never uses Stdout except [run]
  claim never uses Log except [io.print_error]
  claim never uses files except [run]
  claim never uses Stdin except [run]

  // A failure is reported once, and a fault with its own code, segment and file.
  claim io.print_error.calls.size == if result == 0 { 0 } else { 1 }
  claim before io.print_error(message) {
    every run(options) failed failure {
      if failure is FileFault { file, kind, segment_in_file } {
        message == "error: {kind.code} at segment {segment_in_file}{place(file, options.sources)}"
      }
    }
  }

  options = read_options() catch _ { return report(2, "usage") }
  sources = options.sources
  run(options) catch failure {
    return match failure {
      Refusal(:not_found(file)) => report(3, "not-found{place(file, sources)}")
      Refusal(:unreadable(file)) => report(3, "unreadable{place(file, sources)}")
      Refusal(:too_large) => report(1, "too-large")
      EmptyFile { file } => report(1, "empty-input{place(file, sources)}")
      FileFault { file, kind, segment_in_file } =>
        report(1, "{kind.code} at segment {segment_in_file}{place(file, sources)}")
      io.Error(_) => report(101, "unwritable")
    }
  }

  0
}
