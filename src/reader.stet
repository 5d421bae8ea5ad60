// Checks a whole input, and returns its notices and their items.
import ./batches { Batch }
import ./contents
import ./envelopes
import ./faults { EmptyFile, EmptyInput, Fault, FileFault }
import ./items { Contents }
import ./numberings { Numbering }
import ./proofs/blame
import ./proofs/joins
import ./rules/inputs
import ./rules/joining
import ./rules/nesting
import ./segments

// What a valid input holds, and the numbering that puts a later fault in its file.
pub data Accepted { contents: Contents, numbering: Numbering }

// Each pass covers the whole input before the next begins, so the failure is the first fault of the
// earliest pass that has one (R1).
pub fn read(batch: Batch) -> Accepted {
  spec files = batch.files()
  spec input = joining.joined(files)
  proved require files.size > 0
  proved require input.size <= 67_108_864  // This limit comes from the spec.

  // Whatever the bytes are, it ends in one of the ways below (P6).
  claim never panics
  claim terminates

  // It accepts every valid input and no other, and returns just that input's notices and items, in
  // order.
  claim succeeds == joining.are_valid(files)
  claim if succeeds {
    result.contents.items.map(item => item.entry()) == inputs.entries(input)
  }

  claim if succeeds {
    result.contents.headings() == inputs.headings(input) and result.contents.is_indexed()
  }

  claim if succeeds { result.numbering.is_of(files) }
  claim if succeeds {
    blame.are_within(result.contents.headings(), result.numbering.counts.sum())
  } by {
    blame.headings_are_within(inputs.pieces(input), inputs.pieces(input).size)
  }

  claim (fails EmptyFile) == any at in 0..files.size { joining.is_first_empty(at, files) }
  claim if fails EmptyFile(empty) { joining.is_first_empty(empty.file, files) }
  claim if fails FileFault(found) { joining.is_first_fault(found, files) }
  claim if succeeds { split_each returned _ and envelopes.check(input) returned _ }

  numbering = split_each(batch)
  proof joins.split_alike_when_joined(files)
  check_envelopes(batch, numbering)
  found = contents.read(batch.joined) catch fault {
    proof joins.content_fault_stays_first(fault, files)
    fail numbering.locate(fault)
  }

  Accepted { contents: found, numbering }
}

// The first pass takes each file by itself, so each starts with a header and ends between segments.
// The other passes can then take them joined.
fn split_each(batch: Batch) -> Numbering {
  spec files = batch.files()
  claim succeeds == joining.all_split(files)
  claim if succeeds { result.is_of(files) }
  claim (fails EmptyFile) == any at in 0..files.size { joining.is_first_empty(at, files) }
  claim if fails EmptyFile(empty) { joining.is_first_empty(empty.file, files) }
  claim if fails FileFault(found) { joining.is_first_fault(found, files) }

  var counts = List<Size>()
  for file in 0..batch.file_count() {
    invariant joining.all_split(files[..file]) and Numbering { counts }.is_of(files[..file])

    count = segments.check(batch.file(file)) catch failure {
      match failure {
        Fault { kind, segment } => fail FileFault { file, kind, segment_in_file: segment }
        EmptyInput(_) => fail EmptyFile { file }
      }
    }

    counts.push(count)
  }

  Numbering { counts }
}

fn check_envelopes(batch: Batch, numbering: Numbering) {
  spec files = batch.files()
  spec input = joining.joined(files)
  proved require joining.all_split(files) and numbering.is_of(files)
  claim succeeds == nesting.reconciles(inputs.pieces(input))
  claim if succeeds {
    joining.all_closed(files) and envelopes.check(input) returned _
  }

  claim if fails found { joining.is_first_fault(found, files) }

  proof joins.split_alike_when_joined(files)
  envelopes.check(batch.joined) catch fault {
    found = numbering.locate(fault)
    proof joins.has_its_place(files, found.file)
    if found is not FileFault { kind: :bad_order, segment_in_file: 1, .. } {
      proof joins.envelope_fault_stays_first(found, fault, files)
      fail found
    }

    // The header that starts a file is only out of place if the file before it ends inside an
    // envelope, so that's the one to blame.
    proof joins.has_its_place(files, found.file - 1)
    fail numbering.at_end(found.file - 1, :unclosed)
  }

  proof joins.reconciled_are_closed(files)
}
