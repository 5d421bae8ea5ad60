// Checks a whole input, and returns its sets and their items.
import ./batches { Batch }
import ./contents
import ./envelopes
import ./faults { EmptyFile, EmptyInput, Fault, FileFault }
import ./items { Contents }
import ./numberings { Numbering }
import ./rules/inputs
import ./rules/joining
import ./segments

// Each pass covers the whole input before the next begins, so the failure is the first fault of the
// earliest pass that has one (R1).
pub fn read(batch: Batch) -> (Contents, Numbering) {
  spec files = batch.files()
  proved require files.size > 0
  proved require batch.bytes.size <= 67_108_864  // This limit comes from the spec.

  // Whatever the bytes are, it ends in one of the ways below (P6).
  claim never panics
  claim terminates

  // It accepts every valid input and no other, and returns just that input's sets and items, in
  // order.
  claim succeeds == joining.are_valid(files)
  claim if succeeds {
    result.0.items.map(item => item.entry()) == inputs.entries(batch.bytes)
  }

  claim if succeeds {
    result.0.headings() == inputs.headings(batch.bytes) and result.0.is_indexed()
  }

  claim if succeeds { result.1.is_of(files) }
  claim (fails EmptyFile) == any at in 0..files.size { joining.is_first_empty(at, files) }
  claim if fails EmptyFile(empty) { joining.is_first_empty(empty.file, files) }
  claim if fails FileFault(found) { joining.is_first_fault(found, files) }
  claim if succeeds {
    split_each(batch) returned _ and envelopes.check(batch.bytes) returned _
  }

  numbering = split_each(batch)
  envelopes.check(batch.bytes) catch fault { fail locate_envelope_fault(fault, numbering) }
  found = contents.read(batch.bytes) catch fault { fail numbering.locate(fault) }
  (found, numbering)
}

// The first pass takes each file by itself, so each starts with a header and ends between segments.
// The other passes can then take them joined.
fn split_each(batch: Batch) -> Numbering {
  var counts = List<Size>()
  for file in 0..batch.file_count() {
    count = segments.check(batch.file(file)) catch failure {
      match failure {
        Fault(fault) => fail FileFault { file, fault }
        EmptyInput(_) => fail EmptyFile { file }
      }
    }

    counts.push(count)
  }

  Numbering { counts }
}

// The header that starts a file is only out of place if the file before it ends inside an envelope,
// and then that's the one to blame.
fn locate_envelope_fault(fault: Fault, numbering: Numbering) -> FileFault {
  found = numbering.locate(fault)
  if found.fault is not Fault { kind: :bad_order, segment: 1 } { return found }
  numbering.locate(Fault { kind: :unclosed, segment: fault.segment - 1 })
}
