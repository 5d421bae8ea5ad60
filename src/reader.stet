// Checks a whole input, and returns its sets and their items.
import ./contents
import ./envelopes
import ./faults { EmptyInput, Fault }
import ./items { Contents }
import ./rules/inputs
import ./segments

// Each pass covers the whole input before the next begins, so the failure is the first fault of the
// earliest pass that has one (R1).
pub fn read(input: [u8]) -> Contents {
  proved require input.size <= 67_108_864  // This limit comes from the spec.

  // Whatever the bytes are, it ends in one of the ways below (P6).
  claim never panics
  claim terminates

  // It accepts every valid input and no other, and returns just that input's sets and items, in
  // order.
  claim succeeds == inputs.is_valid(input)
  claim if succeeds {
    result.items.map(item => item.entry()) == inputs.entries(input)
  }

  claim if succeeds {
    result.headings() == inputs.headings(input) and result.is_indexed()
  }

  claim (fails EmptyInput) == inputs.is_empty(input)
  claim if fails Fault(fault) { inputs.is_first_fault(fault, input) }
  claim if succeeds {
    segments.check(input) returned _ and envelopes.check(input) returned _
  }

  segments.check(input)
  envelopes.check(input)
  contents.read(input)
}
