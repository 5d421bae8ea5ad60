// Checks a whole input, and returns its items.
import ./contents
import ./envelopes
import ./items { Item }
import ./segments

// Each pass covers the whole input before the next begins, so the failure is the first fault of the
// earliest pass that has one (R1).
pub fn read(input: [u8]) -> List<Item> {
  claim if succeeds {
    segments.check(input) returned _ and envelopes.check(input) returned _
  }

  segments.check(input)
  envelopes.check(input)
  contents.read(input)
}
