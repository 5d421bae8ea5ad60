// The ways that an input can break the spec's rules.

pub table Kind     | code: Str {
  no_header        | "no-header"
  truncated        | "truncated"
  bad_header       | "bad-header"
  bad_segment      | "bad-segment"
  bad_order        | "bad-order"
  unclosed         | "unclosed"
  missing_element  | "missing-element"
  bad_element      | "bad-element"
  unsupported      | "unsupported"
  count_mismatch   | "count-mismatch"
  control_mismatch | "control-mismatch"
  duplicate        | "duplicate"
  missing_segment  | "missing-segment"
  no_disposition   | "no-disposition"
  unclear          | "unclear"
}

// A broken rule, and the segment that broke it, counting from 1 in the bytes that a pass was given.
pub data Fault { kind: Kind, segment: Int }

// Those bytes have no segments at all, so there is none to blame.
pub data EmptyInput {}

// The same two, as they're reported. `file` is a position among the run's files, counting from 0.
pub data FileFault { file: Size, kind: Kind, segment_in_file: Int }
pub data EmptyFile { file: Size }
