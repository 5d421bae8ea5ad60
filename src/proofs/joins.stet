// How the segments of some files lie among those of the same files joined.
import ../delimiters { Delimiters }
import ../faults { Fault, FileFault }
import ../rules/inputs { pieces }
import ../rules/joining { all_split, joined, segment_count, splits }
import ../rules/nesting
import ../rules/sets
import ../rules/splitting { first_piece, split }

const blanks = ascii_set(" \r\n")

pub proof fn starts_with_a_header(file: [u8]) {
  require splits(file)
  claim pieces(file).size > 0 and pieces(file)[0].id is :isa
}

proof fn keeps_first_piece(rest: [u8], more: [u8], current: Delimiters?) {
  claim if first_piece(rest, current) returns piece {
    first_piece(rest + more, current) returns same and same == piece
  }
}

proof fn splits_in_turn(one: [u8], other: [u8], current: Delimiters?) {
  require split(one, current).fault is none, split(other, none).fault is none
  decreases one.size
  claim split(one + other, current).fault is none
  claim split(one + other, current).pieces == split(one, current).pieces + pieces(other)

  spec start = one.skip(0, blanks)
  spec rest = one[start..]
  if rest.is_empty() {
    spec skipped = other.skip(0, blanks)
    skip_is(one + other, 0, blanks, one.size + skipped)
    prove (one + other)[one.size + skipped..] == other[skipped..]
    prove split(one + other, current) == split(other, none)
  } else if first_piece(rest, current) returns piece {
    spec later = rest[piece.bytes.size + 1..]
    skip_is(one + other, 0, blanks, start)
    prove (one + other)[start..] == rest + other
    keeps_first_piece(rest, other, current)
    prove (rest + other)[piece.bytes.size + 1..] == later + other
    splits_in_turn(later, other, piece.delimiters)
  }
}

pub proof fn split_alike_when_joined(files: [[u8]]) {
  require all_split(files)
  decreases files.size
  claim split(joined(files), none).fault is none
  claim pieces(joined(files)) == files.flat_map(file => pieces(file))
  claim pieces(joined(files)).size == segment_count(files)
  claim if files.size > 0 { splits(joined(files)) }

  if files.last() is some(file) {
    spec earlier = files[..files.size - 1]
    split_alike_when_joined(earlier)
    splits_in_turn(joined(earlier), file, none)
  }
}

pub proof fn has_its_place(files: [[u8]], at: Int) {
  require all_split(files), 0 <= at < files.size

  spec all = pieces(joined(files))
  spec (start, end) = (segment_count(files[..at]), segment_count(files[..at + 1]))
  claim 0 <= start < end <= all.size and end == start + pieces(files[at]).size
  claim all[start].id is :isa and joining.is_closed(files[at]) == (all[end - 1].id is :iea)

  split_alike_when_joined(files)
  split_alike_when_joined(files[..at])
  starts_with_a_header(files[at])
  prove all
    == files[..at].flat_map(file => pieces(file))
      + pieces(files[at])
      + files[at + 1..].flat_map(file => pieces(file))
}

// If a file's header is in its place, and nothing before it is wrong, the earlier files are closed.
pub proof fn closes_earlier_files(files: [[u8]], at: Int) {
  require all_split(files), 0 <= at < files.size

  spec all = pieces(joined(files))
  spec start = segment_count(files[..at])

  require nesting.is_sound_before(all, start), nesting.id_before(all, start) is :iea
  decreases at

  claim joining.all_closed(files[..at])

  if at > 0 {
    has_its_place(files, at - 1)
    closes_earlier_files(files, at - 1)
  }
}

pub proof fn reconciled_are_closed(files: [[u8]]) {
  require all_split(files), nesting.reconciles(pieces(joined(files)))
  claim joining.all_closed(files)

  if files.size > 0 {
    split_alike_when_joined(files)
    has_its_place(files, files.size - 1)
    closes_earlier_files(files, files.size - 1)
  }
}

// Any fault in the joined envelopes is its own file's, unless that file's header is out of place.
pub proof fn envelope_fault_stays_first(found: FileFault, across: Fault, files: [[u8]]) {
  spec all = pieces(joined(files))

  require all_split(files), joining.is_same_fault(found, across, files)
  require nesting.is_first_fault(across, all)
  require found is not FileFault { kind: :bad_order, segment_in_file: 1, .. }

  claim joining.is_first_fault(found, files)

  split_alike_when_joined(files)
  has_its_place(files, found.file)
  if across.kind is not :unclosed { closes_earlier_files(files, found.file) }
}

pub proof fn content_fault_stays_first(across: Fault, files: [[u8]]) {
  spec all = pieces(joined(files))

  require all_split(files), nesting.reconciles(all), sets.is_first_fault(across, all)

  claim every found: FileFault {
    if joining.is_same_fault(found, across, files) { joining.is_first_fault(found, files) }
  }

  split_alike_when_joined(files)
  reconciled_are_closed(files)
  prove every piece in all { sets.element_fault(piece) != :unclosed }
}
