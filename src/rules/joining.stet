// What the spec makes of several files, each of which has to hold whole interchanges (R20).
import ../faults { Fault, FileFault }
import ./returns
import ./inputs { pieces }
import ./nesting
import ./splitting

pub spec fn joined(files: [[u8]]) -> [u8] { files.flat_map(file => file) }

// By itself, it passes the first pass.
pub spec fn splits(file: [u8]) -> Bool {
  not inputs.is_empty(file) and splitting.split(file, none).fault is none
}

pub spec fn all_split(files: [[u8]]) -> Bool {
  every file in files { splits(file) }
}

pub spec fn is_closed(file: [u8]) -> Bool {
  nesting.id_before(pieces(file), pieces(file).size) is :iea
}

pub spec fn all_closed(files: [[u8]]) -> Bool {
  every file in files { is_closed(file) }
}

pub spec fn segment_count(files: [[u8]]) -> Int { files.sum(file => pieces(file).size) }

pub spec fn are_valid(files: [[u8]]) -> Bool {
  all_split(files) and all_closed(files) and inputs.is_valid(joined(files))
}

// R2. Splitting reaches this file, and finds nothing in it.
pub spec fn is_first_empty(at: Int, files: [[u8]]) -> Bool {
  0 <= at < files.size and all_split(files[..at]) and inputs.is_empty(files[at])
}

// R1. It's the first fault of the earliest pass that has one.
pub spec fn is_first_fault(found: FileFault, files: [[u8]]) -> Bool {
  if found.file >= files.size { return false }
  (earlier, file) = (files[..found.file], files[found.file])
  if not all_split(files) {
    all_split(earlier)
      and splitting.split(file, none).fault == found.kind
      and found.segment_in_file == pieces(file).size + 1
  } else if found.kind is :unclosed {
    not is_closed(file)
      and found.segment_in_file == pieces(file).size
      and nesting.is_sound_before(
        pieces(joined(files)),
        segment_count(earlier) + found.segment_in_file,
      )
  } else {
    all_closed(earlier) and any across: Fault {
      is_same_fault(found, across, files) and inputs.is_first_fault(across, joined(files))
    }
  }
}

// R19.
pub spec fn is_first_unclear(found: FileFault, files: [[u8]]) -> Bool {
  any across: Fault {
    is_same_fault(found, across, files)
      and returns.is_first_unclear(across, inputs.statuses(joined(files)))
  }
}

// `found` names one of its file's own segments, which `across` numbers from the first file's start.
pub spec fn is_same_fault(found: FileFault, across: Fault, files: [[u8]]) -> Bool {
  found.file < files.size
    and 1 <= found.segment_in_file <= pieces(files[found.file]).size
    and across.segment == segment_count(files[..found.file]) + found.segment_in_file
    and across.kind == found.kind
}
