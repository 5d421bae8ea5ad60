// Once the files have been split, their segments are numbered across the whole input, since that
// gives input order. This turns such a number back into a file, and a number within it.
import ./faults { Fault, FileFault, Kind }
import ./rules/inputs
import ./rules/joining

// How many segments each file has.
pub data Numbering { counts: List<Size> }

pub spec fn Numbering.is_of(self, files: [[u8]]) -> Bool {
  @counts.size == files.size
    and (every at in 0..files.size { @counts[at] == inputs.pieces(files[at]).size })
    and (every end in 0..=files.size {
      @counts[..end].sum() == joining.segment_count(files[..end])
    })
    and @counts.sum() == joining.segment_count(files)
}

pub spec fn Numbering.places(self, across: Fault, found: FileFault) -> Bool {
  found.file < @counts.size
    and 1 <= found.segment_in_file <= @counts[found.file]
    and across.segment == @counts[..found.file].sum() + found.segment_in_file
    and across.kind == found.kind
}

pub fn Numbering.locate(self, fault: Fault) -> FileFault {
  proved require 1 <= fault.segment <= @counts.sum()
  claim @places(fault, result)

  var file: Size = 0, segment = fault.segment
  while segment > @counts[file] {
    invariant file < @counts.size and segment >= 1
    invariant @counts[..file].sum() + segment == fault.segment

    segment -= @counts[file]
    file += 1
  }

  FileFault { file, kind: fault.kind, segment_in_file: segment }
}

// Returns a fault at a file's last segment.
pub fn Numbering.at_end(self, file: Size, kind: Kind) -> FileFault {
  proved require file < @counts.size

  FileFault { file, kind, segment_in_file: @counts[file] }
}
