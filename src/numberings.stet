// Once the files have been split, their segments are numbered across the whole input, since that
// gives input order. This turns such a number back into a file, and a number within it.
import ./faults { Fault, FileFault }
import ./rules/joining

// How many segments each file has.
pub data Numbering { counts: List<Size> }

pub spec fn Numbering.is_of(self, files: [[u8]]) -> Bool {
  @counts.size == files.size
    and (every at in 0..files.size { @counts[at] == joining.pieces(files[at]).size })
}

pub fn Numbering.locate(self, fault: Fault) -> FileFault {
  proved require 1 <= fault.segment <= @counts.sum()
  claim result.file < @counts.size and 1 <= result.fault.segment <= @counts[result.file]
  claim @counts[..result.file].sum() + result.fault.segment == fault.segment
  claim result.fault.kind == fault.kind

  var file: Size = 0, segment = fault.segment
  while segment > @counts[file] {
    invariant file < @counts.size and segment >= 1
    invariant @counts[..file].sum() + segment == fault.segment

    segment -= @counts[file]
    file += 1
  }

  FileFault { file, fault: Fault { kind: fault.kind, segment } }
}
