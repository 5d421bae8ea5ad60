// What taking several files must never do. These check that rules/joining says neither too much nor
// too little, against the rules for a single input.
import ../faults { Fault, FileFault }
import ../proofs/joins
import ./returns
import ./inputs { pieces }
import ./joining { joined }

// A file that's named alone is judged, and its fault numbered, just as a single input is.
pub proof fn one_file_is_a_single_input(file: [u8], found: FileFault) {
  spec fault = Fault { kind: found.kind, segment: found.segment_in_file }
  claim joined([file]) == file and joining.are_valid([file]) == inputs.is_valid(file)
  claim joining.is_first_empty(0, [file]) == inputs.is_empty(file)
  claim if joining.is_first_fault(found, [file]) { inputs.is_first_fault(fault, file) }
  claim if joining.is_first_unclear(found, [file]) {
    returns.is_first_unclear(fault, inputs.statuses(file))
  }
}

// P10. What's printed depends only on the joined bytes, so this is all that could differ.
pub proof fn good_files_pass_as_if_joined(files: [[u8]]) {
  require every file in files { inputs.is_valid(file) }
  claim joining.are_valid(files) == joining.are_valid([joined(files)])
}

// No segment is lost, made up or split another way where two files meet.
pub proof fn no_file_changes_anothers_segments(files: [[u8]]) {
  require joining.are_valid(files)
  claim pieces(joined(files)) == files.flat_map(file => pieces(file))

  joins.split_alike_when_joined(files)
}

// A file that stops short of its IEA never passes, whatever the next one holds, and no later file
// is blamed for it.
pub proof fn no_cut_file_hides_behind_another(files: [[u8]], cut: Int, found: FileFault) {
  require 0 <= cut < files.size, pieces(files[cut]).last()?.id != :iea
  claim not joining.are_valid(files)
  claim if joining.is_first_fault(found, files) and found.file > cut {
    not inputs.is_valid(files[found.file])
  }

  if joining.all_split(files) and joining.is_first_fault(found, files) and found.file > cut {
    joins.has_its_place(files, found.file)
  }
}
