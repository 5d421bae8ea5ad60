// Facts about the parts that a separator divides some bytes into.
part of segments

proof fn parts_fill_the_whole(bytes: [u8], separator: u8) {
  claim bytes.parts(separator).sum(part => part.size + 1) == bytes.size + 1
}

proof fn last_part_ends_the_whole(bytes: [u8], separator: u8) {
  claim bytes.parts(separator).last() is some(part) and bytes.ends_with(part)
}

proof fn parts_hold_the_other_bytes(bytes: [u8], separator: u8) {
  claim every part in bytes.parts(separator) {
    every byte in part { byte != separator and bytes.has(byte) }
  }
}
