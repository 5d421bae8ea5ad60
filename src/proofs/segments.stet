// Facts about the parts that a separator divides some bytes into.
part of segments

proof fn parts_fill_the_whole(bytes: [u8], separator: u8) {
  claim bytes.parts(separator).sum(part => part.size + 1) == bytes.size + 1
}

proof fn last_part_ends_the_whole(bytes: [u8], separator: u8) {
  claim bytes.parts(separator).last() is some(part) and bytes.ends_with(part)
}
