// Edits that may make a valid document invalid.
import ./documents { Document }

// Values at and around the edges of the elements' forms.
pub const values: List<Text> = [
  "",
  " ",
  "  ",
  "    ",
  ">",
  "A>",
  "0",
  "1",
  "01",
  "2",
  "AN",
  "180",
  "0001",
  "00001",
  "00401",
  "004010",
  "0040101",
  "000000001",
  "000000002",
  "0000000001",
  "00000000001",
  "1.",
  ".5",
  "0.000",
  "1.0000",
  "999999999.999",
  "-1",
  "20230229",
  "19000229",
  "00000101",
  "00040229",
  "99991231",
  "20241301",
  "x".repeat(30),
  "x".repeat(31),
  "x".repeat(48),
  "x".repeat(49),
  "004010".repeat(12_000),  // Many elements have no size limit.
]

// Each number picks a segment, an element or one of `values`, and wraps around.
pub type Edit =
  | delete(at: u8)
  | insert_copy(source: u8, target: u8)
  | set_element(at: u8, position: u8, value: u8)

pub fn apply(edit document: Document, change: Edit) {
  size = document.size
  match change {
    :delete(at) => _ = document.remove(Int(at) % size)
    :insert_copy(source, target) =>
      document.insert(Int(target) % (size + 1), document[Int(source) % size])
    :set_element(at, position, value) => {
      edit segment = document[Int(at) % size]
      index = Int(position) % (segment.size + 1)
      segment.grow_to(index + 1, "")
      segment[index] = values[Int(value) % values.size]
    }
  }
}

// Makes each SE01 right again, so that an edited set can reach the third pass.
pub fn mend_counts(edit document: Document) {
  var count = 0
  for edit segment in document {
    count = if segment[0] == "ST" { 1 } else { count + 1 }
    if segment[0] == "SE" { segment[1] = "{count}" }
  }
}
