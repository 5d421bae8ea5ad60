import ./samples { isa, patched, with_delimiters }

fn ids(input: [u8]) -> List<Id> { Segments(input).map(segment => segment.id) }

// Returns the header with one byte changed, counting from 1 as the spec does.
fn header_with(position: Int, byte: u8) -> List<u8> {
  var header = copy isa.bytes
  header[position - 1] = byte
  header
}

test "an input of blanks is empty" { expect check(each("", " \r\n ")) fails EmptyInput {} }

test "the first segment has to be a header" {
  input = each("GS*AN~", "IS", "isa", "\t{isa}", "~{isa}")
  expect check(input) fails Fault { kind: :no_header, segment: 1 }
}

test "blanks are skipped before each segment and at the end" {
  expect ids(" \r\n{isa}\r\n GS*1~\nN1~ \n") == [:isa, :gs, :other]
  expect ids(with_delimiters(isa, terminator: "\n") + "\nGS*1\n\n\nST\n") == [:isa, :gs, :st]
}

test "a short header is truncated" {
  expect check(isa[..each(3..106)]) fails Fault { kind: :truncated, segment: 1 }
  expect check("{isa}ISAAC*1~") fails Fault { kind: :truncated, segment: 2 }
}

test "a header's delimiters have to be allowed" {
  component: u8 = each('*', '~', 'A', 'z', '0', ' ', '\r', '\n')
  expect check(header_with(105, component)) fails Fault { kind: :bad_header, segment: 1 }
}

test "a terminator may be a control byte or above 127" {
  expect ids(header_with(106, each('\r', '\n', '\t', u8(0), u8(0x85)))) == [:isa]
}

test "a header's first 15 elements hold no delimiter and no unprintable byte" {
  position = each(5..104)
  byte = each('*', '>', '~', u8(31), u8(127))
  if isa[position - 1] == byte { return }
  expect check(header_with(position, byte)) fails Fault { kind: :bad_header, segment: 1 }
}

test "a header's elements have fixed widths" {
  shifted = each(patched(isa, "*U*00401", "*U0*0401"), patched(isa, "P*>", "PP>"))
  expect check(shifted) fails Fault { kind: :bad_header, segment: 1 }
}

test "delimiters apply until the next header" {
  second = with_delimiters(isa, element: "|", terminator: "!")
  input = "{isa}N1*a|b!~{second}N1|a*b~!"
  firsts = Segments(input).map(segment => segment.element(1).utf8_lossy())
  expect firsts == ["00", "a|b!", "00", "a*b~"]
}

test "a segment with no terminator is truncated, whatever it holds" {
  expect check(isa + each("GS*AN", "?\t", "GS*AN\n")) fails Fault { kind: :truncated, segment: 2 }
}

test "a segment needs a well-formed ID and printable bytes" {
  segment = each("", "*1", "A", "ABCD", "1A", "Ab", "A>", "N1 *x", "N1*\t", "N1*a\nb", "N1*é")
  expect check("{isa}N1~{segment}~") fails Fault { kind: :bad_segment, segment: 3 }
}

test "elements are numbered from 1, and an absent one is empty" {
  input = "{isa}BLI*a**b>c~"
  segment = try Segments(input).last()
  expect [1, 2, 3, 4].map(at => segment.element(at).utf8_lossy()) == ["a", "", "b>c", ""]
}
