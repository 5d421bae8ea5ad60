import ./damage
import ./documents { Step, Style, every_kind_of_step }
import ./faults { EmptyFile, FileFault }
import ./lines
import ./model
import ./samples { Header, batch_of, bgn, iea, patched, with_sets }
import ./totals

// Returns both of the program's outputs.
fn outputs(input: [u8]) -> (List<Text>, List<Text>) {
  batch = batch_of([input])
  items = read(batch).contents.items
  (items.map(item => lines.of_item(item)), totals.rows(items, :apart).map(row => lines.of_row(row)))
}

fn is_refused(input: [u8]) -> Bool {
  _ = read(batch_of([input])) catch _ { return true }
  false
}

// Makes allowed delimiters out of any three bytes. It leaves out the point, which is the only
// allowed byte that occurs in a document's data.
fn allowed_style(bytes: Style) -> Style {
  terminator = next_allowed(bytes.2, ['.'])
  element = next_allowed(bytes.0, ['.', '\r', '\n', terminator])
  (element, next_allowed(bytes.1, ['.', '\r', '\n', terminator, element]), terminator)
}

fn next_allowed(start: u8, excluded: [u8]) -> u8 {
  var byte = start
  while byte is 'A'..='Z' | 'a'..='z' | '0'..='9' | ' ' or excluded.has(byte) { byte = byte +% 1 }
  byte
}

test "P4: other delimiters leave the output unchanged" (
  steps: List<Step>,
  first: Style,
  second: Style,
) {
  document = documents.build(steps)
  rewritten = documents.write(document, [allowed_style(first), allowed_style(second)])
  expect outputs(rewritten) == outputs(documents.write(document))
}

test "P4: every allowed byte works as each delimiter" {
  byte = u8(each(0..256))
  bytes: Style = each((byte, '>', '~'), ('*', byte, '~'), ('*', '>', byte))
  document = documents.build(every_kind_of_step)
  expect outputs(documents.write(document, [allowed_style(bytes)]))
    == outputs(documents.write(document))
}

test "P4: a point works as each delimiter, if no quantity has one" {
  style: Style = each(('.', '>', '~'), ('*', '.', '~'), ('*', '>', '.'))
  document = documents.build([:item(:whole, :lower, none), :ignored])
  expect outputs(documents.write(document, [style])) == outputs(documents.write(document))
}

test "P5: a valid input fails without any one of its segments" (steps: List<Step>, second: Style) {
  document = documents.build(steps)
  styles = [documents.usual_style, allowed_style(second)]
  whole = documents.write(document, styles)
  expect not is_refused(whole)

  var start = 0
  for segment in document {
    end = start + segment.sum(part => part.size + 1)
    expect is_refused(concat([whole[..start], whole[end..]]))
    start = end
  }

  expect start == whole.size
}

fn expect_listing_as_modeled(input: [u8]) {
  expected = model.output([model.File { name: "-", bytes: input }], "") catch rejected {
    rejected.message
  }

  actual = outputs(input).0.join("") catch failure {
    match failure {
      FileFault { kind, segment_in_file, .. } => "{kind.code} at segment {segment_in_file}"
      EmptyFile(_) => "empty-input"
    }
  }

  expect actual == expected
}

// Generated edits seldom hit a given rule's boundary, so these three try every single edit.
test "every odd value in every element ends as the model says" {
  whole = documents.build(every_kind_of_step)
  at = each(0..whole.size)
  for position in 1..=whole[at].size {
    for value in 0..damage.values.size {
      var document = copy whole
      damage.apply(edit document, :set_element(u8(at), u8(position), u8(value)))
      expect_listing_as_modeled(documents.write(document))
    }
  }
}

test "every segment copied to every place ends as the model says" {
  whole = documents.build(every_kind_of_step)
  source = each(0..whole.size)
  for target in 0..=whole.size {
    var document = copy whole
    damage.apply(edit document, :insert_copy(u8(source), u8(target)))
    damage.mend_counts(edit document)
    expect_listing_as_modeled(documents.write(document))
  }
}

test "every byte changed to each kind of byte ends as the model says" {
  whole = documents.write(documents.build(every_kind_of_step))
  byte: u8 = each('*', '>', '~', ' ', '\n', '\t', '0', 'A', 'a', '.', u8(127), u8(128))
  for at in 0..whole.size {
    var input = copy whole
    input[at] = byte
    expect_listing_as_modeled(input)
  }
}

test "an element of any text has no size limit" {
  var document = documents.build(every_kind_of_step)
  (at, position) = each((1, 1), (1, 8), (2, 1))  // GS01, GS08 and ST01
  document[at][position].add("x".repeat(100_000))
  expect_listing_as_modeled(documents.write(document))
}

// Returns the products, or else the fault's code, its segment and its file's position.
fn verdict(files: [[u8]]) -> Text {
  batch = batch_of(files)
  accepted = read(batch) catch failure {
    return match failure {
      FileFault { file, kind, segment_in_file } => "{kind.code} {segment_in_file} in {file}"
      EmptyFile { file } => "empty-input in {file}"
    }
  }

  accepted.contents.items.map(item => item.product).join(" ")
}

// Each has nine segments, and the fifth is its BLI.
const file_a = with_sets(["{bgn}BLI*UP*a*1~RDR*RT~"])
const file_b = Header { control: "2" }.with_sets(["{bgn}BLI*UP*b*1~RDR*RT~"])
const file_c = Header { control: "3" }.with_sets(["{bgn}BLI*UP*c*1~RDR*RT~"])

test "files follow one another, and may not repeat an interchange" {
  expect verdict([file_c + "\r\n", " " + file_a, file_b]) == "c a b"
  expect verdict([file_a, file_b, file_c + file_a]) == "duplicate 10 in 2"
}

test "a segment is counted within its file, from the first to the last" {
  newer = Header { control: "2", version: "00501" }.with_sets(["{bgn}BLI*UP*b*1~RDR*RT~"])
  expect verdict([file_a, newer, file_c]) == "unsupported 1 in 1"
  expect verdict([file_a, patched(file_b, "IEA*1", "IEA*2"), file_c]) == "count-mismatch 9 in 1"
  expect verdict([file_a, file_b + "N1~", file_c]) == "bad-order 10 in 1"
  expect verdict([file_a + file_b, patched(file_c, "c*1", "c*X")]) == "bad-element 5 in 1"
}

test "each pass covers every file before the next begins" {
  bad_item = patched(file_a, "a*1", "a*X")
  bad_count = patched(file_b, "SE*5", "SE*4")
  expect verdict([bad_item, file_b, file_c]) == "bad-element 5 in 0"
  expect verdict([bad_item, bad_count, file_c]) == "count-mismatch 7 in 1"
  expect verdict([bad_item, bad_count, file_c + "x~"]) == "bad-segment 10 in 2"
}

test "a blank file is found when splitting reaches it" {
  blank = each("", " \r\n")
  expect verdict([file_a, blank, "x"]) == "empty-input in 1"
  expect verdict([file_a, "x", blank]) == "no-header 1 in 1"
  expect verdict([patched(file_a, iea, ""), blank, blank]) == "empty-input in 1"
}

test "a file that was cut short is blamed, whatever follows it" {
  kept = file_a[..each(3..file_a.size)]
  whole = kept.count("~")
  if kept.ends_with("~") {
    expect verdict([file_b, kept]) == "unclosed {whole} in 1"
    expect verdict([file_b, kept, file_c]) == "unclosed {whole} in 1"
    expect verdict([kept, patched(file_c, "SE*5", "SE*4")]) == "unclosed {whole} in 0"
  } else {
    expect verdict([file_b, kept, file_c]) == "truncated {whole + 1} in 1"
  }
}

test "neither a segment nor an interchange runs on into the next file" {
  expect verdict([file_a.trim_suffix("~"), "~"]) == "truncated 9 in 0"
  expect verdict([file_a.trim_suffix(iea), iea]) == "no-header 1 in 1"
}
