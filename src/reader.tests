import ./documents { Step, Style }
import ./lines
import ./totals

// Returns both of the program's outputs.
fn outputs(input: [u8]) -> (List<Text>, List<Text>) {
  items = read(input)
  (items.map(item => lines.of_item(item)), totals.rows(items).map(row => lines.of_row(row)))
}

fn is_refused(input: [u8]) -> Bool {
  _ = read(input) catch _ { return true }
  false
}

// Makes allowed delimiters out of any three bytes. It leaves out the point, which is the only
// allowed byte that occurs in a document's data.
fn allowed_style(bytes: Style) -> Style {
  terminator = next_allowed(bytes.2, ['.'])
  element = next_allowed(bytes.0, ['.', '\r', '\n', terminator])
  (element, next_allowed(bytes.1, ['.', '\r', '\n', terminator, element]), terminator)
}

fn next_allowed(start: u8, excluded: [u8]) -> u8 {
  var byte = start
  while byte is 'A'..='Z' | 'a'..='z' | '0'..='9' | ' ' or excluded.has(byte) { byte = byte +% 1 }
  byte
}

test "P4: other delimiters leave the output unchanged" (
  steps: List<Step>,
  first: Style,
  second: Style,
) {
  document = documents.build(steps)
  rewritten = documents.write(document, [allowed_style(first), allowed_style(second)])
  expect outputs(rewritten) == outputs(documents.write(document))
}

const every_kind_of_step: List<Step> = [
  :item(:tenths, :lower, documents.Rdr { disposition: :spaced, reason: :usual }),
  :ignored,
  :open(:set, :usual, documents.Rdr { disposition: :lower, reason: :upper }),
  :item(:whole, none, none),
  :open(:group, :lower, none),
  :open(:interchange, :upper, none),
  :item(:largest, none, none),
]

test "P4: every allowed byte works as each delimiter" {
  byte = u8(each(0..256))
  bytes: Style = each((byte, '>', '~'), ('*', byte, '~'), ('*', '>', byte))
  document = documents.build(every_kind_of_step)
  expect outputs(documents.write(document, [allowed_style(bytes)]))
    == outputs(documents.write(document))
}

test "P5: a valid input fails without any one of its segments" (steps: List<Step>, second: Style) {
  document = documents.build(steps)
  styles = [documents.usual_style, allowed_style(second)]
  whole = documents.write(document, styles)
  expect not is_refused(whole)

  var start = 0
  for segment in document {
    end = start + segment.sum(part => part.size + 1)
    expect is_refused(concat([whole[..start], whole[end..]]))
    start = end
  }

  expect start == whole.size
}
