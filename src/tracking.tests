import ./lines
import ./reader
import ./samples { Header, batch_of, with_sets }
import ./traffic { Sent }

// A notice for return R1, on a day in January 2024. Its BGN is followed by `rest`.
fn notice(purpose: Str, day: Int, rest: Str = "") -> Text {
  "BGN*{purpose}*R1*202401{day.zero_pad(2)}~{rest}"
}

const one = "BLI*UP*a*1~RDR*RT~"
const two = "BLI*UP*a*2~RDR*RT~"

// Returns each return's state. An open or unclear one has its notice's position, counting from 0.
fn verdict(input: Str) -> Text {
  batch = batch_of([input])
  contents = reader.read(batch).contents
  segments = contents.notices.map(each_notice => each_notice.heading.bgn_number)
  all_returns(contents)
    .map(found => match found.state {
      :open(current) => "open {segments.find(current.heading.bgn_number) else -1}"
      :cancelled => "cancelled"
      :unclear(segment) => "unclear {segments.find(segment) else -1}"
    })
    .join(", ")
}

fn after(notices: [Str]) -> Text { verdict(with_sets(notices)) }

test "every purpose after every state" {
  // The results are for a new return, one that's open with `one`, a cancelled and an unclear one.
  (purpose, items, results) = each(
    ("00", one, ["open 0", "open 0", "unclear 1", "unclear 0"]),
    ("00", two, ["open 0", "unclear 1", "unclear 1", "unclear 0"]),
    ("00", "", ["open 0", "unclear 1", "unclear 1", "unclear 0"]),
    ("05", one, ["open 0", "open 1", "open 1", "open 1"]),
    ("05", "", ["open 0", "open 1", "open 1", "open 1"]),
    ("01", two, ["cancelled", "cancelled", "cancelled", "cancelled"]),
    ("07", two, ["open 0", "open 0", "cancelled", "unclear 0"]),
    ("04", one, ["unclear 0", "unclear 1", "unclear 1", "unclear 0"]),
  )
  next = notice(purpose, 2, items)
  expect after([next]) == results[0]
  for at, earlier in ["00", "01", "13"] {
    expect after([notice(earlier, 1, one), next]) == results[at + 1]
  }
}

test "notices are applied by date, and ties in input order" {
  expect after([notice("01", 2), notice("00", 1)]) == "cancelled"
  expect after([notice("01", 1), notice("00", 1)]) == "unclear 1"
  expect after([notice("00", 1), notice("01", 1)]) == "cancelled"
  expect after(["BGN*05*R1*99990101~", "BGN*01*R1*00011231~", notice("01", 31)]) == "open 0"
}

test "a return is unclear from the notice that last turned it so" {
  expect after([notice("04", 1), notice("05", 2), notice("04", 4), notice("04", 3)]) == "unclear 3"
}

test "a resend may spell its items differently" {
  resend = notice("00", 2, "RDR*RT~N1*ST~BLI*UP*a*01.0*EA~")
  expect after([notice("00", 1, one), resend]) == "open 0"
}

test "items differ by any of their six fields, their number or their order" {
  other = each(
    "BLI*VN*a*1~RDR*RT~{two}",
    "BLI*UP*a *1~RDR*RT~{two}",
    "BLI*UP*a*1.001~RDR*RT~{two}",
    "BLI*UP*a*1*LB~RDR*RT~{two}",
    "BLI*UP*a*1~RDR*SC~{two}",
    "{one}BLI*UP*a*2~RDR*RT*DM~",
    "{one}",
    "{one}{two}{two}",
    "{two}{one}",
  )
  expect after([notice("00", 1, one + two), notice("00", 2, other)]) == "unclear 1"
}

// The verdict on an original for R1, and then a cancellation that has this header and reference.
fn after_cancelling(header: Header, reference: Str) -> Text {
  cancellation = Header { ..header, control: "2" }.with_sets(["BGN*01*{reference}*20240102~"])
  verdict(with_sets([notice("00", 1)]) + cancellation)
}

test "a return is its exact ISA05, sender and reference, and a test belongs to none" {
  (header, reference) = each(
    (Header { sender_qualifier: "zz" }, "R1"),
    (Header { sender: " SHOP" }, "R1"),
    (Header { sender: "shop" }, "R1"),
    (Header {}, " R1"),
    (Header {}, "r1"),
  )
  expect after_cancelling(header, reference) == "open 0, cancelled"
  expect after_cancelling(Header {}, "R1 ") == "cancelled"
  expect after_cancelling(Header { receiver: "OTHER" }, "R1") == "cancelled"
  expect after_cancelling(Header { usage: "T" }, "R1") == "open 0"
}

// Returns the status line of MART's return R1, and the lines of its items if it's open.
fn standing(notices: [Sent]) -> List<Text> {
  input = traffic.write(notices)
  batch = batch_of([input])
  contents = reader.read(batch).contents
  all = all_returns(contents)
  found = all.first_where(
    one_return => one_return.key.sender == "MART" and one_return.key.reference == "R1"
  ) else return []
  var printed: List<Text> = [lines.of_return(found)]
  if found.state is :open(current) {
    printed.append(contents.items_of(current).map(item => lines.of_item(item)))
  }

  printed
}

test "P8: other returns' notices and tests leave a return as it is" (
  first: Sent,
  pairs: List<(Sent, Sent)>,
) {
  var own = List<Sent>(), mixed = List<Sent>()
  for (mine, other) in [(first, first)] + pairs {
    own.push(Sent { ..mine, sender: :other_name, is_test: false, is_second_return: false })
    mixed.push(own[own.size - 1])
    if other.sender is not :other_name or other.is_test or other.is_second_return {
      mixed.push(other)
    }
  }

  expect not standing(own).is_empty() and standing(mixed) == standing(own)
}
