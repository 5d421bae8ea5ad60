// Builds valid inputs from generated notices. There are few values, so that notices often share a
// return, a date or their items.
import ./samples { Header }

// ISA05 and ISA06.
pub table Sender  | qualifier: Str | text: Str {
  usual           | "ZZ"           | "SHOP"
  other_qualifier | "01"           | "SHOP"
  other_name      | "ZZ"           | "MART"
}

pub table Purpose | text: Str {
  original        | "00"
  replacement     | "05"
  cancellation    | "01"
  copied          | "07"
  other           | "04"
}

pub table Day | text: Str {
  early       | "20231231"
  middle      | "20240130"
  late        | "20240201"
}

pub table Goods | text: Str {
  no_items      | "RDR*RT~"
  one           | "RDR*RT~BLI*UP*1*2~"
  one_respelled | "BLI*UP*1*02.0*EA~N1*ST~RDR*RT~"
  one_spaced    | "RDR*RT* ~BLI*UP*1*2*  ~RDR*  *    ~"
  two           | "RDR*RT~BLI*UP*1*2~BLI*VN*2*.5*LB~RDR*SC*DM~"
  two_swapped   | "RDR*RT~BLI*VN*2*.5*LB~RDR*SC*DM~BLI*UP*1*2~"
}

// The spaces after a reference of two characters, which may fill its 30.
pub type Padding = Int where 0 <= it <= 28

pub data Sent {
  sender: Sender,
  is_test: Bool,
  is_second_return: Bool,
  padding: Padding,
  purpose: Purpose,
  day: Day,
  goods: Goods,
}

pub fn Sent.reference(self) -> Str {
  if @is_second_return { "r1" } else { "R1" }
}

fn Sent.body(self) -> Text {
  "BGN*{@purpose.text}*{@reference()}{" ".repeat(@padding)}*{@day.text}~{@goods.text}"
}

// Neighbors share an interchange where they can.
pub fn write(notices: [Sent]) -> Text {
  var input = ""
  for index, run in notices.chunks_by(sent => (sent.sender, sent.is_test)) {
    header = Header {
      sender_qualifier: run[0].sender.qualifier,
      sender: run[0].sender.text,
      control: "{index}",
      usage: if run[0].is_test { "T" } else { "P" },
    }

    bodies = run.map(sent => sent.body())
    input.add(header.with_sets(bodies.map(body => body[..])))
  }

  input
}
