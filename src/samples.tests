// Pieces of input that the tests share.
import ./batches { Batch }

// The elements of an ISA that tests vary.
pub data Header {
  sender_qualifier: Text = "ZZ",  // ISA05
  sender: Text = "SHOP",          // ISA06, without its padding
  receiver: Text = "DEPOT",       // ISA08, without its padding, and GS03
  version: Text = "00401",        // ISA12
  control: Text = "1",            // ISA13, without its leading zeros
  usage: Text = "P",              // ISA15, which is T or t for a test
}

pub fn Header.isa(self) -> Text {
  "ISA*00*          *00*          *{@sender_qualifier}*{@sender.pad_end(15)}"
    + "*ZZ*{@receiver.pad_end(15)}*240115*1200*U*{@version}*{@isa13()}*0*{@usage}*>~"
}

pub fn Header.iea(self, groups: Int = 1) -> Text { "IEA*{groups}*{@isa13()}~" }

fn Header.isa13(self) -> Text { @control.pad_start(9, '0') }

pub fn Header.gs(self, control: Str = "1") -> Text {
  "GS*AN*SHOP*{@receiver}*20240115*1200*{control}*X*004010~"
}

// Returns an interchange with this header, one group, and a set for each body. The first body
// starts at segment 4.
pub fn Header.with_sets(self, bodies: [Str]) -> Text {
  var input = @isa() + @gs()
  for index, body in bodies {
    control = (index + 1).zero_pad(4)
    input.add("ST*180*{control}~{body}SE*{body.count("~") + 2}*{control}~")
  }

  "{input}GE*{bodies.size}*1~{@iea()}"
}

// The same, with the usual header.
pub fn with_sets(bodies: [Str]) -> Text { Header {}.with_sets(bodies) }

pub const isa = Header {}.isa()
pub const gs = Header {}.gs()
pub const iea = Header {}.iea()
pub const bgn = "BGN*00*R1*20240115~"

// Replaces some text, to damage or vary an input. If the text isn't there, the test stops, since it
// would otherwise try the unchanged input.
pub fn patched(input: Str, before: Str, after: Str) -> Text {
  require input.contains(before)

  input.replace(before, after)
}

// Rewrites an input that has the usual delimiters.
pub fn with_delimiters(
  input: Str,
  element: Str = "*",
  component: Str = ">",
  terminator: Str = "~",
) -> Text {
  patched(patched(patched(input, "*", element), ">", component), "~", terminator)
}

pub fn batch_of(files: [[u8]]) -> Batch {
  var batch = Batch()
  for file in files { batch.add(file) }
  batch
}
