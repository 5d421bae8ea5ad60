// Pieces of input that the tests share.
import ./batches { Batch }

pub const isa = "ISA*00*          *00*          *ZZ*SHOP           *ZZ*DEPOT          *240115*1200*U*00401*000000001*0*P*>~"
pub const gs = "GS*AN*SHOP*DEPOT*20240115*1200*1*X*004010~"
pub const iea = "IEA*1*000000001~"
pub const bgn = "BGN*00*R1*20240115~"

// Returns an interchange with one group, and a set for each body. The first body starts at
// segment 4.
pub fn with_sets(bodies: [Str]) -> Text {
  var input = isa + gs
  for index, body in bodies {
    control = (index + 1).zero_pad(4)
    input.add("ST*180*{control}~{body}SE*{body.count("~") + 2}*{control}~")
  }

  "{input}GE*{bodies.size}*1~{iea}"
}

// Returns an interchange with this control number, to follow another.
pub fn later_sets(control: Int, bodies: [Str]) -> Text {
  with_sets(bodies).replace("000000001", control.zero_pad(9))
}

pub fn batch_of(files: [[u8]]) -> Batch {
  var batch = Batch()
  for file in files { batch.add(file) }
  batch
}
