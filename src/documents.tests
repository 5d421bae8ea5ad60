// Builds valid inputs from generated steps. There are few values, so that items often share a row.
import ./samples { Header }

pub table Word | text: Str {
  upper        | "RT"
  lower        | "ea"
  usual        | "EA"
  spaced       | "0 "
}

pub table Amount | text: Str {
  whole          | "010"
  tenths         | ".7"
  hundredths     | "1.250"
  smallest       | "0.001"
  largest        | "999999999.999"
}

pub data Rdr { disposition: Word?, reason: Word? }

// The envelope that a new set begins with.
pub type Opening = set | group | interchange

pub type Step =
  | item(amount: Amount, unit: Word?, own: Rdr?)
  | ignored
  | open(opening: Opening, purpose: Word, defaults: Rdr?)

pub const every_kind_of_step: List<Step> = [
  :item(:tenths, :lower, Rdr { disposition: :spaced, reason: :usual }),
  :ignored,
  :open(:set, :usual, Rdr { disposition: :lower, reason: :upper }),
  :item(:whole, none, none),
  :open(:group, :lower, none),
  :open(:interchange, :upper, none),
  :item(:largest, none, none),
]

// Each segment is its ID and its elements. A > in one stands for the component separator.
pub type Document = List<List<Text>>

type Builder {
  first_control: Int,
  segments: Document = [],
  interchanges: Int = 0,
  groups: Int = 0,
  sets: Int = 0,
  set_start: Int = 0,
  has_default: Bool = false,
}

// `first_control` is the first interchange's control number, and the others count on from it.
pub fn build(steps: [Step], first_control: Int = 1) -> Document {
  var builder = Builder { first_control }
  builder.open(:interchange, :upper, none)
  for step in steps {
    match step {
      :item(amount, unit, own) => builder.add_item(amount, unit, own)
      :ignored => builder.add("N1*a>b**c")
      :open(opening, purpose, defaults) => {
        builder.close(opening)
        builder.open(opening, purpose, defaults)
      }
    }
  }

  builder.close(:interchange)
  builder.segments
}

// The latest interchange's control number.
fn Builder.control(self) -> Int { @first_control + @interchanges - 1 }

fn Builder.add(edit self, segment: Str) { @segments.push(segment.split('*').map(part => "{part}")) }

fn Builder.add_rdr(edit self, rdr: Rdr) {
  @add("RDR*{rdr.disposition?.text else ""}*{rdr.reason?.text else ""}")
}

fn Builder.add_item(edit self, amount: Amount, unit: Word?, own: Rdr?) {
  @add("BLI*UP*P{@segments.size}*{amount.text}*{unit?.text else ""}")
  if not @has_default {
    @add_rdr(Rdr { disposition: own?.disposition else :upper, reason: own?.reason })
  } else if own is some(rdr) {
    @add_rdr(rdr)
  }
}

fn Builder.open(edit self, opening: Opening, purpose: Word, defaults: Rdr?) {
  if opening is :interchange {
    @interchanges += 1
    @groups = 0
    header = Header { sender: " SHOP {@interchanges % 2}", control: "{@control()}" }
    @add(header.isa().trim_suffix("~"))
  }

  if opening is not :set {
    @groups += 1
    @sets = 0
    @add("GS*AN*SHOP*DEPOT*20240115*1200*{@groups}*X*004010")
  }

  @sets += 1
  @set_start = @segments.size
  @add("ST*180*{@sets.zero_pad(4)}")
  @add("BGN*{purpose.text}*R{@segments.size}*20240229")
  if defaults is some(rdr) { @add_rdr(rdr) }
  @has_default = defaults?.disposition is not none
}

fn Builder.close(edit self, opening: Opening) {
  @add("SE*{@segments.size - @set_start + 1}*{@sets.zero_pad(4)}")
  if opening is not :set { @add("GE*{@sets}*0{@groups}") }
  if opening is :interchange { @add("IEA*{@groups}*{@control().zero_pad(9)}") }
}

// The bytes of an element separator, a component separator and a terminator.
pub type Style = (u8, u8, u8)

pub const usual_style: Style = ('*', '>', '~')

// Writes the interchanges in each of the styles in turn.
pub fn write(document: Document, styles: [Style] = [usual_style]) -> List<u8> {
  var bytes = List<u8>(), style = styles[0], headers = 0
  for segment in document {
    if segment[0] == "ISA" {
      style = styles[headers % styles.size]
      headers += 1
    }

    for index, part in segment {
      if index > 0 { bytes.push(style.0) }
      for byte in part.bytes {
        bytes.push(if byte == '>' { style.1 } else { byte })
      }
    }

    bytes.push(style.2)
  }

  bytes
}
