import ./samples { Header, gs, iea, isa, patched }

const set = "ST*180*0001~SE*2*0001~"
const group = "{gs}{set}GE*1*1~"
const interchange = "{isa}{group}{iea}"

// Returns "ok", or the fault's code and segment.
fn verdict(input: Str) -> Text {
  check(input) catch fault { return "{fault.kind.code} {fault.segment}" }
  "ok"
}

// The verdict on an interchange of six segments, with some of its text replaced.
fn with_change(before: Str, after: Str) -> Text { verdict(patched(interchange, before, after)) }

// That interchange, with another header.
fn with_header(header: Header) -> Text { header.isa() + group + header.iea() }

test "envelopes may each hold several others" {
  second_group = Header {}.gs(control: "2") + "{set}ST*180*0002~N1~SE*3*0002~GE*2*2~"
  second_interchange = with_header(Header { control: "2" })
  expect verdict(isa + group + second_group + Header {}.iea(groups: 2) + second_interchange) == "ok"
}

test "a segment out of place is bad-order" {
  expect verdict(isa + each(isa, "ST~", "SE~", "GE~", "N1~", "BLI~")) == "bad-order 2"
  expect verdict(isa + gs + each(isa, gs, "SE~", iea, "BGN~")) == "bad-order 3"
}

test "a set holds no envelope's segment, and only a header follows an interchange" {
  expect with_change("SE*2*0001~", each(isa, gs, "ST~", "GE~", iea)) == "bad-order 4"
  expect verdict(interchange + each(gs, iea, "N1~")) == "bad-order 7"
}

test "an interchange needs a group, and a group needs a set" {
  expect verdict("{isa}IEA*0*000000001~") == "bad-order 2"
  expect verdict("{isa}{gs}GE*0*1~{iea}") == "bad-order 3"
}

test "input that ends inside an envelope is unclosed, if its last segment has no fault" {
  expect verdict(isa) == "unclosed 1"
  expect verdict(isa + gs) == "unclosed 2"
  expect verdict("{isa}{gs}ST*180*0001~N1~\n") == "unclosed 4"
  expect verdict(isa + group) == "unclosed 5"
  expect verdict("{isa}{gs}{set}GE*2*1~") == "count-mismatch 5"
}

test "an envelope's elements have to be there, in their forms" {
  expect verdict(with_header(Header { control: "00000001 " })) == "bad-element 1"
  expect with_change("GS*AN", "GS*") == "missing-element 2"
  expect with_change("*1*X", "*1234567890*X") == "bad-element 2"
  expect with_change("*X*004010", "") == "missing-element 2"
  expect with_change("*004010", "*004010>1") == "bad-element 2"
  expect with_change("180*0001", "180*001") == "bad-element 3"
  expect with_change("180*0001", "180*0123456789") == "bad-element 3"
  expect with_change("SE*2", "SE*+2") == "bad-element 4"
  expect with_change("SE*2", "SE*00000000002") == "bad-element 4"
  expect with_change("SE*2*0001", "SE*2") == "missing-element 4"
  expect with_change("GE*1*1", "GE*1*0000000001") == "bad-element 5"
  expect with_change(iea, "IEA*1*1~") == "bad-element 6"
}

test "a header's version or control number is missing if it's only spaces" {
  expect verdict(with_header(Header { version: "     " })) == "missing-element 1"
  expect verdict(with_header(Header { control: "         " })) == "missing-element 1"
}

test "elements with no form aren't checked" {
  expect with_change("SHOP*DEPOT*20240115", "*a>b*") == "ok"
  expect with_change("SE*2*0001", "SE*2*0001*>*") == "ok"
}

test "only version 4010 return notices are supported" {
  expect verdict(with_header(Header { version: "00501" })) == "unsupported 1"
  expect with_change("GS*AN", "GS*ANN") == "unsupported 2"
  expect with_change("*004010", "*00401") == "unsupported 2"
  expect with_change("*004010", "*004010VICS") == "ok"
  expect with_change("ST*180", "ST*0180") == "unsupported 3"
}

test "a trailer has to agree with its envelope" {
  expect with_change("SE*2", "SE*3") == "count-mismatch 4"
  expect with_change("GE*1", "GE*9999999999") == "count-mismatch 5"
  expect with_change("IEA*1", "IEA*0") == "count-mismatch 6"
  expect with_change("GE*1*1", "GE*1*2") == "control-mismatch 5"
  expect with_change(iea, "IEA*1*000000002~") == "control-mismatch 6"
}

test "a set's control numbers compare as text, and the rest as numbers" {
  expect with_change("SE*2*0001", "SE*2*00001") == "control-mismatch 4"
  expect with_change("GE*1*1", "GE*0000000001*001") == "ok"
  expect verdict("{isa}{gs}{set}ST*180*00001~SE*2*00001~GE*2*1~{iea}") == "ok"
}

test "a repeated control number is a duplicate" {
  expect verdict("{isa}{gs}{set}{set}") == "duplicate 5"
  expect verdict(isa + group + Header {}.gs(control: "01")) == "duplicate 6"
  expect verdict(interchange + Header { receiver: "OTHER" }.isa()) == "duplicate 7"
}

test "different senders may use the same control number" {
  other = each(Header { sender: "SHOP2" }, Header { sender_qualifier: "01" })
  expect verdict(interchange + with_header(other)) == "ok"
}

test "within a segment, elements go by position, then duplicate, count and control number" {
  expect verdict(with_header(Header { version: "00501", control: "X" })) == "unsupported 1"
  expect with_change(gs, "GS*PO~") == "unsupported 2"
  expect with_change("*1*X*004010", "*X*X*005010") == "bad-element 2"
  expect verdict(isa + group + patched(gs, "004010", "005010")) == "unsupported 6"
  expect with_change("SE*2*0001", "SE**1") == "missing-element 4"
  expect with_change("SE*2*0001", "SE*3*1") == "bad-element 4"
  expect with_change("SE*2*0001", "SE*3*0002") == "count-mismatch 4"
}
