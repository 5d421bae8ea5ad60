import ./samples { Header, bgn, with_delimiters, with_sets }

// Returns each item's product, unit, disposition and reason, or else the fault's code and segment.
fn verdict(bodies: [Str]) -> Text {
  input = with_sets(bodies)
  found = read(input) catch fault { return "{fault.kind.code} {fault.segment}" }
  found.items
    .map(item => "{item.product} {item.unit} {item.disposition} {item.reason else "-"}")
    .join(", ")
}

// The verdict on a set whose BGN is segment 4, so that `body` starts at segment 5.
fn after_bgn(body: Str) -> Text { verdict([bgn + body]) }

test "an item has its set's details, and its sender and reference lose only trailing spaces" {
  input =
    Header { sender: " MY SHOP" }.with_sets(["BGN*13* R 1 *00010203~BLI*UP*111*1.5*LB~RDR*RT*DMG~"])
  [item] = read(input).items else panic("there's one item")
  expect item.heading.sender == " MY SHOP" and item.heading.reference == " R 1"
  expect item.heading.purpose == Code("13") and "{item.heading.date}" == "0001-02-03"
  expect item.qualifier == Code("UP") and item.product == "111"
  expect item.quantity == 1500 and item.unit == Code("LB")
  expect item.disposition == Code("RT") and item.reason == "DMG"
}

test "a header's elements that have no form may be only spaces" {
  input = Header { sender_qualifier: "  ", sender: "" }.with_sets([bgn])
  [notice] = read(input).notices else panic("there's one notice")
  expect notice.heading.sender_qualifier == Code("  ") and notice.heading.sender == ""
}

test "a component separator among spaces is still refused, even if it's a tab" {
  input = with_delimiters(with_sets(["{bgn}RDR* >~"]), component: each(">", "\t"))
  expect read(input) fails Fault { kind: :bad_element, segment: 5 }
}

test "every set is kept with its own items, even if it has none" {
  input = with_sets(["{bgn}RDR*RT~BLI*UP*a*1~BLI*UP*b*1~", bgn, "{bgn}BLI*UP*c*1~RDR*RT~"])
  found = read(input)
  expect found.notices.map(notice => notice.heading.bgn_number) == [4, 10, 13]
  expect found.notices.map(notice => found.items_of(notice).map(item => item.product).join(" "))
    == ["a b", "", "c"]
}

test "a notice has its own interchange's ISA05, and is a test only if its ISA15 is T or t" {
  usage = each("T", "P", "t", "I", " ")
  input = Header { sender_qualifier: "01", usage }.with_sets([bgn]) + with_sets([bgn])
  expect read(input).notices
      .map(notice => (notice.heading.sender_qualifier, notice.heading.is_test))
    == [(Code("01"), usage is "T" | "t"), (Code("ZZ"), false)]
}

test "a set begins with its one BGN" {
  expect verdict([each("", "N1~{bgn}", "BLI~")]) == "missing-segment 4"
  expect after_bgn(bgn) == "duplicate 5"
  expect after_bgn("BLI*UP*a*1~{bgn}") == "duplicate 6"
}

test "a BGN's elements have to be there, in their forms" {
  missing = each("BGN~", "BGN*00**X~", "BGN*00*R1~")
  malformed = each("BGN*0~", "BGN*000*R1*20240115~", "BGN*00*{"R".repeat(31)}*20240115~")
  expect verdict([missing]) == "missing-element 4"
  expect verdict([malformed]) == "bad-element 4"
  expect verdict(["BGN*00*{"R".repeat(30)}*20240115~"]) == ""
}

test "a reference's trailing spaces count toward its 30 characters" {
  expect verdict(["BGN*00*{"R".pad_end(30)}*20240115~"]) == ""
  expect verdict(["BGN*00*{"R".pad_end(31)}*20240115~"]) == "bad-element 4"
}

test "the date has to be real" {
  real = each("20240229", "20000229", "00010101", "99991231")
  unreal = each("20230229", "19000229", "00000101", "20241301", "20240001", "20240100", "20240431")
  expect verdict(["BGN*00*R1*{real}~"]) == ""
  expect verdict(["BGN*00*R1*{unreal}~"]) == "bad-element 4"
}

test "the date is eight digits" {
  expect verdict(["BGN*00*R1*{each("240115", "020240115", "2024-1-1", "+0240115")}~"])
    == "bad-element 4"
}

test "a BLI's elements have to be there, in their forms" {
  missing = each("BLI~", "BLI*UP**X~", "BLI*UP*a**E~")
  malformed =
    each("BLI*U~", "BLI*UP*{"a".repeat(49)}*1~", "BLI*UP*a>b*1~", "BLI*UP*a*0~", "BLI*UP*a*1*E~")
  expect after_bgn(missing) == "missing-element 5"
  expect after_bgn(malformed) == "bad-element 5"
  expect after_bgn("BLI*UP*{"a".repeat(48)}*1**>~RDR*RT~") == "{"a".repeat(48)} EA RT -"
}

test "an RDR's elements have to be in their forms" {
  expect after_bgn(each("RDR*R~", "RDR*RTX~", "RDR*R>~", "RDR**D~", "RDR**DMGD~"))
    == "bad-element 5"
}

test "an item's disposition and reason each come from its own RDR, or else from the defaults" {
  lines = "BLI*UP*a*1~BLI*UP*b*1~RDR*SC~BLI*UP*c*1~RDR**XYZ~BLI*UP*d*1~RDR*CR*WR~BLI*UP*e*1~RDR~"
  expect after_bgn("RDR*RT*DM~{lines}")
    == "a EA RT DM, b EA SC DM, c EA RT XYZ, d EA CR WR, e EA RT DM"
}

test "an RDR doesn't reach the next item or the next set" {
  expect after_bgn("BLI*UP*a*1~RDR*RT*DM~BLI*UP*b*1~RDR*SC~") == "a EA RT DM, b EA SC -"
  expect after_bgn("BLI*UP*a*1~RDR*RT~BLI*UP*b*1~") == "no-disposition 7"
  expect verdict(["{bgn}RDR*RT~", "{bgn}BLI*UP*a*1~"]) == "no-disposition 9"
}

test "a second RDR is a duplicate, even if the first is empty" {
  expect after_bgn("RDR~N1~RDR*RT~") == "duplicate 7"
  expect after_bgn("RDR*RT~BLI*UP*a*1~RDR*RT~RDR**DM~") == "duplicate 8"
}

test "a repeated segment's elements are checked first" {
  expect after_bgn("BGN*00~") == "missing-element 5"
  expect after_bgn("RDR*RT~RDR*R~") == "bad-element 6"
}

test "no-disposition is found after the item's own segments, and before the one that ends it" {
  expect after_bgn("BLI*UP*a*1~RDR**DM~BLI*UP*b*X~") == "no-disposition 5"
  expect after_bgn("BLI*UP*a*1~RDR**D~") == "bad-element 6"
}

test "other segments are ignored, and repeated products stay separate" {
  expect after_bgn("N1*>~BLI*UP*a*1~PID*x~RDR*RT~BLI*UP*a*1*CA~RDR*RT~") == "a EA RT -, a CA RT -"
}
