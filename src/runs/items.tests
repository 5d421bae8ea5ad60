// Runs the whole program on one input, for its items, its totals or its fault (R1 to R15).
import server/scenarios { CommandResult, run_command }
import ../documents
import ../main { example, refusal, with_tool }
import ../samples { Header, bgn, gs, iea, isa, patched, with_delimiters, with_sets }

fn expect_fault(input: Str, message: Str) {
  expect run_command("", input: input) == refusal(1, message)
}

test "each interchange has its own delimiters" with scenarios {
  input = "{isa}\r\n{gs}\r\nST*180*0001~{bgn}N1*ST*DEPOT~BLI*UP*111*10~RDR*RT~SE*6*0001~"
    + "GE*1*1~{iea}\r\n"
    + "ISA|00|          |00|          |ZZ|SHOP           |ZZ|DEPOT          |240116|1200|U|00401|"
    + "000000002|0|P|:!GS|AN|SHOP|DEPOT|20240116|1200|1|X|004010!ST|180|0001!BGN|00|R2|20240116!"
    + "BLI|VN|A*B|3|CA!RDR|CR|DM!SE|5|0001!GE|1|1!IEA|1|000000002!"
  stdout = "SHOP\tR1\t00\t2024-01-15\tUP\t111\t10\tEA\tRT\t\n"
    + "SHOP\tR2\t00\t2024-01-16\tVN\tA*B\t3\tCA\tCR\tDM\n"
  with_tool(() => {
    expect run_command("-", input: input) == CommandResult { stdout }
  })
}

test "totals add fractions exactly, with a row for each disposition and unit" with scenarios {
  input = "ISA|00|          |00|          |ZZ|SHOP           |ZZ|DEPOT          |240229|1200|U|"
    + "00401|000000001|0|P|:\nGS|AN|SHOP|DEPOT|20240229|1200|1|X|004010VICS\nST|180|0001\n"
    + "BGN|00|R2|20240229\nBLI|UP|1|0.1|LB\nRDR|RT\nBLI|UP|2|.2|LB\nRDR|RT\nBLI|UP|3|4\nRDR|CR\n"
    + "SE|9|0001\nGE|1|001\nIEA|1|000000001\n"
  stdout = "00\tCR\tEA\t1\t4\n00\tRT\tLB\t2\t0.3\n"
  with_tool(() => {
    expect run_command("--totals", input: input) == CommandResult { stdout }
  })
}

test "totals span the sets, and sort in byte order by purpose, disposition and unit"
    with scenarios {
  input = with_sets([
    "BGN*13*R1*20240115~RDR*AA~BLI*UP*1*999999999.999~",
    "{bgn}RDR*aa~BLI*UP*1*1~BLI*UP*1*2*LB~RDR*ZZ~BLI*UP*1*3*E ~RDR*ZZ~BLI*UP*1*4~RDR*ZZ~",
    "BGN*13*R3*20240116~BLI*VN*2*.001*EA~RDR*AA*DM~",
  ])
  stdout = "00\tZZ\tE \t1\t3\n00\tZZ\tEA\t1\t4\n00\tZZ\tLB\t1\t2\n00\taa\tEA\t1\t1\n"
    + "13\tAA\tEA\t2\t1000000000\n"
  with_tool(() => {
    expect run_command("--totals", input: input) == CommandResult { stdout }
    expect run_command("--totals", input: with_sets([bgn])) == CommandResult {}
  })
}

test "totals count cancellations and tests too, and tell capitals from small letters"
    with scenarios {
  real = with_sets([
    "BGN*01*R2*20240116~RDR*CR~BLI*UP*3*3*LB~",
    "{bgn}RDR*RT~BLI*UP*2*.250~RDR*rt~BLI*UP*1*999999999.999~",
  ])
  tests =
    Header { control: "2", usage: "T" }.with_sets(["BGN*00*R3*20240115~RDR*RT~BLI*UP*1*.001~"])
  stdout = "00\tRT\tEA\t2\t1000000000\n00\trt\tEA\t1\t0.25\n01\tCR\tLB\t1\t3\n"
  with_tool(() => {
    expect run_command("--totals", input: real + tests) == CommandResult { stdout }
  })
}

test "a separator in a product shifts its quantity, and a mistyped BLI is ignored" with scenarios {
  input = with_sets(["{bgn}RDR*RT~BLI*VN*BOLT M8*40*12*EA~BL1*UP*222*5~RDR*SC~"])
  stdout = "SHOP\tR1\t00\t2024-01-15\tVN\tBOLT M8\t40\t12\tSC\t\n"
  with_tool(() => {
    expect run_command("", input: input) == CommandResult { stdout }
  })
}

test "a reference is listed without its trailing spaces, and a product with them" with scenarios {
  input = with_sets([
    "BGN*00*R1  *20240115~RDR*RT*DM~BLI*UP*111*2*  ~RDR*  *  ~BLI*VN*AB-2 *1.5* ~RDR*SC*     ~",
  ])
  stdout = "SHOP\tR1\t00\t2024-01-15\tUP\t111\t2\tEA\tRT\tDM\n"
    + "SHOP\tR1\t00\t2024-01-15\tVN\tAB-2 \t1.5\tEA\tSC\tDM\n"
  with_tool(() => {
    expect run_command("", input: input) == CommandResult { stdout }
  })
}

// It has nine segments, and the fifth is its BLI.
const one_item = with_sets(["{bgn}BLI*UP*111*1~RDR*RT~"])

test "a wrong count is reported ahead of an earlier bad quantity" with scenarios {
  input = patched(patched(one_item, "111*1", "111*X"), "SE*5", "SE*4")
  with_tool(() => expect_fault(input, "count-mismatch at segment 7"))
}

test "an envelope has to be closed, with its own control number, and not repeat one"
    with scenarios {
  repeated = patched(with_sets([bgn, "BGN*00*R2*20240115~"]), "0002", "0001")
  with_tool(() => {
    expect_fault(patched(one_item, iea, ""), "unclosed at segment 8")
    expect_fault(
      patched(one_item, iea, Header { control: "2" }.iea()),
      "control-mismatch at segment 9",
    )
    expect_fault(repeated, "duplicate at segment 6")
  })
}

test "a set needs a real date, and each item a quantity and a disposition" with scenarios {
  no_disposition = with_sets(["{bgn}BLI*UP*111*1~RDR*RT~BLI*UP*222*1~"])
  with_tool(() => {
    expect_fault(with_sets(["BGN*00*R1*20230229~"]), "bad-element at segment 4")
    expect_fault(patched(one_item, "111*1", "111**EA"), "missing-element at segment 5")
    expect_fault(no_disposition, "no-disposition at segment 7")
  })
}

// The body of a good set with one item.
const original = "{bgn}RDR*RT~BLI*UP*111*2~"

test "the component separator may not be the terminator" with scenarios {
  input = with_delimiters(with_sets([original]), component: "~")
  with_tool(() => expect_fault(input, "bad-header at segment 1"))
}

test "a wrong GS01 is reported ahead of a malformed GS06" with scenarios {
  input = patched(with_sets([original]), gs, "GS*PO*SHOP*DEPOT*20240115*1200*X*X*004010~")
  with_tool(() => expect_fault(input, "unsupported at segment 2"))
}

test "a blank input is empty-input, which names no segment" with scenarios {
  with_tool(() => expect_fault(" \r\n", "empty-input"))
}

test "spaces don't pass for a disposition, a reason, a unit or a reference" with scenarios {
  with_defaults = with_sets(["{bgn}RDR*RT*DM~BLI*UP*111*2*  ~RDR*  *  ~BLI*UP*111*2~"])
  no_defaults = with_sets(["{bgn}BLI*UP*111*2~RDR*  *DM~"])
  no_reference = with_sets(["BGN*00* *20240115~RDR*RT*DM~BLI*UP*111*2~"])
  line = "SHOP\tR1\t00\t2024-01-15\tUP\t111\t2\tEA\tRT\tDM\n"
  row = "00\tRT\tEA\t2\t4\n"
  with_tool(() => {
    expect run_command("", input: with_defaults) == CommandResult { stdout: line + line }
    expect run_command("--totals", input: with_defaults) == CommandResult { stdout: row }
    expect run_command("--totals", input: no_defaults) == refusal(1, "no-disposition at segment 5")
    expect run_command("--status", input: no_reference)
      == refusal(1, "missing-element at segment 4")
  })
}

test "any element after the header gives the same answer whether it's spaces or empty"
    with scenarios {
  document: documents.Document =
    example.trim_suffix("~").split('~').map(segment => segment.split('*').map(part => "{part}"))
  at = each(1..document.size)
  position = each(1..document[at].size)
  var emptied = copy document, blanked = copy document
  emptied[at][position] = ""
  blanked[at][position] = " ".repeat(each(1, 2, 3, 4, 8, 9, 49))
  with_tool(() => {
    expect run_command("", input: documents.write(blanked))
      == run_command("", input: documents.write(emptied))
  })
}

test "a late fault of an earlier pass comes first, and nothing is printed" with scenarios {
  with_tool(() => {
    expect_fault(patched(example, "SE*7", "SE*8") + "x~", "bad-segment at segment 12")
    expect_fault(patched(example, "RMA1", "") + gs, "bad-order at segment 12")
    expect_fault(example + "IS", "truncated at segment 12")
  })
}
