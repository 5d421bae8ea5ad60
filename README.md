# x12returns

Lists the returned items in ANSI ASC X12 004010 transaction set 180 files. It finds the delimiters
in each header, and prints nothing until every envelope reconciles. SPEC.md has the rules and the
failures, and NOTES.md has what was decided where it's silent.

    x12returns [--totals] [FILE]

With no FILE, or `-`, it reads standard input. `stet build` builds it as tmp/main:

    $ tmp/main test/sample.edi
    SHOP	RMA1	00	2024-01-15	UP	111	2	EA	RT	DM
    SHOP	RMA1	00	2024-01-15	VN	AB-2	1.5	LB	SC	DM
    $ tmp/main --totals < test/sample.edi
    00	RT	EA	1	2
    00	SC	LB	1	1.5
    $ head -n 10 test/sample.edi | tmp/main
    error: unclosed at segment 10

An item's fields are sender, reference, purpose, date, product qualifier, product, quantity, unit,
disposition and reason. A total's are purpose, disposition, unit, number of items and quantity.

An input of the full 64 MiB takes up to about 2.5 seconds. The most items that fit take 400 MB of
memory, and the most rows of totals take 730 MB.

## Proved
- The delimiter check allows three bytes exactly when they all differ, none is a letter, digit or
  space, and neither separator is CR or LF (P1). Finding them in the header is only tested.
- The trailer check accepts exactly when the counts and the control numbers both agree, and reports
  a wrong count ahead of a wrong control number (P2). Reading and counting those is only tested.
- The totals have one row for each purpose, disposition and unit present and no others, in byte
  order, each with the count and the sum of exactly its items (P3). They can't overflow. Reading
  and printing quantities is only tested.
- Given an item's RDR and its set's, the disposition and the reason each come from the first or else
  the second, and the item is refused exactly when neither has a disposition. Finding which RDR
  belongs to which item is only tested.
- Nothing goes to standard output until the input has been read with no fault found. Which inputs
  have a fault is only tested.
- No index or sum in the program's own code goes out of range.

## Tested
- Each rule has examples, and the whole program is compared with a plain model of the spec on valid
  inputs, damaged ones and arbitrary bytes (P6). That covers which fault is reported first.
- Other delimiters leave the output unchanged (P4), and deleting any segment makes a valid input
  fail (P5), on generated inputs.
- The scripts in test/ run the built program on real files and pipes, and on inputs of the full
  size with the most items, rows, segments and envelopes.

## Checked at run time
- Four assumptions about what an earlier pass has found, such as that every set is closed, would
  stop the program with a panic if they were wrong.
- The program can read only the file that its command line names, and can write no file.
