# x12returns

Lists the returned items in ANSI ASC X12 004010 transaction set 180 files. It finds the delimiters
in each header, and prints nothing until every envelope reconciles. SPEC.md has the rules and the
failures, and NOTES.md has what was decided where it's silent.

    x12returns [--open] [--totals] [FILE...]
    x12returns --status [FILE...]

With no FILE, or in place of `-`, it reads standard input. `stet build` builds it as tmp/main:

    $ tmp/main test/sample.edi
    SHOP	RMA1	00	2024-01-15	UP	111	2	EA	RT	DM
    SHOP	RMA1	00	2024-01-15	VN	AB-2	1.5	LB	SC	DM
    $ tmp/main --totals < test/sample.edi
    00	RT	EA	1	2
    00	SC	LB	1	1.5
    $ head -n 10 test/sample.edi | tmp/main
    error: unclosed at segment 10

An item's fields are sender, reference, purpose, date, product qualifier, product, quantity, unit,
disposition and reason. A total's are purpose, disposition, unit, number of items and quantity.

An input of the full 64 MiB takes up to about 2.5 seconds, or 4.5 for millions of rows of totals that
come in no order. The most items that fit take 400 MB of memory, the most returns 600 MB, and the
most rows of totals 730 MB. If memory runs out, it exits 102 and writes several lines to standard
error, starting `stopped: Memory`.

## What is still coming back
Senders replace, cancel and resend their notices, and send tests. The plain listing and `--totals`
show all of these alike. `--open` and `--status` leave out the tests, and apply each return's
notices by date (SPEC.md, R16 to R19).

    $ tmp/main --open --totals test/sample.edi
    RT	EA	1	2
    SC	LB	1	1.5
    $ tmp/main --status test/sample.edi
    SHOP	RMA1	open	2024-01-15	1

- `--open` lists the items of the returns that end open, with the usual ten fields.
- `--open --totals` totals those items: disposition, unit, number of items and quantity.
- `--status` has a line for each return: sender, reference, `open`, `cancelled` or `unclear`, its
  latest date and its number of notices.

Only a replacement reopens a cancelled return. An original that follows a cancellation could be a
resend or a fresh start, so it makes the return unclear. So do two originals that disagree, and a
notice with an unknown purpose. A return stays unclear until it's replaced or cancelled. If one ends
so, `--open` fails with `error: unclear at segment N`, and `--status` shows which returns they are.

**Only the notices in the input are seen.** A return that was cancelled in another file still shows
as open, so name all the files. **Notices of one day go by input order,** so name them in the order
in which they came.

## Several files
The files follow one another as one input, and may hold 64 MiB together. Nothing is printed unless
all of them can be read and are valid. With two or more, a failure in a file names it, and counts
segments from that file's start:

    $ tmp/main --open mon.edi tue.edi
    SHOP	R2	00	2024-01-15	UP	222	5	EA	RT	DM
    $ tmp/main --open mon.edi teu.edi
    error: not-found in teu.edi
    $ tmp/main --open mon.edi tue.edi wed.edi
    error: bad-element at segment 6 in wed.edi

Each file has to hold whole interchanges. A blank file is `empty-input`, and an interchange that's
repeated in a later file is `duplicate`, so naming a good file twice fails.

## What it can't notice
- **Dates are trusted.** A replacement with a mistyped later year outlasts a cancellation.
- **Another ISA05 is another sender.** ISA05 is the qualifier before the sender's name, and a
  cancellation with the wrong one cancels nothing. It isn't printed, so `--status` then shows two
  returns with the same sender and reference.
- **An element separator inside a product shifts the quantity and the unit.** Twelve of
  `BOLT M8*40` are listed as 40 of `BOLT M8`, in the unit `12`.
- **A mistyped segment ID is ignored, which can lose an item.** With `BL1` for `BLI`, the item isn't
  listed, and its disposition can go to the item before it.
- **A copy that disagrees is ignored.** The return keeps the items that it had.

**A bad item in a cancellation or a test stops the run,** even though `--open` would never list it.

## Proved
src/rules/ restates SPEC.md's rules and output for the prover, and the program is proved against
that, for whatever bytes it reads. `stet prove --list-claims` lists the claims. The main ones are on
`reader.read` and on `run` in src/main.stet.

- **It checks every file that's named.** Each is read once, in order. Reading stops early only at a
  file that can't be read or takes the total over 64 MiB, and then the run fails.
- **It accepts every valid input, and no other** (R2 to R15, R20). So an accepted input's envelopes
  nest, are closed within their files and agree with their trailers, and each of its headers has
  allowed delimiters.
- **A refused input gets the right fault,** at the right segment of the right file. Checking has
  three passes (splitting, envelopes and contents), and the fault is the first one of the earliest
  pass that fails (R1). It's reported once, and names the file only if there are several. The exit
  code isn't 0, and nothing goes to standard output.
- **Naming good files together is the same as joining them.** They're accepted or refused alike, and
  give the same output (P10).
- **The listing is exact, byte for byte.** It has one line for each BLI, in order, with that BLI's
  qualifier, product, quantity and unit, its set's details, its interchange's sender, and its own
  disposition and reason or else its set's defaults.
- **The totals are exact, from the input's digits to the printed ones.** There is one line for each
  purpose, disposition and unit present and no others, in byte order, with the count and the sum of
  exactly its items (P3). Nothing overflows or is rounded.
- **`--open` and `--status` are exact, byte for byte** (R16 to R19). `--open` lists just the items of
  the returns that end open, in input order, and `--status` has the right line for each return, in
  order of first appearance. A valid input is refused as `unclear` exactly when `--open` is given
  and a return ends unclear, and at the right segment.
- **`--open --totals` counts and sums exactly the lines of `--open`** (P9), with one line for each
  disposition and unit, in byte order.
- **No input within the size limit can crash or hang the three passes, or the working out of
  returns.** The five `panic` calls in them can't be reached. No index or sum in the rest of the
  program's own code goes out of range.
- The delimiter check allows three bytes exactly when they all differ, none is a letter, digit or
  space, and neither separator is CR or LF (P1).
- The trailer check accepts exactly when the counts and the control numbers both agree, and reports
  a wrong count ahead of a wrong control number (P2).

src/rules/ could restate the spec wrongly, so its rules are also proved to prevent these harms.

- **Envelopes and items** (src/rules/harms.stet). No trailer may disagree with its envelope, and the
  loss of any one segment is noticed. No item is dropped or repeated, has a quantity of zero, or
  takes the RDR of another item or another set. None has a reference, product qualifier, product,
  unit or disposition that's empty or only spaces (P12).
- **Returns** (src/rules/return_harms.stet). `--open` lists no item from a test or a cancellation,
  or from a notice that's later replaced or cancelled. "Later" goes by date, and within one date by
  input order. An open return has all the items of just one of its notices listed, once each (P7).
  What other returns' notices say can't change a return's state or items (P8). Once a return is
  cancelled, only a later replacement's items can be listed for it (P11).
- **References** (src/rules/padding_harms.stet). Padding references with spaces, up to 30
  characters, changes no fault in the envelopes or the contents, no notice and no item (P13).
- **Several files** (src/rules/joining_harms.stet). One file alone is judged by the rules for a
  single input. No accepted file changes how another is split. A file that ends inside an
  interchange is never accepted, and no valid file after it gets the blame.

**The loss of a whole interchange isn't noticed.** A file that's cut just after an IEA is still
valid, so a return that was cancelled in the lost part shows as open.

## Where the proofs stop
These are only tested.
- That src/rules/ says what SPEC.md means, and how each fault's code is spelled.
- Reading the command line into options, and whether a failed read is called `not-found`,
  `too-large` or `unreadable`.
- The words of the failures that name no segment, with the file that they name, and which nonzero
  exit code a failure has.
- How a file's name is written if it has control characters or isn't UTF-8.
- That output reaches its reader, and the failure if it doesn't. The proofs cover what a successful
  run writes.
- That other delimiters leave the output unchanged (P4).
- That deleting a segment's bytes makes an input fail (P5). The proof is about the list of segments,
  and leaves out that losing a header changes how the bytes after it are split.
- That adding or removing other returns' notices leaves a return as it is (P8). The proof of P8
  covers only changes that leave the return's own notices at the same segment numbers.
- That padding a reference's bytes leaves a whole run's answer as it is (P13). The proof is about
  the list of segments, and leaves out how the bytes are split and divided among files.
- That the program can't crash or hang while it reads the files or prints.
- Time and memory. The proofs suppose that memory doesn't run out, and rely on the standard
  library's claims. Memory use, and the failure when it runs out, were only tried by hand.

## Tested
- Each rule has examples, and the whole program is compared with a plain model of the spec on valid
  inputs, damaged ones and arbitrary bytes (P6). The model, src/model.tests, shares no code with the
  program or with src/rules/, and has to stay that way, since it's what checks them both.
- P4 and P5 are tried on generated inputs, and P4 with every allowed byte as each delimiter. With
  `--open` and `--status`, P4 has one example.
- Each element after the header is tried as spaces, and has to give the same answer as when it's
  empty.
- Command lines of up to three arguments are tried with every mix of six kinds of argument, and
  so is every mix of up to three options, with FILE in each place.
- Every purpose is tried after every state, and every value of ISA15 is tried. The model is also
  compared on generated notices that share returns, dates and items, and P8 is tried with other
  notices mixed in among a return's.
- Several files are compared with the model when they're good, when they're damaged and when one
  input is divided at each of its bytes. Good ones are also compared with themselves joined (P10).
- Opening a file, reading it and reading standard input are each made to fail for every reason that
  should give `unreadable`.
- The scripts in test/ run the built program on real files and pipes, and on inputs of the full
  size with the most items, rows, segments, envelopes and returns, and with a million notices for
  one return. They also share the full size among two files and among 16,384, and go a byte over.

## Checked at run time
- The program can read only the files and folders that its command line names, and can write no
  file.
