# x12returns

When a shop sends goods back, it announces them in a return notice, which is an ANSI ASC X12 004010
transaction set 180. This command reads files of those notices and tells returns staff which items
are coming and what to do with each. It prints nothing unless the whole input is valid.

    x12returns [--open] [--totals] [FILE...]
    x12returns --status [FILE...]

With no FILE, or in place of `-`, it reads standard input. SPEC.md has the rules and the failures,
and NOTES.md has what was decided where it's silent.

## Listing the items
Run `stet build` in this folder, which builds the command as tmp/main. Then try it on a sample, in
which a shop announces three returns:

    $ tmp/main samples/mon.edi
    SHOP	RMA1	00	2024-01-15	UP	111	2	EA	RT	DM
    SHOP	RMA1	00	2024-01-15	VN	AB-2	1.5	LB	SC	DM
    SHOP	RMA2	00	2024-01-15	UP	222	5	EA	RT	DM
    SHOP	RMA3	00	2024-01-15	UP	333	4	EA	RT	DM

Each line is an item. Its fields are the sender, the return's reference, the notice's purpose and
date, the product qualifier, the product, the quantity, the unit, the disposition (what to do with
it) and the reason. Tabs separate them.

`--totals` prints a line for each purpose, disposition and unit, with the number of items and their
summed quantity:

    $ tmp/main --totals < samples/mon.edi
    00	RT	EA	3	11
    00	SC	LB	1	1.5

A damaged input, such as one that was cut short, gets one line that says where the fault is:

    $ head -n 10 samples/mon.edi | tmp/main
    error: unclosed at segment 10

## Seeing what is still coming back
A notice's purpose says whether it's an original (`00`), a replacement (`05`), a cancellation (`01`)
or a copy (`07`), and senders also send tests. The plain listing and `--totals` show all of these
alike. `--open` leaves out the tests, applies each return's notices by date, and lists the items
that are still expected. On Tuesday, the shop replaces RMA2 with a smaller quantity and cancels
RMA3:

    $ tmp/main --open samples/mon.edi samples/tue.edi
    SHOP	RMA1	00	2024-01-15	UP	111	2	EA	RT	DM
    SHOP	RMA1	00	2024-01-15	VN	AB-2	1.5	LB	SC	DM
    SHOP	RMA2	05	2024-01-16	UP	222	3	EA	RT	DM

`--open --totals` totals those items by disposition and unit. `--status` prints each return's
sender, reference, state, latest date and number of notices:

    $ tmp/main --open --totals samples/mon.edi samples/tue.edi
    RT	EA	2	5
    SC	LB	1	1.5
    $ tmp/main --status samples/mon.edi samples/tue.edi
    SHOP	RMA1	open	2024-01-15	1
    SHOP	RMA2	open	2024-01-16	2
    SHOP	RMA3	cancelled	2024-01-16	2

Only a replacement reopens a cancelled return. An original that follows a cancellation could be a
resend or a fresh start, so it makes the return unclear. So do two originals that disagree, and a
notice with an unknown purpose. A return stays unclear until it's replaced or cancelled. If one ends
so, `--open` fails, and `--status` shows which it is. On Wednesday, the shop resends RMA3's
original:

    $ tmp/main --open samples/mon.edi samples/tue.edi samples/wed.edi
    error: unclear at segment 4 in samples/wed.edi
    $ tmp/main --status samples/mon.edi samples/tue.edi samples/wed.edi | grep unclear
    SHOP	RMA3	unclear	2024-01-17	3

## Several files
The files follow one another as one input, and each has to hold whole interchanges, from ISA to IEA.
Nothing is printed unless all of them can be read and are valid. A blank file is `empty-input`, and
an interchange that's repeated in a later file is `duplicate`. With two or more files, a failure in
one names it, and counts segments from that file's start:

    $ tmp/main --open samples/mon.edi samples/teu.edi
    error: not-found in samples/teu.edi
    $ tmp/main --open samples/mon.edi samples/tue.edi samples/mon.edi
    error: duplicate at segment 1 in samples/mon.edi

The files may hold 64 MiB together. That much takes up to about 4.5 seconds and 730 MB of memory. If
memory runs out, the command exits 102 and writes several lines to standard error, starting
`stopped: Memory`.

## Warnings
In these cases, the answer can be wrong with no error to say so.
- **Only the notices in the input are seen.** A return that was cancelled in another file still
  shows as open, so name all the files.
- **Notices of one day go by input order,** so name the files in the order in which they came.
- **The loss of a whole interchange isn't noticed.** A file that's cut just after an IEA is still
  valid, so a return that was cancelled in the lost part shows as open.
- **Dates are trusted.** A replacement with a mistyped later year outlasts a cancellation.
- **Another ISA05 is another sender.** ISA05 is the qualifier before the sender's name, and a
  cancellation with the wrong one leaves the return open. It isn't printed, so `--status` then shows
  two returns with the same sender and reference.
- **An element separator inside a product shifts the quantity and the unit.** Twelve of
  `BOLT M8*40` are listed as 40 of `BOLT M8`, in the unit `12`.
- **A mistyped segment ID is ignored, which can lose an item.** With `BL1` for `BLI`, the item isn't
  listed, and its disposition can go to the item before it.
- **A copy that disagrees is ignored.** The return keeps the items that it had.

**A bad item in a cancellation or a test stops the run,** even though `--open` would never list it.

## What is proved
src/rules/ restates SPEC.md for the prover. `stet prove` shows that the program follows those rules
for every input within the size limit, so long as memory lasts and Stet's library does as it claims.
- It reads each file that's named once, in order, and stops early only at one that can't be read or
  goes over the limit.
- It accepts every valid input and no other, except that `--open` also refuses one in which a return
  ends unclear. A refused input prints nothing, and gets the right fault at the right segment of the
  right file.
- What a successful run prints is right byte for byte, with any options. No total overflows or is
  rounded.
- Checking the input and working out its returns can't crash or hang.

The rules could restate the spec wrongly, so they are also proved to prevent these harms.
- No trailer that disagrees with its envelope is accepted, and no file that ends inside one.
- The plain listing drops and repeats no item. No item takes another's disposition or reason, or has
  a quantity of zero or a blank reference, product, unit or disposition.
- `--open` lists all the items of just one notice for each open return, and none that was replaced,
  cancelled or sent as a test. Only a later replacement reopens a cancelled return.
- Good files give the same output whether they are named together or joined.

## What is only tested
`stet test --scripts` runs examples of each rule, and compares the whole program with a separate,
plain model of the spec on valid, damaged and random inputs. It also runs the built command on real
files, on inputs of the full size and on this page's examples. Only those tests show:
- That src/rules/ says what SPEC.md means.
- That the command line is read correctly, and that failures have the right words and exit codes,
  including how an odd file name is written.
- That reading and printing can't crash or hang, and that lost output is a failure.
- That a sender's choice of delimiters never changes the output.
- That losing any one segment is noticed, that spaces after a reference change nothing, and that one
  return's notices never affect another. The proofs of these three cover only part of each. The
  first two start from an input that's already split into segments, and the third supposes that
  the return's own notices keep their segment numbers.

Time, memory use and running out of memory were only checked by hand. As the program runs, Stet lets
it read only what its command line names, and write no file.
