# Reviews

## 2027-01-06, of 7e46c1d
**No bug found.**

### What was tried, on the built program
- The 28 given cases, and 60,000 generated runs against a separate model of SPEC.md and NOTES.md.
  They had one to three files, every option, odd delimiters, tied dates, elements at and past their
  limits, text that looks like a segment, and damage. They reached every rule fault, and all agreed.
- A file cut at each byte, each segment deleted where the delimiters change, one interchange inside
  another, a file named twice, and the program piped into itself.
- Links, folders, odd names, named pipes, a socket, a terminal, and closed, full or non-blocking
  streams. Files that grew, shrank or were replaced while they were read.
- Inputs of the full size and a byte over, and 80,000 files. The slowest full-size runs took 3 to 4
  seconds here, where README.md says about 2.5.

### For the owner to decide
Each of these follows SPEC.md or NOTES.md, so none is a bug. In the first five, `--open` can give
staff the wrong list, with exit code 0 and no warning. The notices are all for reference R1.

1. **Notices of one day go by the order of the files** (R17). With an original in one file and its
   cancellation of the same date in another, the return is `cancelled`. Name the files the other way
   round, as `*.edi` does with thu.edi and wed.edi, and its items are listed as open. An original
   that's resent after a cancellation of the same date also reopens the return. Should a tie that
   decides the outcome be `unclear`?
2. **A file that's cut just after an IEA is accepted.** With an original in the first interchange
   and its cancellation in the second, a cut between the two lists the return as open. Leaving out
   the cancellation's file does the same. Nothing in the envelopes shows the loss, though a gap in a
   sender's ISA13 numbers might. Is that worth checking?
3. **A mistyped year outlasts a cancellation** (R17). An original dated 20420115, followed by a
   cancellation dated 20240116, stays open. Should a date far after its interchange's be refused?
4. **A cancellation that just misses its return cancels nothing** (R16). If its ISA05 is `01` and
   the original's is `ZZ`, or its reference has a trailing space, the items stay listed. `--status`
   shows two lines that look alike, one `open` and one `cancelled`, since ISA05 isn't printed.
   Should it be printed, or a cancellation with nothing to cancel be pointed out?
5. **A test marked with a small `t` counts as real** (NOTES.md). A cancellation whose ISA15 is `t`
   removes a real return from `--open`. Should anything but `P` or `T` be refused?
6. **An interchange that's divided between two files is refused** (the open question in NOTES.md),
   though the same bytes pass when joined. This one does warn: a cut inside a segment is `truncated`
   in the first file, and a cut between segments is `no-header` in the second.

## 2027-01-06, second review, of 379104a
**No bug found.** The code is the same as above, so this looked where that review didn't.

### What was tried, on the built program
- Every date from 0001 to 9999, 11,098 quantities with every fraction, and their sum. Numbers with
  signs, spaces, exponents or too many digits, and dates that don't exist.
- Standard input as a file that's partly read already, deleted, or changed during the run. Process
  substitution, `..` after a link, link loops, over-long names, a deleted working folder, an endless
  device, and an empty, missing or one-byte file after exactly 64 MiB.
- Being suspended, resumed or killed while reading or printing. Pipes that stall for two minutes,
  3,000 files with only 16 file descriptors, and a limit on the output's size or on memory.
- Nearly full-size inputs that are hard on hashing and sorting: evenly spaced control numbers,
  350,000 senders, long references that barely differ, and dates in patterns. Each took under 2
  seconds. 4.8 million rows of totals in shuffled order took 4.4, where README.md says about 2.5.
- What a transfer can do to a file. Other line ends pass. A byte order mark, a final Ctrl-Z or NULs,
  and wrapping at 80 columns are refused, as the spec says.

### For the owner to decide
The six cases above are still open. These are new, and none is a bug: 7 to 12 follow SPEC.md, and 13
is a gap that README.md names. In 7 to 11, staff can get the wrong list, with exit code 0 and no
warning.

7. **A `*` in a product number can change the quantity** (R5, R12). Twelve of `BOLT M8*40`, sent as
   `BLI*VN*BOLT M8*40*12*EA~`, are listed as 40 of `BOLT M8`, in the unit `12`. Should a unit of two
   digits be refused?
8. **A mistyped BLI loses its item, and can hand its disposition to the one before** (R13, R15).
   With the default RT, `BLI*UP*111*2~BL1*UP*222*5~RDR*SC~` lists only 111, and as SC. Should an ID
   that a 180 can't hold be refused?
9. **Spaces count as a value** (R7). In an item's `RDR*  *  ~`, they override the set's RT and DM,
   so the item shows no disposition. A unit of two spaces isn't `EA`. A sender's notices whose
   reference is one space are all one return. Should an element of only spaces count as empty?
10. **A copy that disagrees is ignored** (R17). After an original for 2 units, a `07` for 5 leaves
    the return open with 2, though it may be the copy of a replacement that never came. Should that
    be `unclear`, as it is for a second original?
11. **A resend that bears the day it was resent undoes a cancellation** (R17). Take an original for
    2 units on the 15th, a replacement for 5 on the 16th, a cancellation on the 17th, and the
    original again, dated the 18th. `--open` lists the 2 units. Unlike case 1, the dates don't tie.
    Should an original that repeats a cancelled one's items be `unclear`?
12. **An item that `--open` would never list can stop it** (R14, R16). A cancellation that names its
    item but has no RDR is `no-disposition`, and a quantity of 0 in a test is `bad-element`. Neither
    `--open` nor `--status` then prints anything. Should such items be held to those rules?
13. **Running out of memory isn't a listed failure.** With its data limited to 200 MiB, `--totals`
    on six million items exits 102, with `stopped: Memory` and five more lines on standard error.
    Standard output stays empty. Should SPEC.md list that, or say how much memory is needed?
