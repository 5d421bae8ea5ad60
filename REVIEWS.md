# Reviews

## 2027-01-06, of 7e46c1d
**No bug found.**

### What was tried, on the built program
- The 28 given cases, and 60,000 generated runs against a separate model of SPEC.md and NOTES.md.
  They had one to three files, every option, odd delimiters, tied dates, elements at and past their
  limits, text that looks like a segment, and damage. They reached every rule fault, and all agreed.
- A file cut at each byte, each segment deleted where the delimiters change, one interchange inside
  another, a file named twice, and the program piped into itself.
- Links, folders, odd names, named pipes, a socket, a terminal, and closed, full or non-blocking
  streams. Files that grew, shrank or were replaced while they were read.
- Inputs of the full size and a byte over, and 80,000 files. The slowest full-size runs took 3 to 4
  seconds here, where README.md says about 2.5.

### For the owner to decide
Each of these follows SPEC.md or NOTES.md, so none is a bug. In the first five, `--open` can give
staff the wrong list, with exit code 0 and no warning. The notices are all for reference R1.

1. **Notices of one day go by the order of the files** (R17). With an original in one file and its
   cancellation of the same date in another, the return is `cancelled`. Name the files the other way
   round, as `*.edi` does with thu.edi and wed.edi, and its items are listed as open. An original
   that's resent after a cancellation of the same date also reopens the return. Should a tie that
   decides the outcome be `unclear`?
2. **A file that's cut just after an IEA is accepted.** With an original in the first interchange
   and its cancellation in the second, a cut between the two lists the return as open. Leaving out
   the cancellation's file does the same. Nothing in the envelopes shows the loss, though a gap in a
   sender's ISA13 numbers might. Is that worth checking?
3. **A mistyped year outlasts a cancellation** (R17). An original dated 20420115, followed by a
   cancellation dated 20240116, stays open. Should a date far after its interchange's be refused?
4. **A cancellation that just misses its return cancels nothing** (R16). If its ISA05 is `01` and
   the original's is `ZZ`, or its reference has a trailing space, the items stay listed. `--status`
   shows two lines that look alike, one `open` and one `cancelled`, since ISA05 isn't printed.
   Should it be printed, or a cancellation with nothing to cancel be pointed out?
5. **A test marked with a small `t` counts as real** (NOTES.md). A cancellation whose ISA15 is `t`
   removes a real return from `--open`. Should anything but `P` or `T` be refused?
6. **An interchange that's divided between two files is refused** (the open question in NOTES.md),
   though the same bytes pass when joined. This one does warn: a cut inside a segment is `truncated`
   in the first file, and a cut between segments is `no-header` in the second.
