# Notes

## Open questions about the spec
- **May a delimiter be a byte above 127?** R2 calls the input ASCII, but P1 says exactly which bytes
  are allowed, and doesn't rule these out. They are accepted as delimiters, and nowhere else.
- **Are GS06 `1` and `01` duplicates?** R9 compares them as numbers, and R10 doesn't say. They are.
- **What is a group with no sets, or an interchange with no groups?** R6 wants one or more, so the
  GE or IEA is `bad-order`, even if it declares a count of 0.
- **What if the output can't be written?** The spec lists no such failure. It is
  `error: unwritable` with exit 101, or a quiet exit 141 if the reader has closed the pipe. What was
  written before that stays, and may end in the middle of a line.
- **What if the file changes while it's read?** It is read up to the size that it had when it was
  opened, so an interchange that's added meanwhile is left out, with no failure. A file that shrinks
  meanwhile is `unreadable`. The alternative is to call any change `unreadable`.

## Rules that must always hold
1. Nothing is printed unless the whole input is valid. A failure is one listed line on standard
   error, whatever the bytes were.
2. A file that has lost a segment, or whose trailer disagrees with its envelope, is never accepted.
3. Every returned item is listed once, in order, with its own disposition and reason or else its
   own set's defaults, and never another item's or another set's.
4. Totals are exact: each item is counted in one row, and nothing is rounded or overflows.
5. The sender's choice of delimiters never changes the output, and delimiters that could be taken
   for data are refused.
6. The fault that's reported is the first one of the earliest failing pass.

## Other rules that a user would notice
- Every argument that starts with `-`, apart from `-` and `--totals`, is an unknown option. That
  includes `--help` and `--`, so write `./-x` for a file named `-x`.
- A FILE that is empty text, or whose path goes through something that isn't a folder, is
  `not-found`. A folder is `unreadable`.
- `unsupported` is found with its element, so a wrong GS01 is reported before a malformed GS06.
- A second BGN or RDR has its elements checked before it is called a `duplicate`.
- An RDR with no elements still counts as the one RDR of its item or set.
- An ISA06 of only spaces prints as an empty sender.
