# Notes

## Rules that must always hold
1. Nothing is printed unless the whole input is valid. A failure is one listed line on standard
   error, whatever the bytes and the files' names were. The exception is running out of memory,
   which exits 102 and writes several lines, starting `stopped: Memory`.
2. A file that has lost a segment, or whose trailer disagrees with its envelope, is never accepted.
3. The fault that's reported is the first one of the earliest failing pass. A return is only
   reported as `unclear` once all three have passed. With one FILE or none, no failure names a file.
4. The plain listing has every returned item once, in order.
5. Wherever an item is listed or totalled, it has its own disposition and reason or else its own
   set's defaults, and never another item's or another set's. Its disposition and its unit are
   never blank.
6. Totals are exact: each item is counted in one row, and nothing is rounded or overflows.
   `--open --totals` counts and sums exactly the lines of `--open`.
7. `--open` lists every item of every open return once, each return's from a single notice. It never
   lists an item that was replaced or sent as a test, nor anything for a cancelled return unless a
   later replacement opens it.
8. No notice changes the state or items of any return but its own.
9. The sender's choice of delimiters never changes the output, and delimiters that could be taken
   for data are refused.
10. Padding a reference with trailing spaces, within its 30 characters, never changes an answer.
11. Good files named together give the same standard output and exit code as they do joined and
    piped in.

## Other rules that a user would notice
- Every argument that starts with `-`, apart from `-`, `--totals`, `--open` and `--status`, is an
  unknown option. That includes `--help` and `--`, so write `./-x` for a file named `-x`.
- A FILE that is empty text, or whose path goes through something that isn't a folder, is
  `not-found`. A folder is `unreadable`, and so is a file that shrinks while it's read.
- A line break in a FILE's name is written as `\x0a` or `\x0d` in a failure, to keep rule 1. Other
  control characters are written that way too, apart from tabs and color codes, and a byte that
  isn't UTF-8 is written like `\x{e9}`.
- `unsupported` is found with its element, so a wrong GS01 is reported before a malformed GS06.
- An RDR with no elements still counts as the one RDR of its item or set.
- An ISA06 of only spaces prints as an empty sender.
