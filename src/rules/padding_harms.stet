// Padding a reference with spaces must never change an answer (P13). As in harms.stet, this checks
// the rules, since a mistake in them would otherwise be proved of the code too.
import ./nesting
import ./returns
import ./splitting { Piece, latest }

// `padded` is the segments `all`, with spaces after any of their references.
spec fn is_padded(all: [Piece], padded: [Piece]) -> Bool {
  all.size == padded.size
    and all.first()?.id == :isa
    and (every at in 0..all.size { padded[at] == all[at] or has_padding(all[at], padded[at]) })
}

spec fn has_padding(bgn: Piece, padded: Piece) -> Bool {
  (reference, longer) = (bgn.element(2), padded.element(2))
  bgn.id is :bgn
    and padded.id is :bgn
    and padded.delimiters == bgn.delimiters
    and bgn.delimiters.are_allowed()
    and padded.element(1) == bgn.element(1)
    and padded.element(3) == bgn.element(3)
    and longer.size <= 30
    and longer.starts_with(reference)
    and (every at in reference.size..longer.size { longer[at] == ' ' })
}

// Every answer is worked out from the faults, the notices and the items.
pub proof fn no_padding_matters(all: [Piece], padded: [Piece], end: Int) {
  require is_padded(all, padded), 0 <= end <= all.size
  claim every at in 0..end { nesting.fault_at(padded, at) == nesting.fault_at(all, at) }
  claim every at in 0..end { returns.fault_at(padded, at) == returns.fault_at(all, at) }
  claim returns.headings(padded, end) == returns.headings(all, end)
  claim returns.entries(padded, end) == returns.entries(all, end)
}
