// Padding a reference with spaces must never change an answer (P13). As in harms.stet, this checks
// the rules, since a mistake in them would otherwise be proved of the code too.
import ../segments { Id }
import ./nesting
import ./sets
import ./splitting { Piece, latest }

// `padded` is the segments `all`, with spaces after any of their references.
spec fn is_padded(all: [Piece], padded: [Piece]) -> Bool {
  all.size == padded.size
    and all.first()?.id == :isa
    and (every at in 0..all.size { padded[at] == all[at] or has_padding(all[at], padded[at]) })
}

spec fn has_padding(bgn: Piece, padded: Piece) -> Bool {
  (reference, longer) = (bgn.element(2), padded.element(2))
  bgn.id is :bgn
    and padded.id is :bgn
    and padded.delimiters == bgn.delimiters
    and bgn.delimiters.are_allowed()
    and padded.element(1) == bgn.element(1)
    and padded.element(3) == bgn.element(3)
    and longer.size <= 30
    and longer.starts_with(reference)
    and (every at in reference.size..longer.size { longer[at] == ' ' })
}

// Every answer is worked out from the faults, the notices and the items.
pub proof fn no_padding_matters(all: [Piece], padded: [Piece], end: Int) {
  require is_padded(all, padded), 0 <= end <= all.size
  decreases end
  claim every at in 0..end { nesting.fault_at(padded, at) == nesting.fault_at(all, at) }
  claim every at in 0..end { sets.fault_at(padded, at) == sets.fault_at(all, at) }
  claim sets.headings(padded, end) == sets.headings(all, end)
  claim sets.entries(padded, end) == sets.entries(all, end)

  if end > 0 {
    no_padding_matters(all, padded, end - 1)
    nests_alike(all, padded, end - 1)
    reads_alike(all, padded, end - 1)
  }
}

// The rest of this file is only steps toward that.

proof fn nests_alike(all: [Piece], padded: [Piece], at: Int) {
  require is_padded(all, padded), 0 <= at < all.size
  claim nesting.fault_at(padded, at) == nesting.fault_at(all, at)

  looks_back_alike(all, padded, at)
  prove every id: Id {
    if id is not :bgn { nesting.peers(padded, at, id) == nesting.peers(all, at, id) }
  } by {
    filters_alike(all, padded, 0, at, id)
    filters_alike(all, padded, latest(all, at, :isa), at, id)
    filters_alike(all, padded, latest(all, at, :gs), at, id)
  }
}

proof fn reads_alike(all: [Piece], padded: [Piece], at: Int) {
  require is_padded(all, padded), 0 <= at < all.size
  claim sets.fault_at(padded, at) == sets.fault_at(all, at)
  claim sets.heading_at(padded, at) == sets.heading_at(all, at)
  claim if all[at].id is :bli { sets.entry_at(padded, at) == sets.entry_at(all, at) }

  looks_back_alike(all, padded, at)
  prove every start in 0..=all.size {
    every position in 1..=2 {
      sets.rdr_element(padded, start, position) == sets.rdr_element(all, start, position)
    }
  }

  keeps_its_reference(all[at], padded[at])
  keeps_its_reference(all[latest(all, at, :bgn)], padded[latest(all, at, :bgn)])
  looks_back_alike(all, padded, sets.owner(all, at))
}

proof fn keeps_its_reference(piece: Piece, padded: Piece) {
  require padded == piece or has_padding(piece, padded)
  claim sets.reference(padded) == sets.reference(piece)
  claim sets.element_fault(padded) == sets.element_fault(piece)
}

proof fn looks_back_alike(all: [Piece], padded: [Piece], at: Int) {
  require is_padded(all, padded), 0 <= at <= all.size
  decreases at
  claim every id: Id { latest(padded, at, id) == latest(all, at, id) }

  if at > 0 { looks_back_alike(all, padded, at - 1) }
}

proof fn filters_alike(all: [Piece], padded: [Piece], start: Int, end: Int, id: Id) {
  require is_padded(all, padded), 0 <= start <= end <= all.size, id is not :bgn
  decreases end
  claim padded[start..end].filter(piece => piece.id == id)
    == all[start..end].filter(piece => piece.id == id)

  if start < end { filters_alike(all, padded, start, end - 1, id) }
}
