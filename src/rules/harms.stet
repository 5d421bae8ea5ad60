// What must never get through, put without the rules' own terms. These check that the rules
// say enough, since a mistake in them would otherwise be proved of the code too.
import ../segments { Id }
import ./forms { number }
import ./nesting { fault_at, reconciles }
import ./sets
import ./splitting { Piece, latest }

// `end` is the first `closing` after an `opening` at `start`.
spec fn encloses(all: [Piece], start: Int, opening: Id, end: Int, closing: Id) -> Bool {
  0 <= start < end < all.size
    and all[start].id == opening
    and all[end].id == closing
    and (every at in start..end { all[at].id != closing })
}

pub proof fn no_set_disagrees(all: [Piece], st: Int, se: Int) {
  require reconciles(all), encloses(all, st, :st, se, :se)
  claim number(all[se], 1) == se - st + 1 and all[se].element(2) == all[st].element(2)

  opens_only_once(all, st, :st, se, :se, se)
}

pub proof fn no_group_disagrees(all: [Piece], gs: Int, ge: Int) {
  require reconciles(all), encloses(all, gs, :gs, ge, :ge)
  claim number(all[ge], 1) == all[gs..ge].count(piece => piece.id is :st)
  claim number(all[ge], 2) == number(all[gs], 6)

  opens_only_once(all, gs, :gs, ge, :ge, ge)
}

pub proof fn no_interchange_disagrees(all: [Piece], isa: Int, iea: Int) {
  require reconciles(all), encloses(all, isa, :isa, iea, :iea)
  claim number(all[iea], 1) == all[isa..iea].count(piece => piece.id is :gs)
  claim number(all[iea], 2) == number(all[isa], 13)

  prove latest(all, iea, :isa) == isa and fault_at(all, iea) is none
}

// P5, for an input that has been split.
pub proof fn no_segment_can_be_lost(all: [Piece], lost: Int) {
  require reconciles(all), 0 <= lost < all.size
  claim not reconciles(all.without(lost))

  if is_content(all[lost].id) {
    miscounts_after(all, lost, lost + 1)
  } else if lost + 1 < all.size {
    // The segments on either side of an envelope's own can't follow each other.
    prove fault_at(all.without(lost), lost) == :bad_order
  }
}

pub proof fn no_item_is_lost_or_repeated(all: [Piece], end: Int) {
  require 0 <= end <= all.size
  claim sets.entries(all, end).map(entry => entry.product)
    == all[..end].filter(piece => piece.id is :bli).map(bli => bli.element(2))
}

// Staff are never given an item without being told what it is, which return it's under, how many
// there are and what to do with it.
pub proof fn no_item_is_incomplete(all: [Piece], bli: Int) {
  require reconciles(all), sets.is_sound_before(all, all.size)
  require 0 <= bli < all.size, all[bli].id is :bli

  spec entry = sets.entry_at(all, bli)
  claim is_visible(entry.qualifier) and is_visible(entry.product)
  claim is_visible(entry.reference) by { has_a_reference(all, bli) }
  claim entry.quantity > 0 and is_visible(entry.unit)
  claim is_visible(entry.disposition)

  prove sets.fault_at(all, bli) is none

  ends_with_a_disposition(all, bli, bli + 1)
}

spec fn is_visible(field: [u8]) -> Bool {
  any byte in field { byte != ' ' }
}

// A disposition or a reason is always an RDR's, in the item's own set, and under no other item.
pub proof fn no_item_takes_anothers_rdr(all: [Piece], bli: Int, position: Int) {
  require reconciles(all), 0 <= bli < all.size, all[bli].id is :bli

  spec code = sets.own_or_default(all, bli, position)
  claim code.is_empty() or any rdr in 0..all.size {
    all[rdr].element(position) == code and may_apply(all, rdr, bli)
  }

  is_in_a_set(all, bli)
  finds_a_near_rdr(all, bli + 1, position)
}

// The RDR follows either this BLI or the ST of its set, with no other BLI in between.
spec fn may_apply(all: [Piece], rdr: Int, bli: Int) -> Bool {
  require 0 <= rdr < all.size, 0 <= bli < all.size

  all[rdr].id is :rdr and any start in 0..=min(rdr, bli) {
    (start == bli or all[start].id is :st)
      and (every at in start + 1..rdr { all[at].id is not :bli | :se })
      and (every at in start..bli { all[at].id is not :se })
  }
}

// The rest of this file is only steps toward those.

spec fn is_content(id: Id) -> Bool { id is :bgn | :bli | :rdr | :other }

// How many envelopes are open after a segment.
spec fn open_after(id: Id) -> Int {
  match id {
    :iea => 0
    :isa | :ge => 1
    :gs | :se => 2
    else => 3
  }
}

// Up to `at`, an envelope stays open and no other of its kind begins.
proof fn opens_only_once(all: [Piece], start: Int, opening: Id, end: Int, closing: Id, at: Int) {
  require reconciles(all), encloses(all, start, opening, end, closing), start < at <= end
  require (opening, closing) is (:st, :se) | (:gs, :ge) | (:isa, :iea)
  decreases at
  claim latest(all, at, opening) == start and open_after(all[at - 1].id) >= open_after(opening)

  if at > start + 1 { opens_only_once(all, start, opening, end, closing, at - 1) }
}

// Walks from a lost segment to its set's SE, which then counts one too many.
proof fn miscounts_after(all: [Piece], lost: Int, at: Int) {
  require reconciles(all), 0 < lost < at <= all.size
  require every between in lost..at { is_content(all[between].id) }
  decreases all.size - at
  claim not reconciles(all.without(lost))

  prove at < all.size and fault_at(all, at) is none

  if all[at].id is not :se { miscounts_after(all, lost, at + 1) }
}

// Walks from a BLI to the segment that ends its item, where a missing disposition would be found.
proof fn ends_with_a_disposition(all: [Piece], bli: Int, at: Int) {
  require reconciles(all), sets.is_sound_before(all, all.size), 0 <= bli < at <= all.size
  require all[bli].id is :bli, is_content(all[at - 1].id), sets.owner(all, at) == bli
  decreases all.size - at
  claim not sets.own_or_default(all, bli, 1).is_empty()

  if all[at].id is not :bli | :se { ends_with_a_disposition(all, bli, at + 1) }
}

proof fn is_in_a_set(all: [Piece], at: Int) {
  require reconciles(all), 0 <= at < all.size, is_content(all[at].id)
  decreases at

  spec st = latest(all, at, :st)
  claim all[st].id is :st and every between in st..=at { all[between].id is not :se }

  if all[at - 1].id is not :st { is_in_a_set(all, at - 1) }
}

// Walks back to the set's BGN, where a missing reference would have been found.
proof fn has_a_reference(all: [Piece], at: Int) {
  require reconciles(all), sets.is_sound_before(all, all.size)
  require 0 <= at < all.size, is_content(all[at].id)
  decreases at
  claim is_visible(sets.reference(all[latest(all, at + 1, :bgn)]))

  prove fault_at(all, at) is none and sets.fault_at(all, at) is none

  if all[at].id is not :bgn { has_a_reference(all, at - 1) }
}

proof fn finds_a_near_rdr(all: [Piece], start: Int, position: Int) {
  require 0 <= start <= all.size
  decreases all.size - start

  spec code = sets.rdr_element(all, start, position)
  claim code.is_empty() or any rdr in start..all.size {
    all[rdr].id is :rdr
      and all[rdr].element(position) == code
      and (every at in start..rdr { all[at].id is not :bli | :se })
  }

  if start < all.size { finds_a_near_rdr(all, start + 1, position) }
}
