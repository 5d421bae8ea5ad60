// How far the third pass has got, in the words of rules/sets.
part of contents

// All that this pass needs to know from the first two.
spec fn is_in_order(whole: Split) -> Bool {
  all = whole.pieces
  whole.fault is none
    and nesting.id_before(all, all.size) is :iea
    and (every at in 0..all.size { nesting.may_follow(nesting.id_before(all, at), all[at].id) })
}

proof fn reconciled_is_in_order(whole: Split) {
  require whole.fault is none, nesting.reconciles(whole.pieces)
  claim is_in_order(whole)
}

// `segment` has just been read, and nothing before it is wrong.
spec fn is_reached(segment: Segment, rest: Segments) -> Bool {
  segment.is_in(rest.whole.pieces)
    and segment.number == rest.last_number
    and sets.is_sound_before(rest.whole.pieces, segment.number - 1)
}

// `found` has the items whose BLIs are before `end`.
spec fn lists(found: [Item], all: [Piece], end: Int) -> Bool {
  0 <= end <= all.size and found.map(item => item.entry()) == sets.entries(all, end)
}

// `found` has the notices whose BGNs are before `end`.
spec fn has_notices(found: Contents, all: [Piece], end: Int) -> Bool {
  0 <= end <= all.size
    and found.headings() == sets.headings(all, end)
    and is_indexed_before(found, end)
}

spec fn is_indexed_before(found: Contents, end: Int) -> Bool {
  opaque
  found.is_indexed()
    and (every notice in found.notices { notice.heading.bgn_number <= end })
    and (every item in found.items { item.heading.bgn_number <= end })
}

// `items` is `earlier`, followed by those of the notice whose BGN has this number.
spec fn extends(items: [Item], earlier: [Item], bgn_number: Int) -> Bool {
  earlier.size <= items.size
    and (every at in 0..items.size {
      items[at].heading.bgn_number
        == if at < earlier.size { earlier[at].heading.bgn_number } else { bgn_number }
    })
}

proof fn stays_indexed(before: Contents, after: Contents, notice: Notice, start: Int, end: Int) {
  require is_indexed_before(before, start), notice.heading.bgn_number == start + 1 <= end
  require after.notices == before.notices + [notice], extends(after.items, before.items, start + 1)
  require notice.start == before.items.size, notice.end == after.items.size
  claim is_indexed_before(after, end)
}

// The segments in `start..end` begin no set or interchange.
spec fn stays_in_set(all: [Piece], start: Int, end: Int) -> Bool {
  0 <= start <= end <= all.size
    and sets.headings(all, end) == sets.headings(all, start)
    and latest(all, end, :isa) == latest(all, start, :isa)
    and latest(all, end, :st) == latest(all, start, :st)
    and latest(all, end, :bgn) == latest(all, start, :bgn)
}

// They begin no item either.
spec fn begins_nothing(all: [Piece], start: Int, end: Int) -> Bool {
  stays_in_set(all, start, end)
    and sets.entries(all, end) == sets.entries(all, start)
    and latest(all, end, :bli) == latest(all, start, :bli)
}
