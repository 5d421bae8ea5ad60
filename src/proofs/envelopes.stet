// How far the second pass has got, in the words of rules/nesting.
part of envelopes

// `opening` has this ID and has just been read. It's in its place, and nothing before it is wrong.
spec fn is_opened(opening: Segment, id: Id, rest: Segments) -> Bool {
  all = rest.whole.pieces
  rest.whole.fault is none
    and opening.is_in(all)
    and opening.id == id
    and opening.number == rest.last_number
    and nesting.is_sound_before(all, opening.number - 1)
    and nesting.may_follow(nesting.id_before(all, opening.number - 1), id)
}

// Nothing so far is wrong, and `rest` hasn't gone beyond the envelope that `opening` began.
spec fn is_within(opening: Segment, rest: Segments) -> Bool {
  all = rest.whole.pieces
  opening.number <= rest.last_number
    and nesting.is_sound_before(all, rest.last_number)
    and (every at in opening.number..rest.last_number { depth(all[at].id) > depth(opening.id) })
}

// How many envelopes are around an opening segment. Any other segment counts as deeper.
spec fn depth(id: Id) -> Int {
  match id {
    :isa => 0
    :gs => 1
    :st => 2
    else => 3
  }
}

// An envelope adds its own opening segment to its peers, and no other.
proof fn joins_its_peers(opening: Segment, rest: Segments) {
  spec all = rest.whole.pieces

  require opening.is_in(all), opening.id is :isa | :gs | :st, is_within(opening, rest)

  claim nesting.peers(all, rest.last_number, opening.id)
    == nesting.peers(all, opening.number - 1, opening.id) + [opening.piece()]

  keeps_peers(all, opening.number, rest.last_number, opening.id)
}

proof fn keeps_peers(all: [Piece], start: Int, end: Int, id: Id) {
  require 0 <= start <= end <= all.size, every at in start..end { depth(all[at].id) > depth(id) }
  decreases end
  claim nesting.peers(all, end, id) == nesting.peers(all, start, id)

  if start < end { keeps_peers(all, start, end - 1, id) }
}
