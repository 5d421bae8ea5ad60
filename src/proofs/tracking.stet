// Carries sets and their states over to the words of rules/returns.
part of tracking

spec fn headings_of(sets: [Transaction]) -> [Heading] { sets.map(set => set.heading()) }

// `group` is all of one return's sets, and there are some.
spec fn is_group(group: [Transaction], key: ReturnKey, sets: [Transaction]) -> Bool {
  group.size > 0
    and group == sets.filter(set => not set.notice.is_test and key_of(set.notice) == key)
}

proof fn group_has_its_notices(group: [Transaction], key: ReturnKey, contents: Contents) {
  require contents.is_indexed(), is_group(group, key, contents.sets)
  claim headings_of(group) == returns.notices_of(key.bytes(), contents.headings())
  claim is_in_input_order(headings_of(group))
  claim every set in group { set.spans_its_own(contents.items) }
}

proof fn sorts_by_date(history: [Transaction], sets: [Transaction]) {
  require is_in_input_order(headings_of(sets)), is_permutation(history, sets)
  require history.sorted((one, other) => precedes(one.heading(), other.heading()))
  claim headings_of(history) == returns.by_date(headings_of(sets))

  spec expected = returns.by_date(headings_of(sets))
  returns.by_date_sorts(headings_of(sets))
  permutation_sorted(headings_of(history), expected, (one, other) => precedes(one, other))
}

proof fn slices_its_entries(set: Transaction, contents: Contents) {
  require set.spans_its_own(contents.items)

  spec entries = contents.entries()
  claim returns.items_of(set.notice.segment, entries) == entries[set.start..set.end]

  spec segment = set.notice.segment
  spec (earlier, own, later) =
    (entries[..set.start], entries[set.start..set.end], entries[set.end..])
  filter_none(earlier, entry => entry.notice == segment)
  filter_all(own, entry => entry.notice == segment)
  filter_none(later, entry => entry.notice == segment)
}
