// Carries notices and their states over to the words of rules/returns.
part of tracking

spec fn headings_of(notices: [Notice]) -> [Heading] {
  notices.map(notice => notice.heading.bytes())
}

// `group` is all of one return's notices, and there are some.
spec fn is_group(group: [Notice], key: ReturnKey, notices: [Notice]) -> Bool {
  group.size > 0
    and group
      == notices.filter(notice => not notice.heading.is_test and key_of(notice.heading) == key)
}

proof fn group_has_its_notices(group: [Notice], key: ReturnKey, contents: Contents) {
  require contents.is_indexed(), is_group(group, key, contents.notices)
  claim headings_of(group) == returns.notices_of(key.bytes(), contents.headings())
  claim is_in_input_order(headings_of(group))
  claim every notice in group { notice.spans_its_own(contents.items) }
}

proof fn sorts_by_date(history: [Notice], notices: [Notice]) {
  require is_in_input_order(headings_of(notices)), is_permutation(history, notices)
  require history.sorted((one, other) => precedes(one.heading.bytes(), other.heading.bytes()))
  claim headings_of(history) == returns.by_date(headings_of(notices))

  spec expected = returns.by_date(headings_of(notices))
  returns.by_date_sorts(headings_of(notices))
  permutation_sorted(headings_of(history), expected, (one, other) => precedes(one, other))
}

proof fn slices_its_entries(notice: Notice, contents: Contents) {
  require notice.spans_its_own(contents.items)

  spec entries = contents.entries()
  claim returns.items_of(notice.heading.bgn_number, entries) == entries[notice.start..notice.end]

  spec segment = notice.heading.bgn_number
  spec (earlier, own, later) =
    (entries[..notice.start], entries[notice.start..notice.end], entries[notice.end..])
  filter_none(earlier, entry => entry.bgn_number == segment)
  filter_all(own, entry => entry.bgn_number == segment)
  filter_none(later, entry => entry.bgn_number == segment)
}
