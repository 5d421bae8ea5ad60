// What must never happen to a return (P7, P8 and P11), put without the steps of R17. As in
// harms.stet, these check the rules, since a mistake in them would otherwise be proved of the code
// too.
import ./returns {
  Key, by_date, is_in_input_order, items_of, key_of, notices_of, open_entries, precedes, replay,
  status,
}
import ./sets { Entry, Heading }
import ./splitting { Piece }

// Any input's notices meet what the next five require.
pub proof fn notices_come_in_order(all: [Piece], end: Int) {
  require 0 <= end <= all.size
  claim is_in_input_order(sets.headings(all, end))
  claim every notice in sets.headings(all, end) { notice.bgn_number <= end }

  if end > 0 { notices_come_in_order(all, end - 1) }
}

// Staff never wait for an item that was replaced, cancelled or sent as a test.
pub proof fn no_stale_item_is_listed(headings: [Heading], entries: [Entry], entry: Entry) {
  require is_in_input_order(headings), open_entries(headings, entries).has(entry)
  claim any source in headings {
    source.bgn_number == entry.bgn_number and stands(source, headings)
  }

  prove every key in returns.keys(headings) {
    if status(key, headings, entries).standing == :open(entry.bgn_number) {
      any source in headings {
        source.bgn_number == entry.bgn_number and stands(source, headings)
      }
    }
  } by {
    opens_with_its_own(key, headings, entries, entry.bgn_number)
  }
}

// It's a real notice of goods, and nothing that follows it has replaced or cancelled its return.
spec fn stands(source: Heading, headings: [Heading]) -> Bool {
  not source.is_test
    and announces(source)
    and (every other in headings {
      if not other.is_test and key_of(other) == key_of(source) and precedes(source, other) {
        not overrides(other)
      }
    })
}

spec fn announces(notice: Heading) -> Bool {
  notice.purpose == "00" or notice.purpose == "05" or notice.purpose == "07"
}

spec fn overrides(notice: Heading) -> Bool { notice.purpose == "05" or notice.purpose == "01" }

// Staff never wait for anything under a return that has been cancelled, unless a later replacement
// announced it.
pub proof fn only_a_replacement_reopens(
  headings: [Heading],
  entries: [Entry],
  cancellation: Heading,
  source: Heading,
) {
  require is_in_input_order(headings), headings.has(cancellation), headings.has(source)
  require cancellation.purpose == "01", not cancellation.is_test
  require key_of(source) == key_of(cancellation)
  claim items_of(source.bgn_number, open_entries(headings, entries)).is_empty()
    or (source.purpose == "05" and precedes(cancellation, source))

  spec notices = notices_of(key_of(source), headings)
  is_listed_by_its_own(headings, entries, source)
  returns.by_date_sorts(notices)
  is_replaced_since(by_date(notices), entries, cancellation)
}

// A resend or a copy is never listed beside the notice that it repeats.
pub proof fn no_return_is_listed_twice(
  headings: [Heading],
  entries: [Entry],
  one: Heading,
  other: Heading,
) {
  require is_in_input_order(headings), headings.has(one), headings.has(other)
  require key_of(one) == key_of(other)

  spec listed = open_entries(headings, entries)
  claim one == other
    or items_of(one.bgn_number, listed).is_empty()
    or items_of(other.bgn_number, listed).is_empty()

  // If both were listed, their one return would be open with each of them.
  is_listed_by_its_own(headings, entries, one)
  is_listed_by_its_own(headings, entries, other)
}

// An open return has all the items of one of its own notices listed, once each and in order.
pub proof fn no_open_item_is_lost(headings: [Heading], entries: [Entry], key: Key, segment: Int) {
  require is_in_input_order(headings), status(key, headings, entries).standing == :open(segment)
  claim items_of(segment, open_entries(headings, entries)) == items_of(segment, entries)
  claim any source in headings { source.bgn_number == segment and key_of(source) == key }

  opens_with_its_own(key, headings, entries, segment)
  has_every_key(headings)
  keeps_a_current_notice(segment, returns.statuses(headings, entries), entries)
}

// P8. Two inputs that agree on a return's own notices and their items agree on that return,
// whatever else they hold.
pub proof fn no_other_notice_matters(
  key: Key,
  headings: [Heading],
  entries: [Entry],
  other_headings: [Heading],
  other_entries: [Entry],
) {
  require is_in_input_order(headings), notices_of(key, headings) == notices_of(key, other_headings)
  require every own in notices_of(key, headings) {
    items_of(own.bgn_number, entries) == items_of(own.bgn_number, other_entries)
  }

  claim status(key, headings, entries) == status(key, other_headings, other_entries)

  returns.by_date_sorts(notices_of(key, headings))
  replays_alike(by_date(notices_of(key, headings)), entries, other_entries)
}

// The rest of this file is only steps toward those.

proof fn has_every_key(headings: [Heading]) {
  claim every notice in headings { notice.is_test or returns.keys(headings).has(key_of(notice)) }

  if headings.size > 0 { has_every_key(headings[..headings.size - 1]) }
}

proof fn keeps_a_current_notice(segment: Int, all: [returns.Status], entries: [Entry]) {
  require returns.is_current(segment, all)
  claim items_of(segment, entries.filter(entry => returns.is_current(entry.bgn_number, all)))
    == items_of(segment, entries)

  if entries.size > 0 {
    keeps_a_current_notice(segment, all, entries[..entries.size - 1])
  }
}

// The notice at `at` gave the items, and none after it in the history took them away.
spec fn is_source(history: [Heading], at: Int, segment: Int) -> Bool {
  0 <= at < history.size
    and history[at].bgn_number == segment
    and announces(history[at])
    and (every later in at + 1..history.size { not overrides(history[later]) })
}

proof fn has_a_source(history: [Heading], entries: [Entry]) {
  claim if replay(history, entries) is :open(segment) {
    any at in 0..history.size { is_source(history, at, segment) }
  }

  if history.size > 0 { has_a_source(history[..history.size - 1], entries) }
}

proof fn is_replaced_since(history: [Heading], entries: [Entry], cancellation: Heading) {
  require history.strictly_sorted((one, other) => precedes(one, other))
  require history.has(cancellation), cancellation.purpose == "01"
  claim if replay(history, entries) is :open(segment) {
    any source in history {
      source.bgn_number == segment and source.purpose == "05" and precedes(cancellation, source)
    }
  }

  if history[history.size - 1] != cancellation {
    is_replaced_since(history[..history.size - 1], entries, cancellation)
  }
}

proof fn opens_with_its_own(key: Key, headings: [Heading], entries: [Entry], segment: Int) {
  require is_in_input_order(headings), status(key, headings, entries).standing == :open(segment)
  claim any source in headings {
    source.bgn_number == segment and key_of(source) == key and stands(source, headings)
  }

  spec history = by_date(notices_of(key, headings))
  returns.by_date_sorts(notices_of(key, headings))
  has_a_source(history, entries)
  prove every at in 0..history.size {
    if is_source(history, at, segment) {
      headings.has(history[at]) and key_of(history[at]) == key and stands(history[at], headings)
    }
  }
}

proof fn is_listed_by_its_own(headings: [Heading], entries: [Entry], notice: Heading) {
  require is_in_input_order(headings), headings.has(notice)
  claim items_of(notice.bgn_number, open_entries(headings, entries)).is_empty()
    or status(key_of(notice), headings, entries).standing == :open(notice.bgn_number)

  prove every key in returns.keys(headings) {
    if status(key, headings, entries).standing == :open(notice.bgn_number) { key == key_of(notice) }
  } by {
    opens_with_its_own(key, headings, entries, notice.bgn_number)
  }
}

proof fn replays_alike(history: [Heading], entries: [Entry], other_entries: [Entry]) {
  require every own in history {
    items_of(own.bgn_number, entries) == items_of(own.bgn_number, other_entries)
  }

  claim replay(history, entries) == replay(history, other_entries)

  if history.size > 0 {
    replays_alike(history[..history.size - 1], entries, other_entries)
    has_a_source(history[..history.size - 1], entries)
  }
}
