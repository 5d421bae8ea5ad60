// Shows that `unclear` is at a segment that exists, and so is in one of the files.
import ../faults { Fault }
import ../rules/returns
import ../rules/sets { Entry, Heading }
import ../rules/splitting { Piece }

pub proof fn unclear_is_within(fault: Fault, headings: [Heading], entries: [Entry], end: Int) {
  require are_within(headings, end)
  require returns.is_first_unclear(fault, returns.statuses(headings, entries))
  claim 1 <= fault.segment <= end

  prove every key in returns.keys(headings) {
    if returns.status(key, headings, entries).standing is :unclear(segment) { 1 <= segment <= end }
  } by {
    sorts_within(returns.notices_of(key, headings), end)
    blames_within(returns.by_date(returns.notices_of(key, headings)), entries, end)
  }
}

pub spec fn are_within(notices: [Heading], end: Int) -> Bool {
  every notice in notices { 1 <= notice.bgn_number <= end }
}

pub proof fn headings_are_within(all: [Piece], end: Int) {
  require 0 <= end <= all.size
  claim are_within(sets.headings(all, end), end)

  if end > 0 { headings_are_within(all, end - 1) }
}

proof fn sorts_within(notices: [Heading], end: Int) {
  require are_within(notices, end)
  claim are_within(returns.by_date(notices), end)

  if notices.size > 0 { sorts_within(notices[..notices.size - 1], end) }
}

proof fn blames_within(history: [Heading], entries: [Entry], end: Int) {
  require are_within(history, end)
  claim if returns.replay(history, entries) is :unclear(segment) { 1 <= segment <= end }

  if history.size > 0 { blames_within(history[..history.size - 1], entries, end) }
}
