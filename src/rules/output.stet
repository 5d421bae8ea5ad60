// What the spec says is printed.
import ../totals { Category, Purposes, Row }
import ./returns { Status }
import ./numerals
import ./sets { Entry }

pub spec fn listing(entries: [Entry]) -> [u8] { entries.flat_map(entry => item_line(entry)) }

pub spec fn item_line(entry: Entry) -> [u8] {
  opaque
  line([
    entry.sender,
    entry.reference,
    entry.purpose,
    date(entry.date),
    entry.qualifier,
    entry.product,
    numerals.written(entry.quantity),
    entry.unit,
    entry.disposition,
    entry.reason,
  ])
}

// P3, from the input's own text: each row has the count and the sum of just its entries, every
// entry has a row, and the rows are in strict byte order, so that none has two. A row has a
// purpose just when the purposes are kept apart.
pub spec fn are_totals(rows: [Row], entries: [Entry], purposes: Purposes) -> Bool {
  (every row in rows { is_total(row, entries) })
    and (every row in rows { (row.category.purpose is none) == (purposes is :together) })
    and (every entry in entries {
      any row in rows { belongs(entry, row.category) }
    })
    and (every later in 0..rows.size {
      every earlier in 0..later { sort_key(rows[earlier]).less(sort_key(rows[later])) }
    })
}

pub spec fn is_total(row: Row, entries: [Entry]) -> Bool {
  Row { category, total } = row
  total.count > 0
    and total.count == entries.count(entry => belongs(entry, category))
    and total.sum == entries.sum(entry => if belongs(entry, category) { entry.quantity } else { 0 })
}

pub spec fn belongs(entry: Entry, category: Category) -> Bool {
  (if category.purpose is some(purpose) { entry.purpose == purpose.bytes() } else { true })
    and entry.disposition == category.disposition.bytes()
    and entry.unit == category.unit.bytes()
}

// Every code has two bytes, so joining them keeps their order.
pub spec fn sort_key(row: Row) -> [u8] {
  Category { purpose, disposition, unit } = row.category
  rest = disposition.bytes() + unit.bytes()
  if purpose is some(code) { code.bytes() + rest } else { rest }
}

pub spec fn summary(rows: [Row]) -> [u8] { rows.flat_map(row => row_line(row)) }

pub spec fn row_line(row: Row) -> [u8] {
  opaque
  Category { purpose, disposition, unit } = row.category
  (count, sum) = (signed_decimal(row.total.count), numerals.written(row.total.sum))
  if purpose is some(code) {
    line([code.bytes(), disposition.bytes(), unit.bytes(), count, sum])
  } else {
    line([disposition.bytes(), unit.bytes(), count, sum])
  }
}

pub spec fn overview(statuses: [Status]) -> [u8] {
  statuses.flat_map(status => status_line(status))
}

pub spec fn status_line(status: Status) -> [u8] {
  opaque
  word: [u8] = match status.standing {
    :new => "new"  // No return ends so, since each has a notice.
    :open(_) => "open"
    :cancelled => "cancelled"
    :unclear(_) => "unclear"
  }

  key = status.key
  line([key.sender, key.reference, word, date(status.latest), signed_decimal(status.notices)])
}

spec fn line(fields: [[u8]]) -> [u8] { fields.join("\t") + "\n" }

// YYYY-MM-DD, from the number YYYYMMDD.
pub spec fn date(number: Int) -> [u8] {
  zero_padded(number / 10_000, 4)
    + "-"
    + zero_padded(number / 100 % 100, 2)
    + "-"
    + zero_padded(number % 100, 2)
}
