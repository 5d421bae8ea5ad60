// What the spec says is printed.
import ./numerals
import ./returns { Entry }

pub spec fn listing(entries: [Entry]) -> [u8] { entries.flat_map(entry => item_line(entry)) }

pub spec fn item_line(entry: Entry) -> [u8] {
  opaque
  line([
    entry.sender,
    entry.reference,
    entry.purpose,
    date(entry.date),
    entry.qualifier,
    entry.product,
    numerals.written(entry.quantity),
    entry.unit,
    entry.disposition,
    entry.reason,
  ])
}

spec fn line(fields: [[u8]]) -> [u8] { fields.join("\t") + "\n" }

// YYYY-MM-DD, from the number YYYYMMDD.
pub spec fn date(number: Int) -> [u8] {
  zero_padded(number / 10_000, 4)
    + "-"
    + zero_padded(number / 100 % 100, 2)
    + "-"
    + zero_padded(number % 100, 2)
}
