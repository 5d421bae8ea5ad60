// Carries P3 over from items to the entries that rules/output is about.
part of totals

proof fn totals_the_entries(row: Row, items: [Item]) {
  spec entries = items.map(item => item.entry())
  claim entries.count(entry => output.belongs(entry, row))
    == items.count(item => belongs(item, row.category))
  claim entries.sum(entry => if output.belongs(entry, row) { entry.quantity } else { 0 })
    == items.sum(item => if belongs(item, row.category) { item.quantity } else { 0 })
}

proof fn sorts_as_bytes(earlier: Row, later: Row) {
  require (earlier.category.purpose is none) == (later.category.purpose is none)
  claim if bytes_of(earlier.category) < bytes_of(later.category) {
    output.sort_key(earlier).less(output.sort_key(later))
  }
}
