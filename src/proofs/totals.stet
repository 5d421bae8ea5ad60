// Carries the order of the rows over to the words of rules/output.
part of totals

proof fn sorts_as_bytes(earlier: Row, later: Row) {
  require (earlier.category.purpose is none) == (later.category.purpose is none)
  claim if precedes(earlier.category, later.category) {
    output.sort_key(earlier).less(output.sort_key(later))
  }
}
