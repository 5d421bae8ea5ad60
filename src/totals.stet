// Adds up the items by purpose, disposition and unit.
part proofs/totals

import ./items { Code, Item }
import ./rules/output

// Rows are sorted by these fields, in this order.
pub data Category { purpose: Code, disposition: Code, unit: Code }

Category is Ordered

// In thousandths. It's wide enough for any list of items.
pub type Sum = i128 where it >= 0

pub data Total { count: Int = 0, sum: Sum = 0 }

pub data Row { category: Category, total: Total }

spec fn belongs(item: Item, category: Category) -> Bool {
  item.notice.purpose == category.purpose
    and item.disposition == category.disposition
    and item.unit == category.unit
}

// The total holds the count and the sum of exactly the category's items, and there are some.
spec fn is_total_of(total: Total, category: Category, items: [Item]) -> Bool {
  total.count > 0
    and total.count == items.count(item => belongs(item, category))
    and total.sum == items.sum(item => if belongs(item, category) { item.quantity } else { 0 })
}

spec fn bytes_of(category: Category) -> (u8, u8, u8, u8, u8, u8) {
  Category { purpose, disposition, unit } = category
  (purpose.first, purpose.second, disposition.first, disposition.second, unit.first, unit.second)
}

pub fn rows(items: [Item]) -> List<Row> {
  // P3. The rows are in strict byte order, so no category has two.
  claim every item in items {
    any row in result { belongs(item, row.category) }
  }

  claim every i in 0..result.size {
    every j in 0..i { bytes_of(result[j].category) < bytes_of(result[i].category) }
  }

  claim every row in result { is_total_of(row.total, row.category, items) }
  claim output.are_totals(result, items.map(item => item.entry())) by {
    prove every row in result { output.is_total(row, items.map(item => item.entry())) } by {
      totals_the_entries(row, items)
    }

    prove every i in 0..result.size {
      every j in 0..i { output.sort_key(result[j]).less(output.sort_key(result[i])) }
    } by {
      sorts_as_bytes(result[j], result[i])
    }
  }

  claim never panics

  var sorted = by_category(items).map((category, total) => Row { category, total })
  sorted.sort_by(row => row.category)
  sorted
}

fn by_category(items: [Item]) -> Map<Category, Total> {
  claim every item in items { result.has(category_of(item)) }
  claim every category, total in result { is_total_of(total, category, items) }
  claim never panics

  var totals = Map<Category, Total>()
  for at, item in items {
    invariant every earlier in items[..at] { totals.has(category_of(earlier)) }
    invariant every category, total in totals { is_total_of(total, category, items[..at]) }
    invariant every _, total in totals { total.count <= at and total.sum <= at * 999_999_999_999 }

    edit total = totals.get_or_insert(category_of(item), Total {})
    total.count += 1
    total.sum += item.quantity
  }

  totals
}

fn category_of(item: Item) -> Category {
  Category { purpose: item.notice.purpose, disposition: item.disposition, unit: item.unit }
}
