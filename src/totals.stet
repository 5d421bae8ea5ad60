// Adds up the items by disposition and unit, and if asked, by purpose too.
part proofs/totals

import ./items { Code, Item }
import ./rules/output

pub type Purposes = apart | together

// With no `purpose`, a row covers them all.
pub data Category { purpose: Code?, disposition: Code, unit: Code }

// In thousandths. It's wide enough for any list of items.
pub type Sum = i128 where it >= 0

pub data Total { count: Int = 0, sum: Sum = 0 }

pub data Row { category: Category, total: Total }

spec fn belongs(item: Item, category: Category) -> Bool {
  (category.purpose is none or item.heading.purpose == category.purpose)
    and item.disposition == category.disposition
    and item.unit == category.unit
}

// The total holds the count and the sum of exactly the category's items, and there are some.
spec fn is_total_of(total: Total, category: Category, items: [Item]) -> Bool {
  total.count > 0
    and total.count == items.count(item => belongs(item, category))
    and total.sum == items.sum(item => if belongs(item, category) { item.quantity } else { 0 })
}

spec fn bytes_of(category: Category) -> (Int, Int, u8, u8, u8, u8) {
  Category { purpose, disposition, unit } = category
  (first, second) = if purpose is some(code) { (Int(code.first), Int(code.second)) } else { (0, 0) }
  (first, second, disposition.first, disposition.second, unit.first, unit.second)
}

pub fn rows(items: [Item], purposes: Purposes) -> List<Row> {
  // P3. The rows are in strict byte order, so no category has two.
  claim every item in items {
    any row in result { belongs(item, row.category) }
  }

  claim every i in 0..result.size {
    every j in 0..i { bytes_of(result[j].category) < bytes_of(result[i].category) }
  }

  claim every row in result { (row.category.purpose is none) == (purposes is :together) }
  claim every row in result { is_total_of(row.total, row.category, items) }
  claim output.are_totals(result, items.map(item => item.entry()), purposes) by {
    prove every row in result { output.is_total(row, items.map(item => item.entry())) } by {
      totals_the_entries(row, items)
    }

    prove every i in 0..result.size {
      every j in 0..i { output.sort_key(result[j]).less(output.sort_key(result[i])) }
    } by {
      sorts_as_bytes(result[j], result[i])
    }
  }

  claim never panics

  var sorted = by_category(items, purposes).map((category, total) => Row { category, total })
  sorted.sort_by(row => sort_key(row.category))
  sorted
}

fn by_category(items: [Item], purposes: Purposes) -> Map<Category, Total> {
  claim every item in items { result.has(category_of(item, purposes)) }
  claim every category, _ in result { (category.purpose is none) == (purposes is :together) }
  claim every category, total in result { is_total_of(total, category, items) }
  claim never panics

  var totals = Map<Category, Total>()
  for at, item in items {
    invariant every earlier in items[..at] { totals.has(category_of(earlier, purposes)) }
    invariant every category, _ in totals { (category.purpose is none) == (purposes is :together) }
    invariant every category, total in totals { is_total_of(total, category, items[..at]) }
    invariant every _, total in totals { total.count <= at and total.sum <= at * 999_999_999_999 }

    edit total = totals.get_or_insert(category_of(item, purposes), Total {})
    total.count += 1
    total.sum += item.quantity
  }

  totals
}

fn category_of(item: Item, purposes: Purposes) -> Category {
  purpose: Code? = if purposes is :apart { item.heading.purpose } else { none }
  Category { purpose, disposition: item.disposition, unit: item.unit }
}

// Rows all have a purpose or all lack one, so the code that stands in for it can't affect the
// order.
fn sort_key(category: Category) -> (Code, Code, Code) {
  (category.purpose else Code { first: 0, second: 0 }, category.disposition, category.unit)
}
