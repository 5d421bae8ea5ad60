// Adds up the items by disposition and unit, and if asked, by purpose too.
part proofs/totals

import ./items { Code, Item }
import ./rules/output

pub type Purposes = apart | together

// With no `purpose`, a row covers them all.
pub data Category { purpose: Code?, disposition: Code, unit: Code }

// In thousandths. It's wide enough for any list of items.
pub type Sum = i128 where it >= 0

pub data Total { count: Int = 0, sum: Sum = 0 }

pub data Row { category: Category, total: Total }

pub fn rows(items: [Item], purposes: Purposes) -> List<Row> {
  spec entries = items.map(item => item.entry())

  // P3.
  claim output.are_totals(result, entries, purposes) by {
    prove every later in 0..result.size {
      every earlier in 0..later {
        output.sort_key(result[earlier]).less(output.sort_key(result[later]))
      }
    } by {
      sorts_as_bytes(result[earlier], result[later])
    }
  }

  claim never panics

  var sorted = by_category(items, purposes).map((category, total) => Row { category, total })
  sorted.sort_with((one, other) => precedes(one.category, other.category))
  sorted
}

fn by_category(items: [Item], purposes: Purposes) -> Map<Category, Total> {
  spec entries = items.map(item => item.entry())
  claim every item in items { result.has(category_of(item, purposes)) }
  claim every category, _ in result { (category.purpose is none) == (purposes is :together) }
  claim every category, total in result { output.is_total(Row { category, total }, entries) }
  claim never panics

  var totals = Map<Category, Total>()
  for at, item in items {
    invariant every earlier in items[..at] { totals.has(category_of(earlier, purposes)) }
    invariant every category, _ in totals { (category.purpose is none) == (purposes is :together) }
    invariant every category, total in totals {
      output.is_total(Row { category, total }, entries[..at])
    }

    invariant every _, total in totals { total.count <= at and total.sum <= at * 999_999_999_999 }

    edit total = totals.get_or_insert(category_of(item, purposes), Total {})
    total.count += 1
    total.sum += item.quantity
  }

  totals
}

fn category_of(item: Item, purposes: Purposes) -> Category {
  purpose: Code? = if purposes is :apart { item.heading.purpose } else { none }
  Category { purpose, disposition: item.disposition, unit: item.unit }
}

// Byte order, by purpose, then disposition and then unit.
fn precedes(one: Category, other: Category) -> Bool {
  match (one.purpose, other.purpose) {
    (some(first), some(second)) if first != second => first < second
    (none, some(_)) => true
    (some(_), none) => false
    else => (one.disposition, one.unit) < (other.disposition, other.unit)
  }
}
