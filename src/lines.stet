// The lines of the output. No field can hold a tab or an LF, since data is bytes 32 to 126.
import ./items { Item }
import ./quantities
import ./rules/output
import ./totals { Row }
import ./tracking { Return }

pub fn of_item(item: Item) -> Text {
  claim result == output.item_line(item.entry())

  heading = item.heading
  quantity = quantities.format(item.quantity)
  var line = "{heading.sender}\t{heading.reference}\t{heading.purpose}\t{heading.date}\t"
  line.add("{item.qualifier}\t{item.product}\t{quantity}\t{item.unit}\t")
  line.add("{item.disposition}\t{item.reason else ""}\n")
  line
}

pub fn of_row(row: Row) -> Text {
  claim result == output.row_line(row)

  category = row.category
  sum = quantities.format(row.total.sum)
  var line = if category.purpose is some(purpose) { "{purpose}\t" } else { "" }
  line.add("{category.disposition}\t{category.unit}\t{row.total.count}\t{sum}\n")
  line
}

pub fn of_return(found: Return) -> Text {
  claim result == output.status_line(found.status())

  state = match found.state {
    :open(_) => "open"
    :cancelled => "cancelled"
    :unclear(_) => "unclear"
  }

  "{found.key.sender}\t{found.key.reference}\t{state}\t{found.latest}\t{found.notices}\n"
}
