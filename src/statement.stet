// The statement of what should remain: a total for each product and origin, then line by line.
// The trader gets it by itself, so it also lists any declarations that were refused, and any
// warnings.
import time { Date }
import unicode
import ./settling { Refused }
import ./stock { Amount, IncomingLine, Stock }

// In thousandths and fils. Many lines together can be more than a Decimal holds.
type Total { quantity: i128 = 0, value: i128 = 0 }

pub fn text(trader: Str, stock: Stock, refusals: [Refused], until: Date?, warnings: Str) -> Text {
  remaining = stock.left_at(until)
  lines = stock.lines[..remaining.size]
  "Stock of trader {trader}{as_of(stock, until)}\n\nWHAT SHOULD REMAIN\n\n"
    + "{totals_table(lines, remaining)}\nBY INCOMING LINE\n\n{lines_table(lines, remaining)}"
    + refused_section(refusals)
    + if warnings.is_empty() { "" } else { "\nWARNINGS\n\n{warnings}" }
}

fn as_of(stock: Stock, until: Date?) -> Text {
  if until is some(day) { return ", at the end of {day}" }
  dates = stock.lines.map(line => line.date) + stock.completed.map(done => done.declaration.date)
  if dates.max() is some(latest) { ", after the declarations up to {latest}" } else { "" }
}

fn totals_table(lines: [IncomingLine], remaining: [Amount]) -> Text {
  var totals = Map<(Text, Text, Text), Total>()
  for at, line in lines {
    edit total = totals.get_or_insert((line.goods.product, line.goods.origin, line.unit), Total {})
    total.quantity += remaining[at].quantity.units
    total.value += remaining[at].value.units
  }

  var rows: List<List<Text>> = [["Product", "Origin", "Unit", "Quantity", "Value (AED)"]]
  for entry in totals.entry_list().sorted_by(entry => entry.key) {
    (product, origin, unit) = entry.key
    rows.push([product, origin, unit, quantity(entry.value.quantity), value(entry.value.value)])
  }

  unicode.format_table(rows, [:left, :left, :left, :right, :right])
}

fn lines_table(lines: [IncomingLine], remaining: [Amount]) -> Text {
  var rows: List<List<Text>> = [
    ["Declaration", "Item", "Arrived", "Product", "Origin", "Unit"]
      + ["In", "Out", "Left", "Value in", "Value out", "Value left"],
  ]
  for at, line in lines {
    (brought, left) = (line.brought, remaining[at])
    rows.push([
      line.name.declaration,
      "{line.name.item}",
      "{line.date}",
      line.goods.product,
      line.goods.origin,
      line.unit,
      quantity(brought.quantity.units),
      quantity(brought.quantity.units - left.quantity.units),
      quantity(left.quantity.units),
      value(brought.value.units),
      value(brought.value.units - left.value.units),
      value(left.value.units),
    ])
  }

  unicode.format_table(rows, [
    :left,
    :right,
    :left,
    :left,
    :left,
    :left,
    :right,
    :right,
    :right,
    :right,
    :right,
    :right,
  ])
}

fn refused_section(refusals: [Refused]) -> Text {
  if refusals.is_empty() { return "" }
  var rows: List<List<Text>> = [["Declaration", "Date"]]
  for refusal in refusals {
    rows.push([refusal.declaration.number, "{refusal.declaration.date}"])
  }

  "\nREFUSED, AND NOT WRITTEN OFF ABOVE\n\n{unicode.format_table(rows, [:left, :left])}"
}

fn quantity(thousandths: i128) -> Text {
  "{thousandths / 1000}.{Int(thousandths % 1000).zero_pad(3)}".without_trailing_zeros()
    .with_commas()
}

fn value(fils: i128) -> Text { "{fils / 100}.{Int(fils % 100).zero_pad(2)}".with_commas() }

expect quantity(0) == "0" and quantity(1_200_050) == "1,200.05" and quantity(100_000) == "100"
expect value(5) == "0.05" and value(10_000_000_000_000_000_000) == "100,000,000,000,000,000.00"
