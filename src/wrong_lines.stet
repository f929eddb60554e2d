// What can be wrong with the incoming line that's named, in the same words for an item that's
// refused and for a W line that stops the run.
import ./goods { Goods, LineName }
import ./stock { IncomingLine }

pub fn missing(name: LineName) -> Text { "there is no incoming line {name}" }

pub fn not_arrived(line: IncomingLine) -> Text { "{line.name} didn't arrive until {line.date}" }

pub fn other_goods(line: IncomingLine, wanted: Goods) -> Text {
  "{line.name} is {line.goods}, not {wanted}"
}
