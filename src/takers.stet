// An earlier run's W lines come off the stock first, whatever their date. So a refusal may lack
// goods that a later declaration has taken, and its reason has to say which.
import time { Date }
import ./goods { Lack }
import ./settling { Reason, Refused, Taker }
import ./stock { Stock }

// A write-off, by the position of its declaration and the date of its line.
data Taking { taker: Size, arrived: Date }

// Says that two refusals differ only in the takers that they name.
pub spec fn are_alike(a: Refused, b: Refused) -> Bool {
  a.declaration == b.declaration
    and a.reasons.size == b.reasons.size
    and every at, reason in a.reasons {
      Reason { ..reason, taker: b.reasons[at].taker } == b.reasons[at]
    }
}

// The refusals go by date and then number, and so do the declarations that came with W lines. Going
// back through both together visits each write-off once, however many refusals there are.
pub fn name_takers(edit refusals: List<Refused>, stock: Stock) {
  claim refusals.size == old refusals.size
  claim every at, before in old refusals { are_alike(before, refusals[at]) }

  var unvisited = List<Size>()
  for at, done in stock.completed {
    if done.declaration.came_with_w_lines() { unvisited.push(at) }
  }

  // The takings of the declarations after the refusal, with the first declaration's on top.
  var takings = Map<Lack, List<Taking>>()
  for edit refusal in reverse refusals {
    while unvisited.last() is some(taker)
        and stock.completed[taker].declaration.turn() > refusal.declaration.turn() {
      _ = unvisited.pop()
      for write_off in stock.completed[taker].write_offs {
        line = stock.lines[write_off.line]
        taking = Taking { taker, arrived: line.date }
        takings.get_or_insert(:goods(line.goods), []).push(taking)
        takings.get_or_insert(:line(write_off.line), []).push(taking)
      }
    }

    for edit reason in refusal.reasons {
      :too_little(lack) = reason.gap.cause else continue
      edit stack = takings.get(lack) else continue

      // A line that came too late for this refusal did for those before it too.
      while stack.last() is some(top) and top.arrived > refusal.declaration.date { _ = stack.pop() }
      first = stock.completed[stack.last()?.taker else continue].declaration
      reason.taker = Taker { number: first.number, date: first.date }
    }
  }
}
