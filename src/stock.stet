// The stock account: what each incoming line brought in, what was written off, and what's left.
import time
import ./declarations { Declaration }
import ./goods { Goods, ItemNumber, LineName, Quantity, Value }

pub data Amount { quantity: Quantity, value: Value }

pub data IncomingLine { name: LineName, date: time.Date, goods: Goods, unit: Text, brought: Amount }

// What an outgoing item takes from one incoming line, which is given by its position in the stock.
pub data WriteOff { item: ItemNumber, line: Size, amount: Amount }

pub data Completed { declaration: Declaration, write_offs: List<WriteOff> }

// Why a write-off can't be made.
pub data Misfit { line: Size, reason: MisfitReason }
pub type MisfitReason = not_arrived | overdrawn

pub spec fn quantity_taken(write_offs: [WriteOff], line: Int) -> Int {
  write_offs.sum(each => if each.line == line { each.amount.quantity.units } else { 0 })
}

pub spec fn value_taken(write_offs: [WriteOff], line: Int) -> Int {
  write_offs.sum(each => if each.line == line { each.amount.value.units } else { 0 })
}

pub spec fn have_arrived(lines: [IncomingLine], write_offs: [WriteOff], date: time.Date) -> Bool {
  every write_off in write_offs {
    write_off.line < lines.size and lines[write_off.line].date <= date
  }
}

pub type Stock {
  pub readonly lines: List<IncomingLine>,
  pub readonly left: List<Amount>,
  pub readonly completed: List<Completed>,
}
  claim @left.size == @lines.size

  // What was taken plus what's left is exactly what came in.
  claim every at, line in @lines {
    @completed.sum(done => quantity_taken(done.write_offs, at)) + @left[at].quantity.units
      == line.brought.quantity.units
  }
  claim every at, line in @lines {
    @completed.sum(done => value_taken(done.write_offs, at)) + @left[at].value.units
      == line.brought.value.units
  }

  // No line is written off for more than it brought in, or before it arrived.
  claim every at, line in @lines {
    @completed.sum(done => quantity_taken(done.write_offs, at)) <= line.brought.quantity.units
      and @completed.sum(done => value_taken(done.write_offs, at)) <= line.brought.value.units
  }
  claim every done in @completed { have_arrived(@lines, done.write_offs, done.declaration.date) }

pub fn Stock.new(take lines: List<IncomingLine>) -> Stock {
  claim result.lines == old lines and result.completed.is_empty()

  left = lines.map(line => line.brought)
  Stock { lines, left, completed: [] }
}

// Makes all of a declaration's write-offs, or fails and makes none. Nothing else changes the stock.
pub fn Stock.complete(edit self, take declaration: Declaration, take write_offs: List<WriteOff>) {
  require every write_off in write_offs { write_off.line < @lines.size }
  claim @lines == old @lines
  claim if fails { identical(self, old self) }
  claim if succeeds {
    @completed
      == old @completed + [Completed { declaration: old declaration, write_offs: old write_offs }]
  }

  var draft = Draft.new(self, declaration.date)
  for at, write_off in write_offs {
    invariant draft.write_offs == write_offs[..at]
    invariant identical(draft.stock, self) and draft.date == declaration.date

    draft.add(write_off)
  }

  changed = take draft.changed
  overwrite(edit @left, changed)
  @completed.push(Completed { declaration, write_offs })
}

fn overwrite(edit left: List<Amount>, changed: Map<Size, Amount>) {
  require every line, _ in changed { line < left.size }
  claim left.size == old left.size
  claim every at, before in old left { left[at] == (changed.get(at) else before) }

  for line, amount in changed {
    invariant left.size == old left.size
    invariant every at, before in old left {
      left[at] == if _rest.has(at) { before } else { changed.get(at) else before }
    }

    left[line] = amount
  }
}

// One declaration's write-offs while they're being worked out. A draft only reads the stock, so
// one that's dropped has used none.
pub type Draft {
  pub readonly stock: read Stock,
  pub readonly date: time.Date,
  pub readonly write_offs: List<WriteOff>,
  changed: Map<Size, Amount>,
}
  claim every line, _ in @changed { line < @stock.lines.size }
  claim have_arrived(@stock.lines, @write_offs, @date)
  claim every at, before in @stock.left {
    quantity_taken(@write_offs, at) + (@changed.get(at) else before).quantity.units
      == before.quantity.units
  }
  claim every at, before in @stock.left {
    value_taken(@write_offs, at) + (@changed.get(at) else before).value.units == before.value.units
  }

pub fn Draft.new(stock: Stock, date: time.Date) -> Draft {
  Draft { stock, date, write_offs: [], changed: Map() }
}

// Returns what would be left on a line after the write-offs so far.
pub fn Draft.left(self, line: Size) -> Amount {
  require line < @stock.left.size

  @changed.get(line) else @stock.left[line]
}

fn Draft.add(edit self, write_off: WriteOff) {
  require write_off.line < @stock.lines.size
  claim identical(@stock, old @stock) and @date == old @date
  claim if succeeds { @write_offs == old @write_offs + [write_off] }

  line = write_off.line
  if @stock.lines[line].date > @date { fail Misfit { line, reason: :not_arrived } }
  left = @left(line)
  quantity = Quantity.of(left.quantity - write_off.amount.quantity)
    else fail Misfit { line, reason: :overdrawn }
  value = Value.of(left.value - write_off.amount.value)
    else fail Misfit { line, reason: :overdrawn }
  @changed[line] = Amount { quantity, value }
  @write_offs.push(write_off)
}
