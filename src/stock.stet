// The stock account: what each incoming line brought in, what was written off, and what's left.
import time
import ./declarations { Declaration }
import ./goods { Goods, ItemNumber, LineName, Need, Quantity, Value, Ware }

pub data Amount { quantity: Quantity, value: Value }

// `unit` is the innermost one, which the line is counted in.
pub data IncomingLine {
  name: LineName,
  date: time.Date,
  goods: Goods,
  declared_unit: Text,
  unit: Text,
  brought: Amount,
}

pub spec fn IncomingLine.ware(self) -> Ware { Ware { goods: @goods, unit: @unit } }

// What an outgoing item takes from one incoming line, which is given by its position in the stock.
pub data WriteOff { item: ItemNumber, line: Size, amount: Amount }

pub data Completed { declaration: Declaration, write_offs: List<WriteOff> }

// Why a write-off can't be made.
pub data Misfit { line: Size, reason: MisfitReason }
pub type MisfitReason = not_arrived | overdrawn | other_goods | other_unit

pub spec fn quantity_taken(write_offs: [WriteOff], line: Int) -> Int {
  write_offs.sum(each => if each.line == line { each.amount.quantity.units } else { 0 })
}

pub spec fn value_taken(write_offs: [WriteOff], line: Int) -> Int {
  write_offs.sum(each => if each.line == line { each.amount.value.units } else { 0 })
}

pub spec fn total_quantity(write_offs: [WriteOff]) -> Int {
  write_offs.sum(each => each.amount.quantity.units)
}

pub spec fn ware_taken(lines: [IncomingLine], write_offs: [WriteOff], ware: Ware) -> Int {
  write_offs.sum(each => {
    if each.line < lines.size and lines[each.line].ware() == ware {
      each.amount.quantity.units
    } else {
      0
    }
  })
}

pub spec fn have_arrived(lines: [IncomingLine], write_offs: [WriteOff], date: time.Date) -> Bool {
  every write_off in write_offs {
    write_off.line < lines.size and lines[write_off.line].date <= date
  }
}

// `until` is the last day of the run, if one was chosen.
pub spec fn is_by(date: time.Date, until: time.Date?) -> Bool {
  last = until else return true
  date <= last
}

pub fn is_later(date: time.Date, until: time.Date?) -> Bool { until is some(last) and date > last }

spec fn is_oldest_first(lines: [IncomingLine]) -> Bool {
  every later in 0..lines.size {
    every at in 0..later { lines[at].date <= lines[later].date }
  }
}

// Says that `next` is the first line from `start` on that holds these goods, or else the end.
spec fn is_first_from(lines: [IncomingLine], goods: Goods, start: Int, next: Int) -> Bool {
  0 <= start <= next <= lines.size
    and (next == lines.size or lines[next].goods == goods)
    and every at in start..next { lines[at].goods != goods }
}

spec fn links_alike(lines: [IncomingLine], next_alike: [Size]) -> Bool {
  next_alike.size == lines.size
    and every at, line in lines { is_first_from(lines, line.goods, at + 1, next_alike[at]) }
}

spec fn skips_only_empty(lines: [IncomingLine], left: [Amount], oldest: Map<Goods, Size>) -> Bool {
  left.size == lines.size
    and (every goods, at in oldest { at < lines.size and lines[at].goods == goods })
    and every at, line in lines {
      left[at].quantity == 0 or (oldest.get(line.goods) else lines.size) <= at
    }
}

spec fn lists_names(lines: [IncomingLine], positions: Map<LineName, Size>) -> Bool {
  (every name, at in positions { at < lines.size and lines[at].name == name })
    and every at, line in lines { positions.get(line.name) is some(found) and at <= found }
}

pub type Stock {
  pub readonly lines: List<IncomingLine>,
  pub readonly left: List<Amount>,
  pub readonly completed: List<Completed>,
  next_alike: List<Size>,    // For each line, the next one with the same goods, or `lines.size`.
  oldest: Map<Goods, Size>,  // Where to start looking, so that used-up lines aren't visited again.
  positions: Map<LineName, Size>,
}
  claim @left.size == @lines.size
  claim is_oldest_first(@lines)
  claim links_alike(@lines, @next_alike)
  claim skips_only_empty(@lines, @left, @oldest)
  claim lists_names(@lines, @positions)

  // What was taken plus what's left is exactly what came in.
  claim every at, line in @lines {
    @completed.sum(done => quantity_taken(done.write_offs, at)) + @left[at].quantity.units
      == line.brought.quantity.units
  }
  claim every at, line in @lines {
    @completed.sum(done => value_taken(done.write_offs, at)) + @left[at].value.units
      == line.brought.value.units
  }

  // No line is written off for more than it brought in, or before it arrived.
  claim every at, line in @lines {
    @completed.sum(done => quantity_taken(done.write_offs, at)) <= line.brought.quantity.units
      and @completed.sum(done => value_taken(done.write_offs, at)) <= line.brought.value.units
  }
  claim every done in @completed { have_arrived(@lines, done.write_offs, done.declaration.date) }

// The lines are written off in the order that they're given in.
pub fn Stock.new(take lines: List<IncomingLine>) -> Stock {
  proved require is_oldest_first(lines)
  claim result.lines == old lines and result.completed.is_empty()

  var next_alike = List<Size>.filled(lines.size, 0), oldest = Map<Goods, Size>()
  for at in reverse 0..lines.size {
    invariant every goods, first in oldest {
      first < lines.size and is_first_from(lines, goods, at, first)
    }

    invariant every later in at..lines.size { oldest.has(lines[later].goods) }
    invariant every later in at..lines.size {
      is_first_from(lines, lines[later].goods, later + 1, next_alike[later])
    }

    next_alike[at] = oldest.get(lines[at].goods) else lines.size
    oldest[lines[at].goods] = at
  }

  var positions = Map<LineName, Size>()
  for at, line in lines {
    invariant every name, found in positions { found < lines.size and lines[found].name == name }
    invariant every earlier in 0..at {
      positions.get(lines[earlier].name) is some(found) and earlier <= found
    }

    positions[line.name] = at
  }

  left = lines.map(line => line.brought)
  Stock { lines, left, completed: [], next_alike, oldest, positions }
}

pub fn Stock.find(self, name: LineName) -> Size? {
  claim match result {
    some(at) => at < @lines.size and @lines[at].name == name
    none => every line in @lines { line.name != name }
  }

  claim result == @lines.find_last_where(line => line.name == name)

  @positions.get(name)
}

// What had been written off a line by the end of a day, or in all if there's none.
pub spec fn Stock.quantity_gone(self, line: Int, until: time.Date?) -> Int {
  @completed.sum(done => {
    if is_by(done.declaration.date, until) { quantity_taken(done.write_offs, line) } else { 0 }
  })
}

pub spec fn Stock.value_gone(self, line: Int, until: time.Date?) -> Int {
  @completed.sum(done => {
    if is_by(done.declaration.date, until) { value_taken(done.write_offs, line) } else { 0 }
  })
}

// Returns what was left at the end of a day on the lines that had arrived, which come first.
pub fn Stock.left_at(self, until: time.Date?) -> List<Amount> {
  // No goods count that arrive or leave after that day, and all the others do.
  claim result.size <= @lines.size
  claim every at, line in @lines { (at < result.size) == is_by(line.date, until) }
  claim every at, left in result {
    @quantity_gone(at, until) + left.quantity.units == @lines[at].brought.quantity.units
      and @value_gone(at, until) + left.value.units == @lines[at].brought.value.units
  }

  claim if until is none { result == @left }

  var left = copy @left
  for count, done in @completed {
    invariant every at, now in @left {
      left[at].quantity.units - now.quantity.units == @completed[..count].sum(each => {
        if is_by(each.declaration.date, until) { 0 } else { quantity_taken(each.write_offs, at) }
      })
    }

    invariant every at, now in @left {
      left[at].value.units - now.value.units == @completed[..count].sum(each => {
        if is_by(each.declaration.date, until) { 0 } else { value_taken(each.write_offs, at) }
      })
    }

    if not is_later(done.declaration.date, until) { continue }
    spec before = left
    for put_back, write_off in done.write_offs {
      invariant every at, was in before {
        left[at].quantity.units
            == was.quantity.units + quantity_taken(done.write_offs[..put_back], at)
          and left[at].value.units == was.value.units + value_taken(done.write_offs[..put_back], at)
      }

      left[write_off.line].quantity += write_off.amount.quantity
      left[write_off.line].value += write_off.amount.value
    }
  }

  left.truncate(@lines.partition_point(line => not is_later(line.date, until)))
  left
}

pub spec fn Stock.has_room(self, write_offs: [WriteOff], date: time.Date) -> Bool {
  have_arrived(@lines, write_offs, date) and every at, left in @left {
    quantity_taken(write_offs, at) <= left.quantity.units
      and value_taken(write_offs, at) <= left.value.units
  }
}

// Says that some of the same goods have arrived in another unit, and are still there.
pub spec fn Stock.has_other_unit(self, ware: Ware, date: time.Date) -> Bool {
  any at, line in @lines {
    line.goods == ware.goods
      and line.unit != ware.unit
      and line.date <= date
      and @left[at].quantity > 0
  }
}

// Makes all of a declaration's write-offs, or fails and makes none. Nothing else changes the stock.
pub fn Stock.complete(edit self, take declaration: Declaration, take write_offs: List<WriteOff>) {
  require every write_off in write_offs { write_off.line < @lines.size }
  claim @lines == old @lines
  claim if fails { identical(self, old self) }
  claim succeeds == (old self).has_room(old write_offs, (old declaration).date)
  claim if succeeds {
    @completed
      == old @completed + [Completed { declaration: old declaration, write_offs: old write_offs }]
  }

  var draft = Draft.new(self, declaration.date)
  for at, write_off in write_offs {
    invariant draft.write_offs == write_offs[..at]
    invariant identical(draft.stock, self) and draft.date == declaration.date

    draft.add(write_off)
  }

  changed = take draft.changed
  overwrite(edit @left, changed)
  @completed.push(Completed { declaration, write_offs })
  for line, _ in changed {
    invariant skips_only_empty(@lines, @left, @oldest)

    skip_empty(edit @oldest, @lines[line].goods, @lines, @left, @next_alike)
  }
}

fn skip_empty(
  edit oldest: Map<Goods, Size>,
  goods: Goods,
  lines: [IncomingLine],
  left: [Amount],
  next_alike: [Size],
) {
  proved require links_alike(lines, next_alike) and skips_only_empty(lines, left, oldest)
  claim skips_only_empty(lines, left, oldest)

  var line = oldest.get(goods) else return
  while left[line].quantity == 0 and next_alike[line] < lines.size {
    invariant line < lines.size and lines[line].goods == goods
    invariant every at in 0..line { lines[at].goods != goods or left[at].quantity == 0 }

    line = next_alike[line]
  }

  oldest[goods] = line
}

fn overwrite(edit left: List<Amount>, changed: Map<Size, Amount>) {
  require every line, _ in changed { line < left.size }
  claim left.size == old left.size
  claim every at, before in old left { left[at] == (changed.get(at) else before) }

  for line, amount in changed {
    invariant every at, before in old left {
      left[at] == if _rest.has(at) { before } else { changed.get(at) else before }
    }

    left[line] = amount
  }
}

// One declaration's write-offs while they're being worked out. A draft only reads the stock, so
// one that's dropped has used none.
pub type Draft {
  pub readonly stock: read Stock,
  pub readonly date: time.Date,
  pub readonly write_offs: List<WriteOff>,
  changed: Map<Size, Amount>,
  oldest: Map<Goods, Size>,  // Like the stock's, but past the lines that this draft has used up.
}
  claim every line, _ in @changed { line < @stock.lines.size }
  claim every goods, at in @oldest { @can_start_at(goods, at) }
  claim have_arrived(@stock.lines, @write_offs, @date)
  claim every at, before in @stock.left {
    quantity_taken(@write_offs, at) + (@changed.get(at) else before).quantity.units
      == before.quantity.units
  }
  claim every at, before in @stock.left {
    value_taken(@write_offs, at) + (@changed.get(at) else before).value.units == before.value.units
  }

pub fn Draft.new(stock: Stock, date: time.Date) -> Draft {
  Draft { stock, date, write_offs: [], changed: Map(), oldest: Map() }
}

// Returns what would be left on a line after the write-offs so far.
pub fn Draft.left(self, line: Size) -> Amount {
  require line < @stock.left.size

  @changed.get(line) else @stock.left[line]
}

// How much of a ware has arrived and is still there.
pub spec fn Draft.available(self, ware: Ware) -> Int {
  range_list(0, @stock.lines.size).sum(at => {
    if @stock.lines[at].ware() == ware and @stock.lines[at].date <= @date {
      @left(at).quantity.units
    } else {
      0
    }
  })
}

fn Draft.add(edit self, write_off: WriteOff) {
  require write_off.line < @stock.lines.size
  claim identical(@stock, old @stock) and @date == old @date
  claim succeeds == @stock.has_room(old @write_offs + [write_off], @date)
  claim if succeeds { @write_offs == old @write_offs + [write_off] }

  line = write_off.line
  if @stock.lines[line].date > @date { fail Misfit { line, reason: :not_arrived } }
  left = @left(line)
  quantity = Quantity.of(left.quantity - write_off.amount.quantity)
    else fail Misfit { line, reason: :overdrawn }
  value = Value.of(left.value - write_off.amount.value)
    else fail Misfit { line, reason: :overdrawn }
  @changed[line] = Amount { quantity, value }
  @write_offs.push(write_off)
}

// Returns the part of a line's value that goes with this much of it, to the nearest fils.
pub fn IncomingLine.value_of(self, quantity: Quantity) -> Value {
  require quantity <= @brought.quantity
  claim if quantity == 0 { result == 0 }
  claim -@brought.quantity.units
    <= 2 * (result.units * @brought.quantity.units - @brought.value.units * quantity.units)
    <= @brought.quantity.units

  if quantity == 0 { return 0 }
  @brought.value.mul_div(quantity.units, @brought.quantity.units, :half_down) else never
}

// Writes off all that's needed from the one line, or fails.
pub fn Draft.take_from(edit self, item: ItemNumber, need: Need, line: Size) {
  require line < @stock.lines.size
  claim identical(@stock, old @stock) and @date == old @date
  claim succeeds
    == (@stock.lines[line].goods == need.goods
      and @stock.lines[line].unit == need.unit
      and @stock.lines[line].date <= @date
      and need.quantity <= (old self).left(line).quantity)
  claim if succeeds {
    @write_offs.last() is some(added)
      and @write_offs == old @write_offs + [added]
      and added.item == item
      and added.line == line
      and added.amount.quantity == need.quantity
  }

  claim if succeeds {
    every ware: Ware {
      @available(ware) + need.lot().count_of(ware) == (old self).available(ware)
    }
  }

  claim if succeeds {
    @left(line).value
      == min((old self).left(line).value, @stock.lines[line].value_of(@left(line).quantity))
  }

  source = @stock.lines[line]
  if source.goods != need.goods { fail Misfit { line, reason: :other_goods } }
  if source.unit != need.unit { fail Misfit { line, reason: :other_unit } }
  if source.date > @date { fail Misfit { line, reason: :not_arrived } }
  left = @left(line)
  staying = Quantity.of(left.quantity - need.quantity) else fail Misfit { line, reason: :overdrawn }

  // It's the value that stays which is rounded, so roundings don't build up, and the last of the
  // goods take the last of the value.
  value = left.value - min(left.value, source.value_of(staying))
  @add(WriteOff { item, line, amount: Amount { quantity: need.quantity, value } })
}

// Says that every line of these goods before the position `end` is used up.
pub spec fn Draft.is_used_up(self, goods: Goods, end: Int) -> Bool {
  every at, line in @stock.lines {
    if at < end and line.goods == goods { @left(at).quantity == 0 }
  }
}

spec fn Draft.can_start_at(self, goods: Goods, start: Int) -> Bool {
  0 <= start
    and (start >= @stock.lines.size or @stock.lines[start].goods == goods)
    and @is_used_up(goods, start)
}

// Returns the first line of these goods that has some left, or else the end. It goes on from where
// the last call stopped, or each item would go over all the lines that the ones before it took.
fn Draft.find_oldest(edit self, goods: Goods) -> Size {
  claim identical(self, Draft { ..old self, oldest: @oldest })
  claim @can_start_at(goods, result)

  var line = @oldest.get(goods) else @stock.oldest.get(goods) else @stock.lines.size
  while line < @stock.lines.size and @left(line).quantity == 0 {
    invariant @can_start_at(goods, line)

    line = @stock.next_alike[line]
  }

  @oldest[goods] = line
  line
}

// Writes off as much of what's needed as has arrived, oldest first, and returns how much is
// missing. It fails at a line in another unit, since going past it would leave older goods in
// stock.
pub fn Draft.take_oldest(edit self, item: ItemNumber, need: Need) -> Quantity {
  claim identical(@stock, old @stock) and @date == old @date
  claim if succeeds { @write_offs.size >= old @write_offs.size }
  claim if succeeds { @write_offs[..old @write_offs.size] == old @write_offs }
  claim if succeeds {
    total_quantity(@write_offs) + result.units
      == total_quantity(old @write_offs) + need.quantity.units
  }

  claim if succeeds {
    every ware: Ware {
      ware_taken(@stock.lines, @write_offs, ware)
          + Need { ..need, quantity: result }.lot().count_of(ware)
        == ware_taken(@stock.lines, old @write_offs, ware) + need.lot().count_of(ware)
    }
  }

  // It takes the same goods, and none while an older line has some left.
  claim if succeeds {
    every at in old @write_offs.size..@write_offs.size {
      @write_offs[at].item == item
        and @stock.lines[@write_offs[at].line].goods == need.goods
        and @stock.lines[@write_offs[at].line].unit == need.unit
        and @is_used_up(need.goods, @write_offs[at].line)
    }
  }

  claim if succeeds {
    every at in 0..@stock.lines.size { @left(at).quantity <= (old self).left(at).quantity }
  }

  claim if succeeds {
    every ware: Ware {
      @available(ware) + need.lot().count_of(ware)
        == (old self).available(ware) + Need { ..need, quantity: result }.lot().count_of(ware)
    }
  }

  // Nothing is called missing while some of it is in stock.
  claim if succeeds and result > 0 {
    every at, line in @stock.lines {
      if line.goods == need.goods and line.date <= @date { @left(at).quantity == 0 }
    }
  }

  claim if fails {
    need.quantity > 0 and @stock.has_other_unit(need.ware(), @date)
  }

  var missing = need.quantity, line = @find_oldest(need.goods)
  while missing > 0 and line < @stock.lines.size and @stock.lines[line].date <= @date {
    invariant identical(@stock, old @stock) and @date == old @date
    invariant line >= @stock.lines.size or @stock.lines[line].goods == need.goods
    invariant every at in 0..@stock.lines.size {
      @left(at).quantity <= (old self).left(at).quantity
    }

    invariant every ware: Ware {
      @available(ware) + need.lot().count_of(ware)
        == (old self).available(ware) + Need { ..need, quantity: missing }.lot().count_of(ware)
    }

    invariant missing == 0 or @is_used_up(need.goods, line)
    invariant @write_offs.size >= old @write_offs.size
    invariant @write_offs[..old @write_offs.size] == old @write_offs
    invariant total_quantity(@write_offs) + missing.units
      == total_quantity(old @write_offs) + need.quantity.units
    invariant every ware: Ware {
      ware_taken(@stock.lines, @write_offs, ware)
          + Need { ..need, quantity: missing }.lot().count_of(ware)
        == ware_taken(@stock.lines, old @write_offs, ware) + need.lot().count_of(ware)
    }

    invariant every at in old @write_offs.size..@write_offs.size {
      @write_offs[at].item == item
        and @stock.lines[@write_offs[at].line].goods == need.goods
        and @stock.lines[@write_offs[at].line].unit == need.unit
        and @is_used_up(need.goods, @write_offs[at].line)
    }

    quantity = min(missing, @left(line).quantity)
    if quantity > 0 { @take_from(item, Need { ..need, quantity }, line) }
    missing -= quantity
    line = @stock.next_alike[line]
  }

  missing
}
