// A slow model of the whole job, from the words of SPEC.md, README.md and NOTES.md. It hands out
// goods one piece at a time, and calls nothing of the program's.
//
// A piece is an eighth of a unit, and recipes go in halves. A sixteenth needs four decimals, so a
// conversion is exact to three just when it gives a whole number of pieces.
import random { Rng }
import ./samples { incoming, outgoing }

// Pieces of the product P0 to P5, in the unit U0 to U3.
data Lot { product: Int, origin: Text, unit: Int, pieces: Int }

// A pack holds a unit with a lower number, and a kit holds products with lower numbers. Kits are
// made by the U0.
data Pack { halves: Int, unit: Int }
data Part { product: Int, origin: Text?, halves: Int, unit: Int }
data Product { packs: List<Pack?>, parts: List<Part> }

// From a day on, a product's pack has another size, or the product has other parts.
data Revision { day: Int, product: Int, recipe: Recipe }
type Recipe = pack(unit: Int, halves: Int) | kit(List<Part>)

// Arrivals are listed in the order of their declarations and items.
data Arrival { declaration: Int, item: Int, day: Int, lot: Lot, fils: Int }
data Order { lot: Lot, named: Int? }
data Departure { day: Int, orders: List<Order> }

pub type World {
  products: List<Product>,
  revisions: List<Revision> = [],
  arrivals: List<Arrival>,
  departures: List<Departure>,
}

const origins: List<Text> = ["IN", "CN"]

// How many declarations a world has of each kind. A run is given some or all of its departures.
const incoming_count = 12
pub const all_departures = 9

// Everything has arrived and left by this day, so a run up to it leaves nothing for later.
pub const last_day = 7

fn some_halves(edit rng: Rng) -> Int { [2, 2, 4, 4, 6, 1, 3][rng.below(7)] }

fn some_unit(edit rng: Rng) -> Int { max(rng.below(6) - 2, 0) }

fn some_pieces(edit rng: Rng, units: Int) -> Int {
  if rng.below(3) == 0 { 1 + rng.below(8 * units) } else { 8 + 8 * rng.below(units) }
}

fn some_product(edit rng: Rng, number: Int) -> Product {
  var product = Product { packs: [none], parts: [] }
  for unit in 1..4 {
    // Now and then a unit has no recipe, so that nothing converts it to the others.
    pack = Pack { halves: some_halves(edit rng), unit: rng.below(unit) }
    product.packs.push(if rng.below(25) == 0 { none } else { pack })
  }

  if number >= 3 { product.parts = some_parts(edit rng, number) }
  product
}

fn some_parts(edit rng: Rng, number: Int) -> List<Part> {
  List.filled_by(1 + rng.below(3), _ => Part {
    product: rng.below(number),
    origin: origins.get(rng.below(4)),
    halves: some_halves(edit rng),
    unit: some_unit(edit rng),
  })
}

// Gives about one recipe in five a new version on each day. P1 to P3 may become kits only then.
fn World.revise(edit self, edit rng: Rng) {
  @products[3].parts = []
  for number, product in @products {
    for day in 2..8 {
      for unit, pack in product.packs {
        if pack is none or rng.below(5) > 0 { continue }
        @revisions.push(Revision {
          day,
          product: number,
          recipe: :pack(unit, some_halves(edit rng)),
        })
      }

      if number == 0 or rng.below(5) > 0 { continue }
      @revisions.push(Revision { day, product: number, recipe: :kit(some_parts(edit rng, number)) })
    }
  }

  rng.shuffle(edit @revisions)
}

// The same world, without the recipes that are dated on or after this day.
pub fn World.as_before(self, day: Int) -> World {
  World { ..self, revisions: @revisions.filter(each => each.day < day) }
}

// A product's recipes as they stand on a day.
fn World.product_on(self, number: Int, day: Int) -> Product {
  var product = copy @products[number]
  begun = @revisions.filter(each => each.product == number and each.day <= day)
  for revision in begun.sorted_by(each => each.day) {
    match revision.recipe {
      :pack(unit, halves) =>
        product.packs[unit] = product.packs[unit].map(pack => Pack { ..pack, halves })
      :kit(parts) => product.parts = parts
    }
  }

  product
}

pub fn World.new(seed: u32, is_dated: Bool = false) -> World {
  var rng = random.new(seed), world = World { products: [], arrivals: [], departures: [] }
  for number in 0..6 { world.products.push(some_product(edit rng, number)) }
  if is_dated { world.revise(edit rng) }
  for declaration in 0..incoming_count {
    day = 1 + rng.below(5)
    for item in 1..=1 + rng.below(5) {
      // Kits seldom come in ready-made.
      product = rng.below(if rng.below(3) == 0 { 6 } else { 3 })
      pieces = some_pieces(edit rng, if product < 3 { 9 } else { 2 })
      var lot = Lot { product, origin: origins[rng.below(2)], unit: some_unit(edit rng), pieces }

      // An incoming item that doesn't convert stops the run, which matching.tests tries.
      if [1, 2, 3, 4, 5].any(any_day => world.unpacked(lot, any_day) is none) { lot.pieces = 8 }
      world.arrivals.push(Arrival { declaration, item, day, lot, fils: rng.below(200_000) })
    }
  }

  for _ in 0..all_departures {
    orders = List.filled_by(1 + rng.below(3), _ => world.some_order(edit rng))
    world.departures.push(Departure { day: 2 + rng.below(6), orders })
  }

  world
}

fn World.some_order(self, edit rng: Rng) -> Order {
  at = rng.below(@arrivals.size)
  var lot = Lot { ..@arrivals[at].lot, unit: some_unit(edit rng), pieces: some_pieces(edit rng, 2) }
  if rng.below(3) == 0 { lot.product = rng.below(6) }

  // Where sizes change, more items ask for a line's goods in the unit that they came in, or in a
  // pack of those.
  if not @revisions.is_empty() and rng.below(2) == 0 {
    lot = Lot { ..@arrivals[at].lot, pieces: lot.pieces }
    outer = @products[lot.product].packs.find_where(pack => pack?.unit == lot.unit)
    if outer is some(unit) and lot.unit > 0 and rng.below(3) > 0 { lot.unit = unit }
    return Order { lot, named: if rng.below(2) == 0 { at } else { none } }
  }

  Order { lot, named: if rng.below(6) == 0 { at } else { none } }
}

fn money(fils: Int) -> Text { "{fils / 100}.{(fils % 100).zero_pad(2)}" }

fn quantity(pieces: Int) -> Text {
  "{pieces / 8}" + ["", ".125", ".25", ".375", ".5", ".625", ".75", ".875"][pieces % 8]
}

fn Lot.fields(self) -> Text { "P{@product} {@origin} {quantity(@pieces)} U{@unit}" }

fn Arrival.number(self) -> Text { "IN-{@declaration.zero_pad(2)}" }

fn kit_line(product: Int, parts: [Part]) -> Text {
  listed = parts.map(part => {
    "{quantity(4 * part.halves)} U{part.unit} P{part.product} {part.origin else ""}"
  })

  "kit P{product} U0 = {listed.join(" + ")}\n"
}

fn pack_line(product: Int, unit: Int, pack: Pack) -> Text {
  "pack P{product} U{unit} = {quantity(4 * pack.halves)} U{pack.unit}\n"
}

// Dated recipes come first, and then outer packs and kits, before the recipes that they rely on.
pub fn World.recipes_text(self) -> Text {
  var text = ""
  for each in @revisions {
    line = match each.recipe {
      :kit(parts) => kit_line(each.product, parts)
      :pack(unit, halves) => {
        undated = @products[each.product].packs[unit] else panic("only packs are resized")
        pack_line(each.product, unit, Pack { ..undated, halves })
      }
    }

    text.add("from 2027-01-0{each.day} {line}")
  }

  for number, product in reverse @products {
    if not product.parts.is_empty() { text.add(kit_line(number, product.parts)) }
    for unit, recipe in reverse product.packs {
      if recipe is some(pack) { text.add(pack_line(number, unit, pack)) }
    }
  }

  text
}

pub fn World.incoming_text(self) -> Text {
  var text = ""
  for declaration in reverse 0..incoming_count {
    lines = @arrivals.filter(each => each.declaration == declaration)
    items = lines.map(each => "{each.item} {each.lot.fields()} {money(each.fils)}")
    text.add(incoming(lines[0].number(), "2027-01-0{lines[0].day}", items))
  }

  text
}

// The departures whose number is in the range.
pub fn World.outgoing_text(self, from: Int = 0, to: Int = all_departures) -> Text {
  var text = ""
  for at in reverse from..to {
    var items = List<Text>()
    for index, each in @departures[at].orders {
      source = each.named.map(line => "- {@arrivals[line].number()} {@arrivals[line].item}")
      items.push("{index + 1} {each.lot.fields()} {source else ""}")
    }

    text.add(outgoing("OUT-{at}", "2027-01-0{@departures[at].day}", items))
  }

  text
}

fn times(pieces: Int, halves: Int) -> Int? {
  if pieces * halves % 2 == 0 { pieces * halves / 2 } else { none }
}

fn World.unpacked(self, lot: Lot, day: Int) -> Lot? {
  pack = @product_on(lot.product, day).packs[lot.unit] else return lot
  @unpacked(Lot { ..lot, unit: pack.unit, pieces: try times(lot.pieces, pack.halves) }, day)
}

// A lot's own unit if that's a pack, and each pack inside it, with their sizes on a day.
fn World.sizes(self, lot: Lot, day: Int) -> List<(Int, Int)> {
  pack = @product_on(lot.product, day).packs[lot.unit] else return []
  @sizes(Lot { ..lot, unit: pack.unit }, day) + [(lot.unit, pack.halves)]
}

fn World.came_packed_in(self, arrival: Arrival, unit: Int) -> Bool {
  arrival.lot.unit == unit or @sizes(arrival.lot, arrival.day).any(size => size.0 == unit)
}

fn World.day_for(self, order: Order, leaving: Int) -> Int {
  arrival = @arrivals[order.named else return leaving]
  is_own = arrival.day <= leaving and @came_packed_in(arrival, order.lot.unit)
  if is_own { arrival.day } else { leaving }
}

data Piece { departure: Int, item: Int, arrival: Int, fils: Int }

// A component that an item was traced to, in the unit that its kit's recipe lists.
data Traced { departure: Int, item: Int, lot: Lot }

// `whole` is what each line brought in, unpacked, and `left` is how many pieces it still has.
data Shelves {
  whole: List<Lot>,
  left: List<Int>,
  gone: List<Piece> = [],
  traced: List<Traced> = [],
}

// What the pieces still on a line are worth. Half a fils leaves with the goods.
fn World.worth(self, shelves: Shelves, at: Int) -> Int {
  whole = shelves.whole[at].pieces
  (2 * @arrivals[at].fils * shelves.left[at] + whole - 1) / (2 * whole)
}

fn World.next_line(self, shelves: Shelves, lot: Lot, day: Int, named: Int?) -> Int? {
  var best: Int? = none
  for at, each in @arrivals {
    is_usable = each.lot.product == lot.product
      and each.lot.origin == lot.origin
      and each.day <= day
      and shelves.left[at] > 0
      and (named else at) == at
    if is_usable and (best.map(other => each.day < @arrivals[other].day) else true) { best = at }
  }

  best
}

// Hands out pieces while there are any, and returns how many are missing, or none at a line in
// another unit.
fn World.hand_out(self, edit shelves: Shelves, departure: Int, item: Int, lot: Lot) -> Int? {
  (day, named) = (@departures[departure].day, @departures[departure].orders[item - 1].named)
  for sent in 0..lot.pieces {
    arrival = @next_line(shelves, lot, day, named) else return lot.pieces - sent
    if shelves.whole[arrival].unit != lot.unit { return none }
    before = @worth(shelves, arrival)
    shelves.left[arrival] -= 1
    fils = before - @worth(shelves, arrival)
    shelves.gone.push(Piece { departure, item, arrival, fils })
  }

  0
}

// Returns whether all of an item could be sent.
fn World.send(self, edit shelves: Shelves, departure: Int, item: Int) -> Bool {
  order = @departures[departure].orders[item - 1]
  day = @day_for(order, @departures[departure].day)
  var wanted: List<Lot> = [@unpacked(order.lot, day) else return false]
  for product in reverse 0..@products.size {
    parts = @product_on(product, day).parts
    lots = wanted.filter(lot => lot.product == product)
    for (origin, unit), alike in lots.group_by(lot => (copy lot.origin, lot.unit)) {
      lot = Lot { product, origin, unit, pieces: alike.sum(each => each.pieces) }
      missing = @hand_out(edit shelves, departure, item, lot) else return false
      if missing == 0 { continue }
      if order.named is not none or parts.is_empty() or unit != 0 { return false }
      for part in parts {
        packed = Lot {
          product: part.product,
          origin: part.origin else origin,
          unit: part.unit,
          pieces: times(missing, part.halves) else return false,
        }

        shelves.traced.push(Traced { departure, item, lot: packed })
        wanted.push(@unpacked(packed, day) else return false)
      }
    }
  }

  true
}

// One run up to a day, on those of the first `count` departures that haven't gone yet.
fn World.run(self, edit shelves: Shelves, count: Int, until: Int) {
  for departure in List.filled_by(count, at => at).sorted_by(at => @departures[at].day) {
    if shelves.gone.any(piece => piece.departure == departure) { continue }
    if @departures[departure].day > until { break }
    var attempt = copy shelves, is_covered = true
    orders = @departures[departure].orders
    for index in List.filled_by(orders.size, at => at).sorted_by(at => orders[at].named is none) {
      if not @send(edit attempt, departure, index + 1) { is_covered = false }
    }

    if is_covered { shelves = attempt }
  }
}

// Only the last run stops at `until`.
fn World.shelves_after(self, runs: [Int], until: Int = last_day) -> Shelves {
  whole = @arrivals.map(each => @unpacked(each.lot, each.day) else panic("every arrival converts"))
  var shelves = Shelves { whole, left: whole.map(lot => lot.pieces) }
  for at, count in runs {
    @run(edit shelves, count, if at == runs.size - 1 { until } else { last_day })
  }

  shelves
}

pub data Expected {
  write_offs: List<Text> = [],
  refused: List<Text> = [],
  statement_totals: List<Text> = [],
  statement_rows: List<Text> = [],
  statement_refusals: List<Text> = [],
}

// What the last of some runs should write, if each is given this many of the departures. Each text
// is the words of a line, and each list is sorted, with refusals in the order of their turns. A
// write-off begins with its declaration's number.
pub fn World.expected(self, runs: [Int], until: Int = last_day) -> Expected {
  shelves = @shelves_after(runs, until)
  var expected = Expected {}, totals = Map<Text, (Int, Int)>()
  for (departure, item, at), pieces in shelves.gone.group_by(
    each => (each.departure, each.item, each.arrival)
  ) {
    lot = Lot { ..shelves.whole[at], pieces: pieces.size }
    expected.write_offs.push(
      "OUT-{departure} W {item} {lot.fields()} {money(pieces.sum(piece => piece.fils))} "
        + "{@arrivals[at].number()} {@arrivals[at].item}"
    )
  }

  for at in List.filled_by(all_departures, at => at).sorted_by(at => @departures[at].day) {
    if @departures[at].day > until or shelves.gone.any(piece => piece.departure == at) { continue }
    expected.refused.push("OUT-{at}")
    expected.statement_refusals.push("OUT-{at} 2027-01-0{@departures[at].day}")
  }

  for at, each in @arrivals {
    if each.day > until { continue }
    out = shelves.gone.filter(
      piece => piece.arrival == at and @departures[piece.departure].day <= until
    )
    (lot, left) = (shelves.whole[at], shelves.whole[at].pieces - out.size)
    ware = "P{lot.product} {lot.origin} U{lot.unit}"
    fils_out = out.sum(piece => piece.fils)
    expected.statement_rows.push(
      "{each.number()} {each.item} 2027-01-0{each.day} {ware} "
        + "{quantity(lot.pieces)} {quantity(lot.pieces - left)} {quantity(left)} "
        + "{money(each.fils)} {money(fils_out)} {money(each.fils - fils_out)}"
    )
    edit total = totals.get_or_insert(ware, (0, 0))
    total = (total.0 + left, total.1 + each.fils - fils_out)
  }

  expected.statement_totals =
    totals.map((ware, total) => "{ware} {quantity(total.0)} {money(total.1)}").sorted()
  expected.write_offs.sort()
  expected
}

// The last line that the last of some runs should print.
pub fn World.summary(self, runs: [Int], until: Int) -> Text {
  (before, after) = (@shelves_after(runs[..runs.size - 1]), @shelves_after(runs, until))
  var completed = 0, refused = 0, kept = 0
  var later = Set.of(@arrivals.filter(each => each.day > until).map(each => each.declaration)).size
  for at, departure in @departures {
    if departure.day > until {
      later += 1
    } else if before.gone.any(piece => piece.departure == at) {
      kept += 1
    } else if after.gone.any(piece => piece.departure == at) {
      completed += 1
    } else {
      refused += 1
    }
  }

  "{completed} completed, {refused} refused"
    + (if kept > 0 { ", {kept} kept from before" } else { "" })
    + (if later > 0 { ", {later} left for later" } else { "" })
}

// The same world, after about half of its incoming values have been corrected upward.
pub fn World.corrected(self, seed: u32) -> World {
  var rng = random.new(seed), world = copy self
  for edit each in world.arrivals { each.fils += [0, 0, 1, rng.below(200_000)][rng.below(4)] }
  world
}

// The warnings about value, when the write-offs of one run are given again with corrected values.
pub fn World.value_warnings(self, corrected: World, until: Int = last_day) -> List<Text> {
  shelves = @shelves_after([all_departures])
  var warnings = List<Text>()
  for at in List.filled_by(@arrivals.size, at => at).sorted_by(at => @arrivals[at].day) {
    each = corrected.arrivals[at]
    fils = each.fils - shelves.gone.filter(piece => piece.arrival == at).sum(piece => piece.fils)
    if shelves.left[at] > 0 or fils == 0 { continue }
    if shelves.gone.any(piece => piece.arrival == at and @departures[piece.departure].day > until) {
      continue
    }

    warnings.push(
      "warning: {each.number()} item {each.item} has no goods left, but is still worth {money(fils)}"
    )
  }

  warnings
}

// Completes the reason for which the second run refused a declaration. The model doesn't word
// reasons, so it reads what's lacking from this one, and works out only who has taken some.
pub fn World.with_taker(self, given_before: Int, number: Str, printed: Str) -> Text {
  reason = printed.cut(';').0
  refused = number.trim_prefix("OUT-").to_int() else panic("the model's numbers are OUT-0 to OUT-8")
  day = @departures[refused].day
  takings = @shelves_after([given_before]).gone.filter(piece => {
    line = @arrivals[piece.arrival]
    is_lacking = (reason.ends_with("short")
        and reason.contains("of P{line.lot.product} from {line.lot.origin},"))
      or (reason.ends_with("left") and reason.contains("from {line.number()} item {line.item},"))
    is_lacking
      and line.day <= day
      and (@departures[piece.departure].day, piece.departure) > (day, refused)
  })

  (taken_on, taker) = takings
      .map(piece => (@departures[piece.departure].day, piece.departure))
      .min()
    else return reason
  "{reason}; OUT-{taker} of 2027-01-0{taken_on} has taken some"
}

// The pack that a piece is warned of for, if any.
fn World.resized_pack(self, shelves: Shelves, piece: Piece) -> Int? {
  (departure, arrival) = (@departures[piece.departure], @arrivals[piece.arrival])
  order = departure.orders[piece.item - 1]
  if @day_for(order, departure.day) != departure.day { return none }
  traced =
    shelves.traced.filter(each => each.departure == piece.departure and each.item == piece.item)
  counted_through = (traced.map(each => each.lot) + [order.lot])
    .filter(lot => lot.product == arrival.lot.product and lot.origin == arrival.lot.origin)
    .flat_map(lot => @sizes(lot, departure.day).map(size => size.0))
  outermost = try counted_through.filter(unit => @came_packed_in(arrival, unit)).max()
  pack = Lot { ..arrival.lot, unit: outermost }
  if @sizes(pack, arrival.day) == @sizes(pack, departure.day) { none } else { outermost }
}

// What the last of some runs should say of packs that were another size.
pub fn World.size_warnings(self, runs: [Int], until: Int = last_day) -> List<Text> {
  kept = @shelves_after(runs[..runs.size - 1]).gone.size
  shelves = @shelves_after(runs, until)
  var warnings = List<Text>()
  for piece in shelves.gone[kept..].sorted_by(
    each => (@departures[each.departure].day, each.departure, each.item)
  ) {
    unit = @resized_pack(shelves, piece) else continue
    arrival = @arrivals[piece.arrival]
    _ = warnings.push_unique(
      "warning: OUT-{piece.departure} item {piece.item} takes from {arrival.number()} "
        + "item {arrival.item}, whose U{unit} was another size"
    )
  }

  warnings
}

test "the dated worlds have plenty of each kind of warning about sizes" {
  var seen = Map<Text, Int>()
  for seed in 0..150 {
    world = World.new(u32(seed), is_dated: true)
    shelves = world.shelves_after([all_departures])
    for _, pieces in shelves.gone.group_by(each => (each.departure, each.item, each.arrival)) {
      piece = pieces[0]
      unit = world.resized_pack(shelves, piece) else continue
      order = world.departures[piece.departure].orders[piece.item - 1]
      if world.arrivals[piece.arrival].lot.product != order.lot.product {
        seen.increment("a component")
      } else if order.named is not none {
        seen.increment("a named line")
      } else {
        seen.increment(if unit == order.lot.unit { "its own unit" } else { "an inner pack" })
      }
    }
  }

  expect seen.size == 4 and seen.all((_, count) => count >= 5)
}

test "the dated worlds have plenty of cases in which the day matters" {
  var seen = Map<Text, Int>()
  for seed in 0..150 {
    world = World.new(u32(seed), is_dated: true)
    if world.size_warnings([all_departures]).size >= 2 { seen.increment("warnings") }
    for (at, item), pieces in world.shelves_after([all_departures]).gone
        .group_by(each => (each.departure, each.item)) {
      (day, order) = (world.departures[at].day, world.departures[at].orders[item - 1])
      number = order.lot.product
      first = world.arrivals[pieces[0].arrival]
      if order.named is not none
          and world.sizes(order.lot, first.day) != world.sizes(order.lot, day) {
        seen.increment(
          if world.day_for(order, day) == day { "repacked" } else { "in its own packs" }
        )
      }

      if first.lot.product != number
          and world.product_on(number, day).parts != world.products[number].parts {
        seen.increment(if number <= 3 { "a new kit" } else { "a changed kit" })
      }
    }
  }

  expect seen.size == 5 and seen.all((_, count) => count >= 5)
}

test "the corrections leave plenty of lines with value but no goods" {
  counts = List.filled_by(40, seed => {
    world = World.new(u32(seed))
    world.value_warnings(world.corrected(u32(seed))).size
  })

  expect counts.count(count => count >= 2) >= 10
}

test "the worlds have plenty of both completed and refused declarations" {
  refused =
    List.filled_by(40, seed => World.new(u32(seed)).expected([all_departures]).refused.size).sum()
  expect 90 < refused < 270  // Of 360.
}

test "the worlds complete plenty of items that are hard to match" {
  var seen = Map<Text, Int>()
  for seed in 0..40 {
    world = World.new(u32(seed))
    for (departure, item), pieces in world.shelves_after([all_departures]).gone
        .group_by(each => (each.departure, each.item)) {
      order = world.departures[departure].orders[item - 1]
      product = world.products[order.lot.product]
      taken = pieces.map(piece => world.arrivals[piece.arrival].lot.product)
      is_traced = taken.any(each => each != order.lot.product)
      if order.named is not none { seen.increment("named") }
      if order.lot.pieces % 8 != 0 { seen.increment("a fraction") }
      if (product.packs[order.lot.unit]?.unit else 0) > 0 { seen.increment("a pack in a pack") }
      if is_traced and taken.has(order.lot.product) { seen.increment("partly ready-made") }
      if is_traced and product.parts.any(part => part.product >= 3) {
        seen.increment("a kit in a kit")
      }
    }
  }

  expect seen.size == 5 and seen.all((_, count) => count >= 10)
}
