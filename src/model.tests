// A slow model of the whole job, from the words of SPEC.md and README.md. It hands out goods one
// piece at a time, and calls nothing of the program's.
import random
import ./samples { incoming, outgoing }

pub const recipes_text = """
  pack TEA CTN = 3 BOX
  kit HAMPER PCS = 2 SET GIFT + 1 CTN TEA IN
  kit GIFT SET = 2 BOX TEA + 1 PCS MUG CN
  """

// `pieces` is how many of the product's smallest unit are in one of this.
table Ware | product: Str | unit: Str | pieces: Int | smallest: Str {
  box      | "TEA"        | "BOX"     | 1           | "BOX"
  carton   | "TEA"        | "CTN"     | 3           | "BOX"
  mug      | "MUG"        | "PCS"     | 1           | "PCS"
  gift     | "GIFT"       | "SET"     | 1           | "SET"
  hamper   | "HAMPER"     | "PCS"     | 1           | "PCS"
}

// Arrival number n is the only item of declaration IN-n.
data Arrival { day: Int, ware: Ware, origin: Text, count: Int, fils: Int }
data Order { ware: Ware, origin: Text, count: Int, named: Int? }
data Departure { day: Int, orders: List<Order> }

pub type World { arrivals: List<Arrival>, departures: List<Departure> }

pub fn World.new(seed: u32) -> World {
  var rng = random.new(seed), arrivals = List<Arrival>(), departures = List<Departure>()
  origins = ["IN", "CN"]
  for _ in 0..20 {
    // Kits seldom come in ready-made.
    ware = Ware.all[rng.below(if rng.below(4) == 0 { 5 } else { 3 })]
    (day, origin) = (1 + rng.below(5), origins[rng.below(2)])
    arrivals.push(Arrival { day, ware, origin, count: 1 + rng.below(7), fils: rng.below(2000) })
  }

  for _ in 0..9 {
    var orders = List<Order>()
    for _ in 0..=rng.below(3) {
      (at, count) = (rng.below(20), 1 + rng.below(3))
      var order = Order { ware: arrivals[at].ware, origin: arrivals[at].origin, count, named: none }
      if rng.below(3) == 0 { order.ware = Ware.all[rng.below(5)] }
      if rng.below(6) == 0 { order.named = at }
      orders.push(order)
    }

    departures.push(Departure { day: 2 + rng.below(6), orders })
  }

  World { arrivals, departures }
}

fn money(fils: Int) -> Text { "{fils / 100}.{(fils % 100).zero_pad(2)}" }

pub fn World.incoming_text(self) -> Text {
  var text = ""
  for at, each in @arrivals {
    fields = "1 {each.ware.product} {each.origin} {each.count} {each.ware.unit} {money(each.fils)}"
    text.add(incoming("IN-{at.zero_pad(2)}", "2027-01-0{each.day}", [fields]))
  }

  text
}

// The declarations whose number is in the range, which is within 0..9.
pub fn World.outgoing_text(self, from: Int = 0, to: Int = 9) -> Text {
  var text = ""
  for at in reverse from..to {
    var items = List<Text>()
    for index, each in @departures[at].orders {
      source = if each.named is some(line) { "- IN-{line.zero_pad(2)} 1" } else { "" }
      fields = "{each.ware.product} {each.origin} {each.count} {each.ware.unit} {source}"
      items.push("{index + 1} {fields}")
    }

    text.add(outgoing("OUT-{at}", "2027-01-0{@departures[at].day}", items))
  }

  text
}

data Piece { departure: Int, item: Int, arrival: Int, fils: Int }

// What the pieces still on a line are worth. Half a fils leaves with the goods.
fn Arrival.worth(self, pieces_left: Int) -> Int {
  whole = @count * @ware.pieces
  (2 * @fils * pieces_left + whole - 1) / (2 * whole)
}

fn World.pieces_left(self, gone: [Piece], at: Int) -> Int {
  @arrivals[at].count * @arrivals[at].ware.pieces - gone.count(piece => piece.arrival == at)
}

// Finds one piece for an item, and returns whether it could.
fn World.send(self, edit gone: List<Piece>, departure: Int, item: Int, order: Order) -> Bool {
  var best: Int? = none
  for at, each in @arrivals {
    is_usable = each.ware.product == order.ware.product
      and each.origin == order.origin
      and each.day <= @departures[departure].day
      and @pieces_left(gone, at) > 0
      and (order.named else at) == at
    if is_usable and (best.map(other => each.day < @arrivals[other].day) else true) { best = at }
  }

  if best is some(arrival) {
    left = @pieces_left(gone, arrival)
    fils = @arrivals[arrival].worth(left) - @arrivals[arrival].worth(left - 1)
    gone.push(Piece { departure, item, arrival, fils })
    return true
  }

  if order.named is not none { return false }
  parts: List<(Int, Ware, Text)> = match order.ware {
    :gift => [(2, :box, order.origin), (1, :mug, "CN")]
    :hamper => [(2, :gift, order.origin), (3, :box, "IN")]
    else => return false
  }

  for (count, ware, origin) in parts {
    for _ in 0..count {
      part = Order { ware, origin, count: 1, named: none }
      if not @send(edit gone, departure, item, part) { return false }
    }
  }

  true
}

fn World.pieces_sent(self) -> List<Piece> {
  var gone = List<Piece>()
  for departure in List.filled_by(9, at => at).sorted_by(at => @departures[at].day) {
    var attempt = copy gone, is_covered = true
    orders = @departures[departure].orders
    for index in List.filled_by(orders.size, at => at).sorted_by(at => orders[at].named is none) {
      for _ in 0..orders[index].count * orders[index].ware.pieces {
        if not @send(edit attempt, departure, index + 1, orders[index]) { is_covered = false }
      }
    }

    if is_covered { gone = attempt }
  }

  gone
}

pub data Expected { write_offs: List<Text>, refused: List<Text>, statement_rows: List<Text> }

// Each text is the words of a line that the program should write, and each list is sorted. A
// write-off begins with its declaration's number.
pub fn World.expected(self) -> Expected {
  gone = @pieces_sent()
  var expected = Expected { write_offs: [], refused: [], statement_rows: [] }
  for (departure, item, at), pieces in gone.group_by(
    each => (each.departure, each.item, each.arrival)
  ) {
    source = @arrivals[at]
    expected.write_offs.push(
      "OUT-{departure} W {item} {source.ware.product} {source.origin} {pieces.size} "
        + "{source.ware.smallest} {money(pieces.sum(piece => piece.fils))} IN-{at.zero_pad(2)} 1"
    )
  }

  for at in 0..9 {
    if not gone.any(piece => piece.departure == at) { expected.refused.push("OUT-{at}") }
  }

  for at, each in @arrivals {
    (whole, left) = (each.count * each.ware.pieces, @pieces_left(gone, at))
    fils_out = gone.filter(piece => piece.arrival == at).sum(piece => piece.fils)
    expected.statement_rows.push(
      "IN-{at.zero_pad(2)} 1 2027-01-0{each.day} {each.ware.product} {each.origin} "
        + "{each.ware.smallest} {whole} {whole - left} {left} "
        + "{money(each.fils)} {money(fils_out)} {money(each.fils - fils_out)}"
    )
  }

  expected.write_offs.sort()
  expected
}

test "the worlds have plenty of both completed and refused declarations" {
  refused = List.filled_by(40, seed => World.new(u32(seed)).expected().refused.size).sum()
  expect 90 < refused < 270  // Of 360.
}
