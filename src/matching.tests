import random
import ./declarations
import ./goods { quantity_text }
import ./tests/model { World, all_departures }
import ./report
import ./tests/samples { filed, header, incoming, item, outgoing, w_line }

fn arrivals() -> Text {
  incoming("IN-2", "2027-01-05", ["1 TEA IN 10 BOX 200", "2 MUG CN 6 PCS 30"])
    + incoming("IN-1", "2027-01-02", ["1 TEA IN 10 BOX 100", "2 TEA LK 10 BOX 500"])
}

// Lists the write-offs, and then the refusals.
fn results(text: Str, packing: Str = "") -> List<Text> {
  outcome = match_all(declarations.parse(text), recipes.parse(packing))
  var lines = List<Text>()
  for done in outcome.stock.completed {
    for each in done.write_offs {
      source = outcome.stock.lines[each.line]
      amount = "{quantity_text(each.amount.quantity)} {source.unit} {each.amount.value}"
      lines.push("{done.declaration.number}/{each.item}: {amount} from {source.name}")
    }
  }

  for refused in outcome.refused {
    for reason in refused.reasons { lines.push("{refused.declaration.number} {reason}") }
  }

  lines
}

fn results_of(date: Str, items: [Text]) -> List<Text> {
  results(arrivals() + outgoing("OUT", date, items))
}

test "an item takes the same product and origin, oldest first" {
  expect results_of("2027-01-05", ["1 TEA IN 12 BOX"])
    == ["OUT/1: 10 BOX 100.00 from IN-1 item 1", "OUT/1: 2 BOX 40.00 from IN-2 item 1"]
}

test "the stock's lines go by date, whatever order they were given in" {
  given = [("late", 9), ("B", 3), ("LK", 2), ("A", 1)].map(
    ((number, day)) => incoming(number, "2027-01-0{day}", ["1 TEA IN 1 BOX 10"])
  )
  outcome = match_all(declarations.parse(given.join("")), RecipeBook.new())
  expect outcome.stock.lines.map(line => line.name.declaration) == ["A", "LK", "B", "late"]
}

test "goods can't leave before they arrive" {
  expect results_of("2027-01-04", ["1 TEA IN 12 BOX"])
    == ["OUT item 1: needs 12 BOX of TEA from IN, and is 2 BOX short"]
}

test "a named line is kept for the item that names it" {
  expect results_of("2027-01-05", ["1 TEA IN 5 BOX", "2 TEA IN 10 BOX - IN-1 1"])
    == ["OUT/2: 10 BOX 100.00 from IN-1 item 1", "OUT/1: 5 BOX 100.00 from IN-2 item 1"]
}

test "a named line has to cover the item by itself, and every item's gap is reported" {
  items: List<Text> = [
    "1 TEA IN 11 BOX - IN-1 1",
    "2 TEA IN 1 BOX - IN-1 2",
    "3 TEA IN 1 BOX - IN-2 1",
    "4 TEA IN 1 BOX - IN-1 3",
    "5 TEA IN 1 KG - IN-1 1",
  ]
  expect results_of("2027-01-04", items) == [
    "OUT item 1: needs 11 BOX from IN-1 item 1, which has 10 BOX left",
    "OUT item 2: IN-1 item 2 is TEA from LK, not TEA from IN",
    "OUT item 3: IN-2 item 1 didn't arrive until 2027-01-05",
    "OUT item 4: there is no incoming line IN-1 item 3",
    "OUT item 5: IN-1 item 1 is in BOX, which no recipe converts to or from KG",
  ]
}

test "a refused declaration leaves its stock for the next" {
  first = outgoing("A", "2027-01-06", ["1 TEA IN 10 BOX", "2 MUG CN 7 PCS"])
  second = outgoing("B", "2027-01-07", ["1 TEA IN 10 BOX"])
  expect results(arrivals() + first + second) == [
    "B/1: 10 BOX 100.00 from IN-1 item 1",
    "A item 2: needs 7 PCS of MUG from CN, and is 1 PCS short",
  ]
}

test "declarations go by date and then by number, not by where they are in the files" {
  mugs = [("A", "2027-01-07"), ("C", "2027-01-06"), ("B", "2027-01-06")].map(
    ((number, date)) => outgoing(number, date, ["1 MUG CN 6 PCS"])
  )
  expect results(mugs.join("") + arrivals()) == [
    "B/1: 6 PCS 30.00 from IN-2 item 2",
    "C item 1: needs 6 PCS of MUG from CN, and is 6 PCS short",
    "A item 1: needs 6 PCS of MUG from CN, and is 6 PCS short",
  ]
}

test "a declaration can't be counted twice, or for another trader" {
  expect results(arrivals() + arrivals()) fails Conflict {
    reason: "declaration IN-2 is given twice",
  }

  stranger = header("X", "OUT", "2027-01-06").replace("AE-1001", "AE-2") + item("1 MUG CN 1 PCS")
  expect results(arrivals() + stranger) fails Conflict {
    reason: "declaration X is for trader AE-2, but IN-2 is for AE-1001",
  }
}

test "goods may leave in other packs than they came in" {
  packs = "pack TEA CTN = 24 BOX\npack TEA TRAY = 5 BOX"
  cartons = incoming("IN", "2027-01-02", ["1 TEA IN 1 CTN 100", "2 TEA IN 30 BOX 60"])
  trays = outgoing("OUT", "2027-01-03", ["1 TEA IN 1 TRAY", "2 TEA IN 1 CTN - IN 2"])
  expect results(cartons + trays, packs)
    == ["OUT/2: 24 BOX 48.00 from IN item 2", "OUT/1: 5 BOX 20.83 from IN item 1"]
}

test "a quantity that doesn't convert exactly isn't rounded" {
  pack = "pack TEA BOX = 0.25 KG"
  fault = "0.001 BOX of TEA, at 0.25 KG each, has more than three decimals"
  expect results(arrivals() + outgoing("OUT", "2027-01-03", ["1 TEA IN 0.001 BOX"]), pack)
    == ["OUT item 1: {fault}"]
  expect results(incoming("IN", "2027-01-03", ["1 TEA IN 0.001 BOX 1"]), pack) fails Conflict {
    reason: "IN item 1: {fault}",
  }
}

test "an item is refused at the oldest line with stock, if that's in a unit that doesn't convert" {
  sacks = incoming("IN-0", "2027-01-01", ["1 TEA IN 2 SACK 80"])
  boxes = outgoing("B", "2027-01-04", ["1 TEA IN 1 BOX"])
  expect results(arrivals() + sacks + boxes)
    == ["B item 1: IN-0 item 1 is in SACK, which no recipe converts to or from BOX"]
  expect results(arrivals() + sacks + outgoing("A", "2027-01-04", ["1 TEA IN 2 SACK"]) + boxes)
    == ["A/1: 2 SACK 80.00 from IN-0 item 1", "B/1: 1 BOX 10.00 from IN-1 item 1"]
}

const gift = "kit GIFT SET = 2 BOX TEA IN + 1 PCS MUG CN"

test "a kit is written off against its components, after any that came in ready-made" {
  ready_made = incoming("IN-3", "2027-01-05", ["1 GIFT AE 1 SET 70"])
  expect results(arrivals() + ready_made + outgoing("OUT", "2027-01-05", ["1 GIFT AE 7 SET"]), gift)
    == [
      "OUT/1: 1 SET 70.00 from IN-3 item 1",
      "OUT/1: 10 BOX 100.00 from IN-1 item 1",
      "OUT/1: 2 BOX 40.00 from IN-2 item 1",
      "OUT/1: 6 PCS 30.00 from IN-2 item 2",
    ]
}

test "a component with no origin has its own kit's, and not the outer one's" {
  kits = "kit HAMPER PCS = 1 SET DUO LK + 1 BOX TEA\nkit DUO SET = 2 BOX TEA"
  expect results(arrivals() + outgoing("OUT", "2027-01-05", ["1 HAMPER IN 1 PCS"]), kits)
    == ["OUT/1: 1 BOX 10.00 from IN-1 item 1", "OUT/1: 2 BOX 100.00 from IN-1 item 2"]
}

test "a kit and a loose item can't both have the last mug" {
  expect results(
    arrivals() + outgoing("OUT", "2027-01-05", ["1 MUG CN 1 PCS", "2 GIFT AE 6 SET"]),
    gift,
  ) == ["OUT item 2: needs 6 PCS of MUG from CN, and is 1 PCS short"]
}

test "a kit that names a line has to have come in as that kit" {
  expect results(arrivals() + outgoing("OUT", "2027-01-05", ["1 GIFT AE 1 SET - IN-1 1"]), gift)
    == ["OUT item 1: IN-1 item 1 is TEA from IN, not GIFT from AE"]
}

test "a later kit recipe changes neither the order of write-offs nor the reason for a refusal" {
  given = arrivals()
    + outgoing("A", "2027-01-05", ["1 GIFT AE 1 SET"])
    + outgoing("B", "2027-01-05", ["1 GIFT AE 99 SET"])
  expect results(given, "{gift}\nfrom 2027-01-06 kit MUG PCS = 1 KG CLAY") == [
    "A/1: 2 BOX 20.00 from IN-1 item 1",
    "A/1: 1 PCS 5.00 from IN-2 item 2",
    "B item 1: needs 198 BOX of TEA from IN, and is 180 BOX short",
  ]
}

test "a backdated declaration can't take what a completed one has written off" {
  first = filed("B", "2027-01-04", ["1 TEA IN 6 BOX 60 IN-1 1"])
  expect results(arrivals() + first + outgoing("A", "2027-01-03", ["1 TEA IN 5 BOX"])) == [
    "B/1: 6 BOX 60.00 from IN-1 item 1",
    "A item 1: needs 5 BOX of TEA from IN, and is 1 BOX short; B of 2027-01-04 has taken some",
  ]
}

test "a stated value stands, and the next write-offs make up the difference" {
  first = filed("A", "2027-01-04", ["1 TEA IN 1 BOX 25 IN-1 1"])
  more = outgoing("B", "2027-01-04", ["1 TEA IN 1 BOX", "2 TEA IN 8 BOX"])
  expect results(arrivals() + first + more) == [
    "A/1: 1 BOX 25.00 from IN-1 item 1",
    "B/1: 1 BOX 0.00 from IN-1 item 1",
    "B/2: 8 BOX 75.00 from IN-1 item 1",
  ]
}

// Returns why the run stops, if these lines follow the header of the declaration B.
fn objection(lines: Str) -> Text {
  text = arrivals() + header("B", "OUT", "2027-01-04") + lines
  _ = match_all(declarations.parse(text), recipes.parse(gift)) catch Conflict(e) {
    return e.reason.trim_prefix("the W lines of B can't stand: ")
  }

  "no objection"
}

test "W lines that don't fit the stock stop the run" {
  six = item("1 TEA IN 6 BOX")
  taken = "1 TEA IN 6 BOX 1 IN-1 1"
  overdrawn = "IN-1 item 1 would be written off for more than it brought in"
  expect objection(six + w_line(taken) + filed("A", "2027-01-04", [taken])) == overdrawn
  expect objection(six + w_line("1 TEA IN 6 BOX 100.01 IN-1 1")) == overdrawn
  expect objection(six + w_line("1 TEA IN 6 BOX 60 IN-2 1"))
    == "IN-2 item 1 didn't arrive until 2027-01-05"
  expect objection(six + w_line("1 TEA IN 6 BOX 60 IN-9 1"))
    == "item 1: there is no incoming line IN-9 item 1"
  expect objection(six + w_line("1 TEA IN 6 BOX 60 IN-1 2"))
    == "item 1: IN-1 item 2 doesn't hold BOX of TEA from IN"
}

test "W lines that don't account for exactly their items stop the run" {
  six = w_line("1 TEA IN 6 BOX 60 IN-1 1")
  expect objection(item("1 TEA IN 7 BOX") + six)
    == "item 1: needs 7 BOX of TEA from IN, and is 1 BOX short"
  expect objection(item("1 TEA IN 5 BOX") + six) == "item 1: takes 1 BOX too many of TEA from IN"
  expect objection(item("1 GIFT AE 3 SET") + six)
    == "item 1: needs 3 PCS of MUG from CN, and is 3 PCS short"
  expect objection(item("1 TEA IN 6 BOX") + six + item("2 TEA LK 1 BOX"))
    == "item 2: needs 1 BOX of TEA from LK, and is 1 BOX short"
  expect objection(item("1 TEA IN 6 BOX - IN-2 1") + six)
    == "item 1: names IN-2 item 1, but takes from another line"
}

test "W lines can't trace a kit that names a line to its components" {
  kit = outgoing("B", "2027-01-04", ["1 DUO IN 3 SET - IN-1 1"])
    + w_line("1 TEA IN 6 BOX 60 IN-1 1")
  expect results(arrivals() + kit, "kit DUO SET = 2 BOX TEA") fails Conflict {
    reason: "the W lines of B can't stand: item 1: IN-1 item 1 is TEA from IN, not DUO from IN",
  }
}

const smaller_from_4th = "pack TEA CTN = 24 BOX\nfrom 2027-01-04 pack TEA CTN = 20 BOX"

test "a named line's own sizes count from the day that it arrives, and not before" {
  // By the line's date, 0.001 CTN wouldn't convert.
  packs = "pack TEA CTN = 24 BOX\nfrom 2027-01-04 pack TEA CTN = 0.5 BOX"
  given = incoming("IN", "2027-01-04", ["1 TEA IN 2 CTN 10"])
    + outgoing("A", "2027-01-03", ["1 TEA IN 0.001 CTN - IN 1"])
    + outgoing("B", "2027-01-04", ["1 TEA IN 2 CTN - IN 1"])
  expect results(given, packs)
    == ["B/1: 1 BOX 10.00 from IN item 1", "A item 1: IN item 1 didn't arrive until 2027-01-04"]
}

test "a W line that was written in cartons still takes its own line's cartons" {
  two = incoming("IN", "2027-01-02", ["1 TEA IN 2 CTN 10"])
  both = w_line("1 TEA IN 2 CTN 10 IN 1")
  expect results(
    two + outgoing("B", "2027-01-04", ["1 TEA IN 2 CTN - IN 1"]) + both,
    smaller_from_4th,
  ) == ["B/1: 48 BOX 10.00 from IN item 1"]

  // Counted at the new size, it would put 8 boxes back on a line that it had emptied.
  expect results(
    two + outgoing("B", "2027-01-04", ["1 TEA IN 2 CTN"]) + both,
    smaller_from_4th,
  ) fails Conflict {
    reason: "the W lines of B can't stand: item 1: takes 8 BOX too many of TEA from IN",
  }
}

test "a W line in cartons doesn't let a later recipe free boxes for an earlier declaration" {
  given = incoming("IN", "2027-01-02", ["1 TEA IN 30 BOX 30"])
    + filed("B", "2027-01-04", ["1 TEA IN 1 CTN 20 IN 1"])
  ten: List<Text> = ["1 TEA IN 10 BOX"]
  expect results(given + outgoing("A", "2027-01-04", ten), smaller_from_4th)
    == ["B/1: 20 BOX 20.00 from IN item 1", "A/1: 10 BOX 10.00 from IN item 1"]

  backdated = given + outgoing("A", "2027-01-03", ten)
  expect results(backdated, "pack TEA CTN = 24 BOX").last()
    == "A item 1: needs 10 BOX of TEA from IN, and is 4 BOX short; B of 2027-01-04 has taken some"
  expect results(backdated, smaller_from_4th) fails Conflict {
    reason: "the W lines of B can't stand: item 1: CTN was another size on 2027-01-03, "
      + "so write what's taken from IN item 1 in BOX",
  }
}

test "in plenty of worlds, each reason names the later declaration that the model does" {
  var seen = Map<Text, Int>()
  for seed in 0..100 {
    world = World.new(u32(seed))
    (came, book) = (world.incoming_text(), recipes.parse(world.recipes_text()))
    first = match_all(declarations.parse(came + world.outgoing_text(0, 6)), book)
    given_back = report.completed(first.stock) + report.refused(first.refused)
    second = match_all(
      declarations.parse(came + given_back + world.outgoing_text(6, all_departures)),
      book,
    )
    for refusal in second.refused {
      for reason in refusal.reasons {
        expect "{reason}" == world.with_taker(6, refusal.declaration.number, "{reason}")
        for ending in ["short;", "left;"] {
          if "{reason}".contains(ending) { seen.increment(ending) }
        }
      }
    }
  }

  expect seen.size == 2 and seen.all((_, count) => count >= 5)
}

// The files that a run saves for the next, or why it stops.
type Ending = saved(Text) | stopped(Text)

fn ending_of(text: Str, packing: Str, until: Date?) -> Ending {
  outcome = match_all(declarations.parse(text), recipes.parse(packing), until) catch Conflict(e) {
    return :stopped(e.reason)
  }

  :saved(
    report.completed(outcome.stock) + report.refused(outcome.refused) + report.later(outcome.later)
  )
}

// Loose boxes arrive, and a W line takes a pallet of them. Sizes come and go, and other
// declarations are completed, refused or left for later on any day.
test "a W line in packs stands just if its size is the same for all that are open" (seed: u32) {
  var rng = random.new(seed)
  for _ in 0..20 {
    var packs = "pack TEA PLT = 10 CTN\npack TEA CTN = 24 BOX\n", cartons = 10, boxes = 24
    var sizes = Map<Int, Int>()
    for day in 1..=9 {
      if rng.below(5) == 0 {
        cartons = [10, 12][rng.below(2)]
        packs.add("from 2027-01-0{day} pack TEA PLT = {cartons} CTN\n")
      }

      if rng.below(2) == 0 {
        boxes = [20, 24][rng.below(2)]
        packs.add("from 2027-01-0{day} pack TEA CTN = {boxes} BOX\n")
      }

      sizes[day] = cartons * boxes
    }

    (arrived, left) = (1 + rng.below(3), 7 + rng.below(3))
    came = incoming("IN", "2027-01-0{arrived}", ["1 TEA IN 300 BOX 300"])
    var given = filed("W", "2027-01-0{left}", ["1 TEA IN 1 PLT 1 IN 1"])
    var other_size_on = List<Int>()
    for open in 1..=9 {
      if rng.below(3) > 0 { continue }
      given.add(outgoing("O{open}", "2027-01-0{open}", ["1 TEA IN {[1, 500][rng.below(2)]} BOX"]))
      day = max(open, arrived)
      if day < left and sizes[day] != sizes[left] { other_size_on.push(day) }
    }

    match ending_of(came + given, packs, Date.parse("2027-01-0{1 + rng.below(9)}")) {
      :saved(files) => {
        expect ending_of(came + files, packs, none) is :saved(_)
        expect other_size_on.is_empty()
      }
      :stopped(reason) => {
        expect other_size_on.first() is some(day)
          and reason
            == "the W lines of W can't stand: item 1: PLT was another size on 2027-01-0{day}, "
              + "so write what's taken from IN item 1 in BOX"
      }
    }
  }
}
