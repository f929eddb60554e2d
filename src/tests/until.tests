// Runs up to a chosen day.
import server/scenarios { read_file, run_command, write_file }
import /src/main { departure, printed, run_with, saved, stopped, with_tool }
import ./samples {
  cartons_in, cartons_out, filed, incoming, outgoing, shrinking, ten_boxes, w_line,
}

fn two_arrivals() -> Text {
  cartons_in() + incoming("I2", "2027-02-05", ["1 TEA IN 10 CTN 2200.00"])
}

fn after_january() -> Text {
  cartons_out("O2", "2027-02-10", 2) + cartons_out("O3", "2027-03-02", 50)
}

fn first_quarter() -> Text {
  two_arrivals() + cartons_out("O1", "2027-01-20", 4) + after_january()
}

const end_of_january = """
  Stock of trader AE-1001, at the end of 2027-01-31

  WHAT SHOULD REMAIN

  Product  Origin  Unit  Quantity  Value (AED)
  TEA      IN      BOX        144     1,440.00

  BY INCOMING LINE

  Declaration  Item  Arrived     Product  Origin  Unit   In  Out  Left  Value in  Value out  Value left
  I1              1  2027-01-05  TEA      IN      BOX   240   96   144  2,400.00     960.00    1,440.00

  """

test "declarations after the chosen day are left for a later run" with scenarios {
  with_tool(() => {
    expect run_with(shrinking, [first_quarter()], until: "2027-01-31", folder: "jan")
      == printed(0, "1 completed, 0 refused, 3 left for later")
    expect saved("jan", "statement") == end_of_january and saved("jan", "refused") == ""
    expect saved("jan", "completed")
      == cartons_out("O1", "2027-01-20", 4) + w_line("1 TEA IN 96 BOX 960.00 I1 1")

    expect run_with(
      shrinking,
      [two_arrivals(), saved("jan", "completed"), after_january()],
      until: "2027-02-28",
    )
      == printed(0, """
        warning: O2 item 1 takes from I1 item 1, whose CTN was another size
        1 completed, 0 refused, 1 kept from before, 1 left for later
        """)
  })
}

test "later.txt carries the declarations that were left for later" with scenarios {
  february = outgoing("O2", "2027-02-10", ["1 TEA IN 4 BOX"])
  march = outgoing("O4", "2027-03-01", ["1 TEA IN 12 BOX"])
  with_tool(() => {
    write_file("in", ten_boxes() + incoming("I2", "2027-02-01", ["1 TEA IN 10 BOX 200.00"]))
    write_file("done", filed("O3", "2027-02-20", ["1 TEA IN 1 BOX 20.00 I2 1"]))
    write_file("out", outgoing("O1", "2027-01-10", ["1 TEA IN 4 BOX"]) + march + february)
    expect run_command("in done out --until 2027-01-31 -o jan")
      == printed(0, "1 completed, 0 refused, 4 left for later")
    expect read_file("jan/later.txt") == february + march

    expect run_command(
      "in jan/completed.txt jan/refused.txt jan/later.txt --until 2027-03-31 -o mar"
    )
      == printed(1, """
        refused O4, item 1: needs 12 BOX of TEA from IN, and is 1 BOX short
        1 completed, 1 refused, 2 kept from before
        """)
    expect read_file("mar/later.txt") == ""

    expect run_command("in mar/completed.txt mar/later.txt -o apr")
      == printed(0, "0 completed, 0 refused, 3 kept from before")
    expect read_file("apr/later.txt") is none
  })
}

test "later.txt keeps a declaration's own lines, with containers last" with scenarios {
  with_tool(() => {
    expect run_command("in out --until 2027-01-05 -o jan").exit_code == 0
    container = "C MSKU1234565 40HC\n"
    expect read_file("jan/later.txt") == departure.replace(container, "") + container
  })
}

test "the chosen day's own declarations are handled" with scenarios {
  given = cartons_in("2027-01-31")
    + cartons_out("O1", "2027-01-31", 4)
    + cartons_out("O2", "2027-01-31", 7)
    + cartons_out("O3", "2027-02-01", 1)
  with_tool(() => {
    expect run_with(shrinking, [given], until: "2027-01-31") == printed(1, """
      refused O2, item 1: needs 168 BOX of TEA from IN, and is 24 BOX short
      1 completed, 1 refused, 1 left for later
      """)
  })
}

test "an item that names a line that's left for later is told when it arrived" with scenarios {
  given = two_arrivals() + outgoing("O1", "2027-01-20", ["1 TEA IN 1 CTN - I2 1"])
  with_tool(() => {
    expect run_with(shrinking, [given], until: "2027-01-31") == printed(1, """
      refused O1, item 1: I2 item 1 didn't arrive until 2027-02-05
      0 completed, 1 refused, 1 left for later
      """)
  })
}

test "a day before every declaration gives a statement with no rows" with scenarios {
  with_tool(() => {
    expect run_with(shrinking, [first_quarter()], until: "2026-12-31")
      == printed(0, "0 completed, 0 refused, 5 left for later")
    expect saved("results", "statement") == """
      Stock of trader AE-1001, at the end of 2026-12-31

      WHAT SHOULD REMAIN

      Product  Origin  Unit  Quantity  Value (AED)

      BY INCOMING LINE

      Declaration  Item  Arrived  Product  Origin  Unit  In  Out  Left  Value in  Value out  Value left

      """
  })
}

test "a day after every declaration leaves none for later" with scenarios {
  with_tool(() => {
    expect run_with(shrinking, [first_quarter()], until: "2027-03-31") == printed(1, """
      refused O3, item 1: needs 1000 BOX of TEA from IN, and is 696 BOX short
      warning: O2 item 1 takes from I1 item 1, whose CTN was another size
      2 completed, 1 refused
      """)
    expect saved("results", "statement").lines()[0]
      == "Stock of trader AE-1001, at the end of 2027-03-31"
  })
}

test "--until takes one real day" with scenarios {
  day = each("2027-02-29", "2027-1-31", "20270131", "31/01/2027", "2027-01-31T00:00", "+2027-01-31")
  with_tool(() => {
    expect run_with(shrinking, [first_quarter()], until: day)
      == stopped(2, "--until must be a date, such as 2026-01-02 (see --help)")
    expect run_with(shrinking, [first_quarter()], until: "2027-01-31 --until 2027-01-31")
      == stopped(2, "--until was given twice (see --help)")
    expect read_file("results/completed.txt") is none
  })
}

test "bad input stops the run even if it's after the chosen day" with scenarios {
  (later, message) = each(
    (
      incoming("I2", "2027-02-05", ["1 TEA IN 10 CTN 2200.00"]).replace("AE-1001", "AE-2"),
      "declaration I2 is for trader AE-2, but I1 is for AE-1001",
    ),
    (cartons_out("O1", "2027-02-10", 1), "declaration O1 is given twice"),
    (
      incoming("I2", "2027-02-05", ["1 TEA IN 99999999999 CTN 1.00"]),
      "I2 item 1: 99999999999 CTN of TEA, at 20 BOX each, is too large",
    ),
  )
  with_tool(() => {
    expect run_with(
      shrinking,
      [cartons_in(), cartons_out("O1", "2027-01-20", 4), later],
      until: "2027-01-31",
    ) == stopped(2, message)
    expect read_file("results/completed.txt") is none
  })
}

test "write-offs after the chosen day aren't in the statement, but aren't lost" with scenarios {
  done = each(
    filed("O2", "2027-02-10", ["1 TEA IN 40 BOX 400.00 I1 1"]),
    filed("O2", "2027-02-10", ["1 TEA IN 40 BOX 440.00 I2 1"]),
  )
  with_tool(() => {
    expect run_with(
      shrinking,
      [two_arrivals(), done, cartons_out("O1", "2027-01-20", 4)],
      until: "2027-01-31",
      folder: "a",
    ) == printed(0, "1 completed, 0 refused, 2 left for later")
    expect saved("a", "statement") == end_of_january and saved("a", "completed").starts_with(done)

    expect run_with(
      shrinking,
      [two_arrivals(), saved("a", "completed")],
      until: "2027-01-31",
      folder: "b",
    ) == printed(0, "0 completed, 0 refused, 1 kept from before, 2 left for later")
    expect saved("b", "statement") == end_of_january

    expect run_with(
      shrinking,
      [two_arrivals(), saved("b", "completed")],
      until: "2027-02-10",
      folder: "c",
    ) == printed(0, "0 completed, 0 refused, 2 kept from before")
  })
}

test "goods that were written off after the chosen day can't be taken again" with scenarios {
  given = cartons_in()
    + filed("O2", "2027-02-10", ["1 TEA IN 200 BOX 2000.00 I1 1"])
    + cartons_out("O1", "2027-01-20", 4)
  with_tool(() => {
    expect run_with(shrinking, [given], until: "2027-01-31") == printed(1, """
      refused O1, item 1: needs 96 BOX of TEA from IN, and is 56 BOX short; O2 of 2027-02-10 has taken some
      0 completed, 1 refused, 1 left for later
      """)
    expect saved("results", "statement").contains("TEA      IN      BOX        240     2,400.00")
  })
}

test "value with no goods is warned of from the day that the last goods leave" with scenarios {
  (source, done) = each(
    ("I1", filed("O2", "2027-02-10", ["1 TEA IN 240 BOX 2360.00 I1 1"])),
    ("I2", filed("O2", "2027-02-10", ["1 TEA IN 200 BOX 2160.00 I2 1"])),
  )
  with_tool(() => {
    expect run_with(shrinking, [two_arrivals(), done], until: "2027-01-31", folder: "a")
      == printed(0, "0 completed, 0 refused, 2 left for later")
    expect run_with(shrinking, [two_arrivals(), done], until: "2027-02-09", folder: "b")
      == printed(0, "0 completed, 0 refused, 1 left for later")
    expect run_with(shrinking, [two_arrivals(), done], until: "2027-02-10", folder: "c")
      == printed(0, """
          warning: {source} item 1 has no goods left, but is still worth 40.00
          0 completed, 0 refused, 1 kept from before
          """)
  })
}

test "W lines after the chosen day stop the run if they can't stand" with scenarios {
  (later, fault) = each(
    (
      filed("O2", "2027-02-10", ["1 TEA IN 241 BOX 2400.00 I1 1"]),
      "I1 item 1 would be written off for more than it brought in",
    ),
    (
      cartons_out("O1", "2027-01-20", 1)
        + filed("O2", "2027-02-10", ["1 TEA IN 1 CTN 200.00 I0 1"]),
      "item 1: CTN was another size on 2027-01-20, so write what's taken from I0 item 1 in BOX",
    ),
  )
  loose = incoming("I0", "2027-01-02", ["1 TEA IN 30 BOX 300.00"])
  with_tool(() => {
    expect run_with(shrinking, [loose, cartons_in(), later], until: "2027-01-10")
      == stopped(2, "the W lines of O2 can't stand: {fault}")
    expect read_file("results/completed.txt") is none
  })
}
