// Recipes that change on a date, and the day that counts for each item.
import server/scenarios { read_file }
import /src/main { printed, run_with, saved, stopped, with_tool }
import ./samples { filed, incoming, outgoing, pallets, ten_boxes, w_line }

test "cartons come in and go out at the size of their own day" with scenarios {
  recipes = """
    from 2027-03-01 pack TEA CTN = 12 BOX
    from 2027-02-01 pack TEA CTN = 20 BOX
    pack TEA CTN = 24 BOX
    """
  with_tool(() => {
    expect run_with(recipes, [
      incoming("I1", "2027-01-31", ["1 TEA IN 10 CTN 2400.00"]),
      incoming("I2", "2027-02-01", ["1 TEA IN 10 CTN 2200.00"]),
      incoming("I3", "2027-03-01", ["1 TEA IN 1 CTN 130.00"]),
      outgoing("O1", "2027-02-05", ["1 TEA IN 441 BOX"]),
      outgoing("O2", "2027-02-06", ["1 TEA IN 440 BOX"]),
      outgoing("O3", "2027-03-02", ["1 TEA IN 2 CTN"]),
    ])
      == printed(1, """
        refused O1, item 1: needs 441 BOX of TEA from IN, and is 1 BOX short
        refused O3, item 1: needs 24 BOX of TEA from IN, and is 12 BOX short
        1 completed, 2 refused
        """)
    expect saved("results", "statement").contains("TEA      IN      BOX         12       130.00")
  })
}

test "a kit goes by its declaration's date at every level" with scenarios {
  recipes = """
    pack TEA CTN = 24 BOX
    from 2027-02-01 pack TEA CTN = 20 BOX
    kit GIFT SET = 2 BOX TEA IN
    from 2027-01-20 kit GIFT SET = 1 CTN TEA IN
    from 2027-01-10 kit HAMPER SET = 2 SET GIFT
    """
  with_tool(() => {
    expect run_with(recipes, [
      incoming("I1", "2027-01-02", ["1 TEA IN 5 CTN 1200.00"]),
      outgoing("O1", "2027-01-09", ["1 HAMPER AE 1 SET"]),
      outgoing("O2", "2027-01-10", ["1 HAMPER AE 1 SET"]),
      outgoing("O3", "2027-02-01", ["1 HAMPER AE 3 SET"]),
      outgoing("O4", "2027-02-02", ["1 HAMPER AE 2 SET"]),
    ])
      == printed(1, """
        refused O1, item 1: needs 1 SET of HAMPER from AE, and is 1 SET short
        refused O3, item 1: needs 120 BOX of TEA from IN, and is 4 BOX short
        warning: O4 item 1 takes from I1 item 1, whose CTN was another size
        2 completed, 2 refused
        """)
  })
}

test "an item that names a line takes the packs that it came in at their own size" with scenarios {
  with_tool(() => {
    expect run_with(pallets, [
      incoming("I1", "2027-01-02", [
        "1 TEA IN 1 PLT 2400.00",
        "2 TEA IN 100 BOX 1000.00",
        "3 TEA IN 5 CTN 1200.00",
      ]),
      outgoing("O1", "2027-02-02", ["1 TEA IN 1 CTN - I1 1"])
        + w_line("1 TEA IN 24 BOX 240.00 I1 1"),
      outgoing("O2", "2027-02-03", ["1 TEA IN 10 CTN - I1 1"]),
      outgoing("O3", "2027-02-04", ["1 TEA IN 6 CTN - I1 2"]),
      outgoing("O4", "2027-02-05", ["1 TEA IN 1 PLT - I1 3"]),
      outgoing("O5", "2027-02-06", ["1 TEA IN 9 CTN - I1 1", "2 TEA IN 5 CTN - I1 2"]),
    ])
      == printed(1, """
        refused O2, item 1: needs 240 BOX from I1 item 1, which has 216 BOX left
        refused O3, item 1: needs 120 BOX from I1 item 2, which has 100 BOX left
        refused O4, item 1: needs 200 BOX from I1 item 3, which has 120 BOX left
        1 completed, 3 refused, 1 kept from before
        """)
  })
}

test "W lines stand when a later recipe is added, but not a backdated one" with scenarios {
  recipes = "kit GIFT SET = 2 BOX TEA IN\nfrom DAY kit GIFT SET = 3 BOX TEA IN"
  given: List<Text> = [
    incoming("I1", "2027-01-02", ["1 TEA IN 40 BOX 400.00"]),
    outgoing("O1", "2027-01-10", ["1 GIFT AE 5 SET"]) + w_line("1 TEA IN 10 BOX 100.00 I1 1"),
    outgoing("O2", "2027-02-01", ["1 GIFT AE 11 SET"]),
    outgoing("O3", "2027-02-02", ["1 GIFT AE 10 SET"]),
  ]
  with_tool(() => {
    expect run_with(recipes.replace("DAY", "2027-01-10"), given) == stopped(
      2,
      "the W lines of O1 can't stand: item 1: needs 15 BOX of TEA from IN, and is 5 BOX short",
    )
    expect run_with(recipes.replace("DAY", "2027-01-11"), given) == printed(1, """
      refused O2, item 1: needs 33 BOX of TEA from IN, and is 3 BOX short
      1 completed, 1 refused, 1 kept from before
      """)
  })
}

test "a W line in cartons stops the run if any open declaration saw another size" with scenarios {
  first = each(outgoing("O1", "2027-01-10", ["1 TEA IN 1 BOX"]), "")
  with_tool(() => {
    expect run_with("{pallets}\nfrom 2027-03-01 pack TEA CTN = 24 BOX", [
      incoming("I1", "2027-01-05", ["1 TEA IN 100 BOX 1000.00"]),
      first,
      outgoing("O2", "2027-02-10", ["1 TEA IN 500 BOX"]),
      filed("O9", "2027-04-01", ["1 TEA IN 1 CTN 240.00 I1 1"]),
    ])
      == stopped(
        2,
        "the W lines of O9 can't stand: item 1: CTN was another size on 2027-02-10, "
          + "so write what's taken from I1 item 1 in BOX",
      )
    expect read_file("results/completed.txt") is none
  })
}

test "a bad dated recipe stops the run, and nothing is written" with scenarios {
  with_tool(() => {
    given: List<Text> = [incoming("I1", "2027-01-02", ["1 TEA IN 40 BOX 400.00"])]
    expect run_with("from 2027-02-01 pack TEA CTN = 20 BOX", given)
      == stopped(2, "r.txt:1: CTN of TEA needs an undated recipe too")
    expect run_with("pack TEA CTN = 24 BOX\nfrom 2027-02-01 pack TEA CTN = 4 TRAY", given)
      == stopped(2, "r.txt:2: CTN of TEA must hold the same unit as on line 1, which is BOX")
    expect read_file("results/completed.txt") is none
  })
}

test "a kit that contains itself stops the run, though it never does on one day" with scenarios {
  recipes = """
    from 2027-02-01 kit GIFT SET = 2 BOX TEA IN
    kit GIFT SET = 1 SET HAMPER
    from 2027-03-01 kit HAMPER SET = 1 SET GIFT
    """
  with_tool(() => {
    expect run_with(recipes, [ten_boxes()]) == stopped(2, "r.txt:2: kit GIFT contains itself")
  })
}
