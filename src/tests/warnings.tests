// The warnings about sizes, and about value with no goods.
import server/scenarios { run_command, write_file }
import /src/main { printed, refused_heading, run_with, saved, warnings_heading, with_tool }
import ./samples {
  cartons_in, cartons_out, filed, gifts, incoming, item, outgoing, pallets, w_line,
}

test "old packs that are counted at a new size are warned of" with scenarios {
  with_tool(() => {
    expect run_with(pallets, [
      incoming("I1", "2027-01-02", [
        "1 TEA IN 1 CTN 240.00",
        "2 TEA IN 10 BOX 100.00",
        "3 TEA IN 1 PLT 2400.00",
        "4 MUG CN 10 PCS 140.00",
      ]),
      incoming("I2", "2027-02-01", ["1 TEA IN 5 CTN 1100.00"]),
      outgoing("O1", "2027-02-02", ["1 TEA IN 1 CTN"])
        + w_line("1 TEA IN 20 BOX 200.00 I1 1")
        + item("2 MUG CN 10 PCS")
        + w_line("2 MUG CN 10 PCS 100.00 I1 4"),
      outgoing("O2", "2027-02-03", ["1 TEA IN 18 CTN"]),
      outgoing("O3", "2027-02-04", ["1 TEA IN 1 CTN", "2 TEA IN 1 BOX"]),
      outgoing("O4", "2027-02-05", ["1 TEA IN 1 PLT"]),
      outgoing("O5", "2027-02-06", ["1 TEA IN 2 CTN"]),
    ])
      == printed(1, """
        refused O2, item 1: needs 360 BOX of TEA from IN, and is 6 BOX short
        warning: O3 item 1 takes from I1 item 1, whose CTN was another size
        warning: O3 item 1 takes from I1 item 3, whose CTN was another size
        warning: O4 item 1 takes from I1 item 3, whose PLT was another size
        warning: O5 item 1 takes from I1 item 3, whose CTN was another size
        warning: I1 item 4 has no goods left, but is still worth 40.00
        3 completed, 1 refused, 1 kept from before
        """)
  })
}

test "sizes are compared pack by pack, on the two days alone" with scenarios {
  recipes = """
    {pallets}
    from 2027-02-01 pack TEA PLT = 12 CTN
    from 2027-03-01 pack TEA CTN = 24.0 BOX
    """
  with_tool(() => {
    expect run_with(recipes, [
      incoming("I1", "2027-01-02", ["1 TEA IN 2 PLT 4800.00"]),
      outgoing("O1", "2027-02-01", ["1 TEA IN 1 PLT"]),
      outgoing("O2", "2027-03-01", ["1 TEA IN 1 CTN"]),
    ])
      == printed(0, """
        warning: O1 item 1 takes from I1 item 1, whose PLT was another size
        2 completed, 0 refused
        """)
  })
}

test "a ready-made kit's packs are warned of, and so are its components'" with scenarios {
  recipes = """
    {pallets}
    pack GIFT CTN = 3 SET
    from 2027-02-01 pack GIFT CTN = 2 SET
    kit GIFT SET = 1 CTN TEA
    """
  with_tool(() => {
    expect run_with(recipes, [
      incoming("I1", "2027-01-02", ["1 TEA IN 2 CTN 480.00", "2 GIFT IN 1 CTN 900.00"]),
      outgoing("O1", "2027-02-01", ["7 GIFT IN 2 CTN"]),
    ])
      == printed(0, """
        warning: O1 item 7 takes from I1 item 2, whose CTN was another size
        warning: O1 item 7 takes from I1 item 1, whose CTN was another size
        1 completed, 0 refused
        """)
  })
}

test "old cartons on a pallet or in a kit are warned of" with scenarios {
  with_tool(() => {
    expect run_with("{gifts}\nkit SAMPLE SET = 3 BOX TEA IN", [
      incoming("I1", "2027-01-05", ["1 TEA IN 30 CTN 7200.00"]),
      outgoing("O1", "2027-02-10", ["1 TEA IN 1 PLT"]),
      outgoing("O2", "2027-02-11", ["1 TEA IN 1 PLT - I1 1"]),
      outgoing("O3", "2027-02-12", ["1 GIFT IN 10 SET"]),
      outgoing("O4", "2027-02-13", ["1 TEA IN 1 CTN - I1 1", "2 SAMPLE IN 2 SET"]),
    ])
      == printed(0, """
        warning: O1 item 1 takes from I1 item 1, whose CTN was another size
        warning: O2 item 1 takes from I1 item 1, whose CTN was another size
        warning: O3 item 1 takes from I1 item 1, whose CTN was another size
        4 completed, 0 refused
        """)
  })
}

test "a warning names the outermost pack that the item and the line share" with scenarios {
  with_tool(() => {
    expect run_with("{gifts}\nkit HAMPER SET = 1 SET GIFT + 1 PLT TEA IN", [
      incoming("I1", "2027-01-05", ["1 TEA IN 20 BOX 200.00", "2 TEA IN 1 PLT 2400.00"]),
      incoming("I2", "2027-02-01", ["1 TEA IN 10 CTN 2000.00"]),
      outgoing("O1", "2027-02-10", ["1 HAMPER IN 1 SET"]),
      outgoing("O2", "2027-02-11", ["1 GIFT IN 3 SET"]),
    ])
      == printed(0, """
        warning: O1 item 1 takes from I1 item 2, whose PLT was another size
        warning: O2 item 1 takes from I1 item 2, whose CTN was another size
        2 completed, 0 refused
        """)
  })
}

test "cartons don't count if they're in a ready-made kit, or of another origin" with scenarios {
  with_tool(() => {
    expect run_with("{gifts}\nkit HAMPER SET = 1 SET GIFT + 3 BOX TEA IN + 3 BOX TEA LK", [
      incoming("I1", "2027-01-05", [
        "1 TEA IN 5 CTN 1200.00",
        "2 TEA LK 5 CTN 1200.00",
        "3 GIFT AE 1 SET 300.00",
      ]),
      outgoing("O1", "2027-02-10", ["1 HAMPER AE 1 SET"]),
      outgoing("O2", "2027-02-11", ["1 HAMPER AE 1 SET"]),
    ])
      == printed(0, """
        warning: O2 item 1 takes from I1 item 1, whose CTN was another size
        2 completed, 0 refused
        """)
  })
}

test "warnings go by the W lines, though an item that names a line is served first" with scenarios {
  with_tool(() => {
    expect run_with(pallets, [
      incoming("I1", "2027-01-05", ["1 TEA IN 30 CTN 7200.00"]),
      outgoing("O1", "2027-02-10", ["1 TEA IN 1 CTN", "2 TEA IN 1 PLT - I1 1"]),
    ])
      == printed(0, """
        warning: O1 item 1 takes from I1 item 1, whose CTN was another size
        warning: O1 item 2 takes from I1 item 1, whose CTN was another size
        1 completed, 0 refused
        """)
  })
}

test "README.md's remedies let old cartons leave at their own size" with scenarios {
  (more_recipes, fields) = each(
    ("", "1 TEA IN 10 CTN - I1 1"),
    ("from 2027-02-01 kit GIFT SET = 24 BOX TEA IN", "1 GIFT IN 10 SET"),
  )
  with_tool(() => {
    expect run_with("{gifts}\n{more_recipes}", [
      cartons_in(),
      outgoing("O1", "2027-02-10", [fields]),
    ]) == printed(0, "1 completed, 0 refused")
    expect saved("results", "completed").ends_with(w_line("1 TEA IN 240 BOX 2400.00 I1 1"))
  })
}

test "value with no goods is warned of, oldest line first, after the refusals" with scenarios {
  with_tool(() => {
    write_file(
      "in",
      incoming("I1", "2027-01-02", ["1 TEA IN 10 BOX 140.00"])
        + incoming("I2", "2027-01-01", ["3 MUG CN 6 PCS 1280.50"]),
    )
    write_file("done", filed("O1", "2027-01-05", [
      "1 TEA IN 10 BOX 100.00 I1 1",
      "2 MUG CN 6 PCS 30.00 I2 3",
    ]))
    write_file("out", outgoing("O2", "2027-01-07", ["1 TEA IN 1 BOX"]))
    expect run_command("in done out -o jan") == printed(1, """
      refused O2, item 1: needs 1 BOX of TEA from IN, and is 1 BOX short
      warning: I2 item 3 has no goods left, but is still worth 1250.50
      warning: I1 item 1 has no goods left, but is still worth 40.00
      0 completed, 1 refused, 1 kept from before
      """)
  })
}

test "one fils is warned of, but not a value that left with the last goods" with scenarios {
  with_tool(() => {
    write_file("in", incoming("I1", "2027-01-02", ["1 TEA IN 10 BOX 140", "2 MUG CN 6 PCS 30.01"]))
    write_file("done", filed("O1", "2027-01-05", [
      "1 TEA IN 9 BOX 90.00 I1 1",
      "2 MUG CN 6 PCS 30.00 I1 2",
    ]))
    write_file("out", outgoing("O2", "2027-01-07", ["1 TEA IN 1 BOX"]))
    expect run_command("in done out -o jan") == printed(0, """
      warning: I1 item 2 has no goods left, but is still worth 0.01
      1 completed, 0 refused, 1 kept from before
      """)
  })
}

test "the statement ends with the warnings of both kinds, after the refusals" with scenarios {
  warnings = """
    warning: O3 item 1 takes from I1 item 1, whose CTN was another size
    warning: I0 item 1 has no goods left, but is still worth 40.00

    """
  with_tool(() => {
    result = run_with(pallets, [
      incoming("I0", "2027-01-02", ["1 TEA IN 10 BOX 140.00"]),
      cartons_in(),
      filed("O1", "2027-01-03", ["1 TEA IN 10 BOX 100.00 I0 1"]),
      cartons_out("O2", "2027-02-10", 99),
      cartons_out("O3", "2027-02-11", 10),
    ])
    expect result.stdout.ends_with("short\n{warnings}1 completed, 1 refused, 1 kept from before\n")
    expect saved("results", "statement").ends_with(
      refused_heading + "Declaration  Date\nO2           2027-02-10\n" + warnings_heading + warnings
    )
  })
}
