// Declarations that come with an earlier run's W lines, and the refusals that name them.
import server/scenarios { read_file, run_command, write_file }
import /src/main { departure_completed, printed, run_with, saved, stopped, with_tool }
import ./samples { filed, incoming, outgoing, shrinking, ten_boxes }

test "completed declarations are carried into the next run" with scenarios {
  with_tool(() => {
    write_file("done", departure_completed)
    write_file("mugs", outgoing("OUT-2", "2027-01-03", ["1 MUG CN 4 PCS"]))
    expect run_command("in done mugs --out feb")
      == printed(0, "1 completed, 0 refused, 1 kept from before")
    expect read_file("feb/completed.txt") is some(text) and text.starts_with(departure_completed)
    expect run_command("in out done --out mar") == stopped(2, "declaration OUT-1 is given twice")
  })
}

test "W lines from an earlier run come back just as they were written" with scenarios {
  with_tool(() => {
    annotated = departure_completed.replace(
      "   50.00 IN-2                1",
      "00050.00 IN-2             0001 Filed 7 Jan",
    )
    expect annotated != departure_completed
    write_file("done", annotated)
    expect run_command("in done --out feb").exit_code == 0
    expect read_file("feb/completed.txt") == annotated

    // A new innermost unit changes how the stock is counted, but not what was filed.
    write_file("packs", "pack TEA BOX = 0.25 KG\n")
    expect run_command("in done -r packs --out mar").exit_code == 0
    expect read_file("mar/completed.txt") == annotated
    expect saved("mar", "statement").contains("TEA      IN      KG       1.875       150.00")
  })
}

test "a corrected refusal names the later declaration that has its goods" with scenarios {
  corrected = outgoing("O1", "2027-01-10", ["1 TEA IN 10 BOX"])
  later = outgoing("O2", "2027-02-10", ["1 TEA IN 10 BOX"])
  reason =
    "item 1: needs 10 BOX of TEA from IN, and is 10 BOX short; O2 of 2027-02-10 has taken some"
  with_tool(() => {
    write_file("in", ten_boxes() + incoming("I2", "2027-02-01", ["1 TEA IN 10 BOX 200.00"]))
    write_file("out", corrected.replace("TEA", "TAE") + later)
    expect run_command("in out -o a").exit_code == 1

    write_file("out", corrected)
    expect run_command("in a/completed.txt out -o b")
      == printed(1, "refused O1, {reason}\n0 completed, 1 refused, 1 kept from before")
    expect saved("b", "refused") == "# {reason}\n{corrected}"

    // Without its W lines, O2 takes February's line.
    write_file("later", later)
    expect run_command("in later b/refused.txt -o c") == printed(0, "2 completed, 0 refused")
  })
}

test "a refusal names the first later declaration to take what it could have had" with scenarios {
  with_tool(() => {
    expect run_with("", [
      incoming("I1", "2027-01-05", ["1 TEA IN 10 BOX 100.00", "2 MUG CN 5 PCS 50.00"]),
      incoming("I2", "2027-02-01", ["1 TEA IN 10 BOX 200.00"]),
      filed("O0", "2027-01-06", ["1 TEA IN 1 BOX 10.00 I1 1"]),
      filed("O3", "2027-02-05", ["1 TEA IN 2 BOX 40.00 I2 1"]),
      filed("O4", "2027-02-12", ["1 TEA IN 4 BOX 40.00 I1 1"]),
      filed("O5", "2027-02-10", ["1 TEA IN 5 BOX 50.00 I1 1"]),
      outgoing("O1", "2027-01-10", ["1 TEA IN 9 BOX"]),
      outgoing("O2", "2027-01-11", ["1 MUG CN 6 PCS"]),
      outgoing("O6", "2027-02-02", ["1 TEA IN 10 BOX - I2 1"]),
      outgoing("O7", "2027-02-20", ["1 TEA IN 9 BOX"]),
    ])
      == printed(1, """
        refused O1, item 1: needs 9 BOX of TEA from IN, and is 9 BOX short; O5 of 2027-02-10 has taken some
        refused O2, item 1: needs 6 PCS of MUG from CN, and is 1 PCS short
        refused O6, item 1: needs 10 BOX from I2 item 1, which has 8 BOX left; O3 of 2027-02-05 has taken some
        refused O7, item 1: needs 9 BOX of TEA from IN, and is 1 BOX short
        0 completed, 4 refused, 4 kept from before
        """)
  })
}

test "on one day, numbers say who's later, and each shortage is looked at" with scenarios {
  with_tool(() => {
    expect run_with("kit GIFT SET = 9 BOX TEA IN", [
      ten_boxes(),
      filed("A", "2027-01-05", ["1 TEA IN 1 BOX 10.00 I1 1"]),
      filed("D", "2027-01-05", ["1 TEA IN 1 BOX 10.00 I1 1"]),
      filed("C", "2027-01-05", ["1 TEA IN 1 BOX 10.00 I1 1"]),
      outgoing("B", "2027-01-05", ["1 TEA IN 1 KG", "2 GIFT AE 2 SET", "3 TEA LK 1 BOX"]),
    ])
      == printed(1, """
        refused B, item 1: I1 item 1 is in BOX, which no recipe converts to or from KG
        refused B, item 2: needs 18 BOX of TEA from IN, and is 11 BOX short; C of 2027-01-05 has taken some
        refused B, item 3: needs 1 BOX of TEA from LK, and is 1 BOX short
        0 completed, 1 refused, 3 kept from before
        """)
  })
}

test "a declaration that's left for later is named too" with scenarios {
  given = ten_boxes()
    + filed("O2", "2027-02-10", ["1 TEA IN 10 BOX 100.00 I1 1"])
    + outgoing("O1", "2027-01-10", ["1 TEA IN 4 BOX"])
  with_tool(() => {
    expect run_with(shrinking, [given], until: "2027-01-31") == printed(1, """
      refused O1, item 1: needs 4 BOX of TEA from IN, and is 4 BOX short; O2 of 2027-02-10 has taken some
      0 completed, 1 refused, 1 left for later
      """)
  })
}

test "a refusal for units is completed, unchanged, once the older line has left" with scenarios {
  came = incoming("I1", "2027-01-02", ["1 TEA IN 2 SACK 80.00"])
    + incoming("I2", "2027-01-05", ["1 TEA IN 10 BOX 100.00"])
  with_tool(() => {
    expect run_with("", [
      came,
      outgoing("O1", "2027-01-10", ["1 TEA IN 1 BOX"]),
      outgoing("O2", "2027-01-20", ["1 TEA IN 2 SACK", "2 TEA IN 1 BOX"]),
    ])
      == printed(1, """
        refused O1, item 1: I1 item 1 is in SACK, which no recipe converts to or from BOX
        1 completed, 1 refused
        """)

    write_file("in", came)
    expect run_command("in results/completed.txt results/refused.txt --out second")
      == printed(0, "1 completed, 0 refused, 1 kept from before")
  })
}

test "a value that's corrected to less than was written off stops the run" with scenarios {
  fault = "I1 item 1 would be written off for more than it brought in"
  with_tool(() => {
    expect run_with("", [
      incoming("I1", "2027-01-05", ["1 TEA IN 10 BOX 99.99"]),
      filed("O1", "2027-01-10", ["1 TEA IN 10 BOX 100.00 I1 1"]),
    ]) == stopped(2, "the W lines of O1 can't stand: {fault}")
  })
}
