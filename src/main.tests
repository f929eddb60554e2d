// Runs the real main on a simulated machine. The tests here are of the main job. Those in tests/
// take one subject each, and share this file's helpers.
import server/scenarios { CommandResult, read_file, run_command, write_file }
import ./tests/samples { incoming, outgoing }

pub const arrivals = """
  H IN-1             IN  2027-01-02 AE-1001
  I    1 TEA              IN              10 BOX             100.00                       Assam
  I    2 MUG              CN               6 PCS              30.00
  H IN-2             IN  2027-01-05 AE-1001
  I    1 TEA              IN              10 BOX             200.00

  """

pub const departure = """
  H OUT-1            OUT 2027-01-06 AE-1001      By sea
  C MSKU1234565 40HC
  I    1 TEA              IN            12.5 BOX             450.00                       شاي
  I    2 MUG              CN               2 PCS                    IN-1                2

  """

pub const departure_completed = """
  H OUT-1            OUT 2027-01-06 AE-1001      By sea
  I    1 TEA              IN            12.5 BOX             450.00                       شاي
  W    1 TEA              IN              10 BOX             100.00 IN-1                1
  W    1 TEA              IN             2.5 BOX              50.00 IN-2                1
  I    2 MUG              CN               2 PCS                    IN-1                2
  W    2 MUG              CN               2 PCS              10.00 IN-1                2
  C MSKU1234565 40HC

  """

const remaining = """
  Stock of trader AE-1001, after the declarations up to 2027-01-06

  WHAT SHOULD REMAIN

  Product  Origin  Unit  Quantity  Value (AED)
  MUG      CN      PCS          4        20.00
  TEA      IN      BOX        7.5       150.00

  BY INCOMING LINE

  Declaration  Item  Arrived     Product  Origin  Unit  In  Out  Left  Value in  Value out  Value left
  IN-1            1  2027-01-02  TEA      IN      BOX   10   10     0    100.00     100.00        0.00
  IN-1            2  2027-01-02  MUG      CN      PCS    6    2     4     30.00      10.00       20.00
  IN-2            1  2027-01-05  TEA      IN      BOX   10  2.5   7.5    200.00      50.00      150.00

  """

pub const refused_heading = "\nREFUSED, AND NOT WRITTEN OFF ABOVE\n\n"

pub const warnings_heading = "\nWARNINGS\n\n"

// The machine starts with `arrivals` in the file "in", and `departure` in "out".
pub fn with_tool(scene: fn()) {
  scenarios.run(main, autostart: false, files: [("in", arrivals), ("out", departure)], scene)
}

// Runs the command on these recipes and declarations.
pub fn run_with(
  recipes: Str,
  given: [Text],
  until: Str? = none,
  folder: Str = "results",
) -> CommandResult {
  write_file("d.txt", given.join(""))
  write_file("r.txt", recipes + "\n")
  option = if until is some(day) { " --until {day}" } else { "" }
  run_command("d.txt --recipes r.txt{option} --out {folder}")
}

// The result of a run that finishes.
pub fn printed(exit_code: Int, lines: Str) -> CommandResult {
  CommandResult { exit_code, stdout: lines + "\n" }
}

pub fn stopped(exit_code: Int, message: Str) -> CommandResult {
  CommandResult { exit_code, stderr: "freezone: {message}\n" }
}

pub fn saved(folder: Str, name: Str) -> Text {
  read_file("{folder}/{name}.txt") else panic("the run saves this file")
}

test "a declaration comes back with its write-offs" with scenarios {
  with_tool(() => {
    expect run_command("out in --out jan") == printed(0, "1 completed, 0 refused")
    expect read_file("jan/completed.txt") == departure_completed
    expect read_file("jan/refused.txt") == ""
    expect read_file("jan/statement.txt") == remaining
  })
}

test "a refused declaration is set aside, and can be given again" with scenarios {
  with_tool(() => {
    mugs = outgoing("OUT-2", "2027-01-07", ["1 MUG CN 5 PCS"])
    reason = "item 1: needs 5 PCS of MUG from CN, and is 1 PCS short"
    write_file("mugs", mugs)
    expect run_command("in out mugs --out jan")
      == printed(1, "refused OUT-2, {reason}\n1 completed, 1 refused")
    expect read_file("jan/completed.txt") == departure_completed
    expect read_file("jan/refused.txt") == "# {reason}\n{mugs}"
    expect read_file("jan/statement.txt")
      == remaining + refused_heading + "Declaration  Date\nOUT-2        2027-01-07\n"

    write_file("late", incoming("IN-3", "2027-01-07", ["1 MUG CN 1 PCS 5"]))
    expect run_command("in late out jan/refused.txt --out again")
      == printed(0, "2 completed, 0 refused")
  })
}

test "the statement lists a refusal once, however many reasons it has" with scenarios {
  with_tool(() => {
    write_file(
      "more",
      outgoing("A", "2027-01-08", ["1 MUG CN 5 PCS", "2 JAM FR 1 JAR"])
        + outgoing("OUT-2027-0000002", "2027-01-01", ["1 TEA IN 1 BOX"]),
    )
    expect run_command("in out more -o jan").exit_code == 1
    expect saved("jan", "statement") == remaining + refused_heading + """
      Declaration       Date
      OUT-2027-0000002  2027-01-01
      A                 2027-01-08

      """
  })
}

test "items that name a line are served first, and their reasons come first" with scenarios {
  with_tool(() => {
    expect run_with("", [
      incoming("I1", "2027-01-05", ["1 TEA IN 10 BOX 100.00", "2 TEA LK 10 BOX 150.00"]),
      incoming("I2", "2027-01-06", ["1 TEA IN 10 BOX 200.00"]),
      outgoing("O1", "2027-01-10", [
        "1 MUG CN 1 PCS",
        "2 TEA IN 1 BOX - I1 2",
        "3 TEA IN 1 BOX - I1 3",
        "4 TEA IN 1 KG - I1 1",
        "5 TEA IN 10 BOX - I1 1",
      ]),
      outgoing("O2", "2027-01-11", ["1 TEA IN 10 BOX", "2 TEA IN 10 BOX - I1 1"]),
    ])
      == printed(1, """
        refused O1, item 2: I1 item 2 is TEA from LK, not TEA from IN
        refused O1, item 3: there is no incoming line I1 item 3
        refused O1, item 4: I1 item 1 is in BOX, which no recipe converts to or from KG
        refused O1, item 1: needs 1 PCS of MUG from CN, and is 1 PCS short
        1 completed, 1 refused
        """)
    expect run_command("d.txt --out results")
      == stopped(3, "couldn't save results: it already exists")
  })
}

test "I10 is older than I9, and a line isn't kept for a later one that names it" with scenarios {
  came = incoming("I9", "2027-01-05", ["1 TEA IN 10 BOX 100.00"])
    + incoming("I10", "2027-01-05", ["1 TEA IN 10 BOX 200.00"])
  with_tool(() => {
    write_file("in", "\u{feff}" + came.replace("\n", "\r\n"))
    write_file(
      "out",
      outgoing("O2", "2027-01-05", ["1 TEA IN 10 BOX - I10 1"])
        + outgoing("O1", "2027-01-05", ["1 TEA IN 4 BOX"]),
    )
    expect run_command("in out --out jan") == printed(1, """
      refused O2, item 1: needs 10 BOX from I10 item 1, which has 6 BOX left
      1 completed, 1 refused
      """)
  })
}

test "what's left after the ready-made kits has to convert exactly too" with scenarios {
  with_tool(() => {
    expect run_with("kit BLEND KG = 0.625 KG TEA", [
      incoming("I1", "2027-01-05", ["1 TEA IN 100 KG 1000.00", "2 TEA LK 6 KG 90.00"]),
      incoming("I2", "2027-02-01", ["1 BLEND IN 0.5 KG 8.00"]),
      outgoing("O1", "2027-01-10", ["1 BLEND IN 10 KG"]),
      outgoing("O2", "2027-01-11", ["1 BLEND LK 10 KG"]),
      outgoing("O3", "2027-02-10", ["1 BLEND IN 10 KG"]),
    ])
      == printed(1, """
        refused O2, item 1: needs 6.25 KG of TEA from LK, and is 0.25 KG short
        refused O3, item 1: 9.5 KG of BLEND, at 0.625 KG each, has more than three decimals
        1 completed, 2 refused
        """)
  })
}
