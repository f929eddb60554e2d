// Runs the real main on a simulated machine. The tests here are of the main job. Those in tests/
// take one subject each, and share this file's helpers.
import random
import server/scenarios { CommandResult, read_file, run_command, write_file }
import ./tests/model { Expected, World }
import ./tests/samples { incoming, outgoing }

pub const arrivals = """
  H IN-1             IN  2027-01-02 AE-1001
  I    1 TEA              IN              10 BOX             100.00                       Assam
  I    2 MUG              CN               6 PCS              30.00
  H IN-2             IN  2027-01-05 AE-1001
  I    1 TEA              IN              10 BOX             200.00

  """

pub const departure = """
  H OUT-1            OUT 2027-01-06 AE-1001      By sea
  C MSKU1234565 40HC
  I    1 TEA              IN            12.5 BOX             450.00                       شاي
  I    2 MUG              CN               2 PCS                    IN-1                2

  """

pub const departure_completed = """
  H OUT-1            OUT 2027-01-06 AE-1001      By sea
  I    1 TEA              IN            12.5 BOX             450.00                       شاي
  W    1 TEA              IN              10 BOX             100.00 IN-1                1
  W    1 TEA              IN             2.5 BOX              50.00 IN-2                1
  I    2 MUG              CN               2 PCS                    IN-1                2
  W    2 MUG              CN               2 PCS              10.00 IN-1                2
  C MSKU1234565 40HC

  """

const remaining = """
  Stock of trader AE-1001, after the declarations up to 2027-01-06

  WHAT SHOULD REMAIN

  Product  Origin  Unit  Quantity  Value (AED)
  MUG      CN      PCS          4        20.00
  TEA      IN      BOX        7.5       150.00

  BY INCOMING LINE

  Declaration  Item  Arrived     Product  Origin  Unit  In  Out  Left  Value in  Value out  Value left
  IN-1            1  2027-01-02  TEA      IN      BOX   10   10     0    100.00     100.00        0.00
  IN-1            2  2027-01-02  MUG      CN      PCS    6    2     4     30.00      10.00       20.00
  IN-2            1  2027-01-05  TEA      IN      BOX   10  2.5   7.5    200.00      50.00      150.00

  """

pub const refused_heading = "\nREFUSED, AND NOT WRITTEN OFF ABOVE\n\n"

pub const warnings_heading = "\nWARNINGS\n\n"

// The machine starts with `arrivals` in the file "in", and `departure` in "out".
pub fn with_tool(scene: fn()) {
  scenarios.run(main, autostart: false, files: [("in", arrivals), ("out", departure)], scene)
}

// Runs the command on these recipes and declarations.
pub fn run_with(
  recipes: Str,
  given: [Text],
  until: Str? = none,
  folder: Str = "results",
) -> CommandResult {
  write_file("d.txt", given.join(""))
  write_file("r.txt", recipes + "\n")
  option = if until is some(day) { " --until {day}" } else { "" }
  run_command("d.txt --recipes r.txt{option} --out {folder}")
}

// The result of a run that finishes.
pub fn printed(exit_code: Int, lines: Str) -> CommandResult {
  CommandResult { exit_code, stdout: lines + "\n" }
}

pub fn stopped(exit_code: Int, message: Str) -> CommandResult {
  CommandResult { exit_code, stderr: "freezone: {message}\n" }
}

pub fn saved(folder: Str, name: Str) -> Text {
  read_file("{folder}/{name}.txt") else panic("the run saves this file")
}

test "a declaration comes back with its write-offs" with scenarios {
  with_tool(() => {
    expect run_command("out in --out jan") == printed(0, "1 completed, 0 refused")
    expect read_file("jan/completed.txt") == departure_completed
    expect read_file("jan/refused.txt") == ""
    expect read_file("jan/statement.txt") == remaining
  })
}

test "a refused declaration is set aside, and can be given again" with scenarios {
  with_tool(() => {
    mugs = outgoing("OUT-2", "2027-01-07", ["1 MUG CN 5 PCS"])
    reason = "item 1: needs 5 PCS of MUG from CN, and is 1 PCS short"
    write_file("mugs", mugs)
    expect run_command("in out mugs --out jan")
      == printed(1, "refused OUT-2, {reason}\n1 completed, 1 refused")
    expect read_file("jan/completed.txt") == departure_completed
    expect read_file("jan/refused.txt") == "# {reason}\n{mugs}"
    expect read_file("jan/statement.txt")
      == remaining + refused_heading + "Declaration  Date\nOUT-2        2027-01-07\n"

    write_file("late", incoming("IN-3", "2027-01-07", ["1 MUG CN 1 PCS 5"]))
    expect run_command("in late out jan/refused.txt --out again")
      == printed(0, "2 completed, 0 refused")
  })
}

test "the statement lists a refusal once, however many reasons it has" with scenarios {
  with_tool(() => {
    write_file(
      "more",
      outgoing("A", "2027-01-08", ["1 MUG CN 5 PCS", "2 JAM FR 1 JAR"])
        + outgoing("OUT-2027-0000002", "2027-01-01", ["1 TEA IN 1 BOX"]),
    )
    expect run_command("in out more -o jan").exit_code == 1
    expect saved("jan", "statement") == remaining + refused_heading + """
      Declaration       Date
      OUT-2027-0000002  2027-01-01
      A                 2027-01-08

      """
  })
}

// Reads a run's files back into the model's form.
fn written(folder: Str) -> Expected {
  var found = Expected {}, number = ""
  for line in saved(folder, "completed").lines() {
    words = line.words().list()
    if words[0] == "H" { number = words[1] }
    if words[0] == "W" { found.write_offs.push("{number} {words.join(" ")}") }
  }

  for line in saved(folder, "refused").lines() {
    if line.starts_with("H") { found.refused.push(line.words().list()[1]) }
  }

  for line in saved(folder, "statement").lines() {
    row = line.words().list().join(" ").replace(",", "")
    if row.starts_with("OUT-") { found.statement_refusals.push(row) }
    if row.starts_with("IN-") { found.statement_rows.push(row) }
    if row.starts_with("P") and not row.starts_with("Product") { found.statement_totals.push(row) }
  }

  Expected {
    ..found,
    write_offs: found.write_offs.sorted(),
    statement_rows: found.statement_rows.sorted(),
  }
}

// Returns the warnings that a run printed, which have to be just those that its statement ends
// with.
fn warned(result: CommandResult, folder: Str) -> List<Text> {
  warnings = result.stdout.lines().filter(line => line.starts_with("warning")).map(line => "{line}")
  expect (saved(folder, "statement").cut_text(warnings_heading).1 else "no heading")
    == if warnings.is_empty() { "no heading" } else { warnings.join("\n") + "\n" }
  warnings
}

// Each reason is the same on the screen and in refused.txt, and names whoever the model does.
fn check_reasons(world: World, given_before: Int, result: CommandResult, folder: Str) {
  var comments = List<Text>()
  for line in result.stdout.lines() {
    (number, some(reason)) = (line.strip_prefix("refused ") else continue).cut_text(", ")
      else panic("a reason follows the number")
    expect reason == world.with_taker(given_before, number, reason)
    comments.push("# {reason}")
  }

  expect saved(folder, "refused").lines().filter(line => line.starts_with("#")).join("\n")
    == comments.join("\n")
}

test "what's written agrees with a model that counts piece by piece" (seed: u32) with scenarios {
  world = World.new(seed, is_dated: each(false, true))
  expected = world.expected([9])
  with_tool(() => {
    write_file("recipes", world.recipes_text())
    write_file("all", world.outgoing_text() + world.incoming_text())
    result = run_command("all -r recipes -o jan")
    expect result.exit_code == min(expected.refused.size, 1)
    expect warned(result, "jan") == world.size_warnings([9])
    expect written("jan") == expected
    check_reasons(world, 0, result, "jan")
  })
}

test "a later run changes no earlier write-off, and its own stand too" (seed: u32) with scenarios {
  world = World.new(seed, is_dated: each(false, true))
  with_tool(() => {
    write_file("recipes", world.recipes_text())
    write_file("in", world.incoming_text())
    write_file("first", world.outgoing_text(0, 5))
    write_file("second", world.outgoing_text(5, 9))
    expect run_command("in first -r recipes -o a").stderr == ""
    second = run_command("in a/completed.txt a/refused.txt second -r recipes -o b")
    expect second.stderr == "" and warned(second, "b") == world.size_warnings([5, 9])
    expect written("b") == world.expected([5, 9])
    check_reasons(world, 5, second, "b")
    expect saved("b", "completed").starts_with(saved("a", "completed"))
    expect run_command("in b/completed.txt -r recipes -o c").exit_code == 0
    expect written("c").write_offs == written("b").write_offs

    // This run isn't given the refused declarations, and matches none, so its statement has only
    // the stock.
    expect saved("c", "statement")
      == saved("b", "statement").cut_text(warnings_heading).0.cut_text(refused_heading).0
  })
}

test "a run up to any day agrees with the model, even after a run that went past it" (seed: u32)
    with scenarios {
  world = World.new(seed, is_dated: true)
  (day, given_before) = (1 + Int(seed) % 7, each(0, 5))
  expected = world.expected([given_before, 9], day)
  with_tool(() => {
    write_file("recipes", world.recipes_text())
    write_file("in", world.incoming_text())
    write_file("first", world.outgoing_text(0, given_before))
    write_file("second", world.outgoing_text(given_before, 9))
    expect run_command("in first -r recipes -o a").stderr == ""
    result =
      run_command("in a/completed.txt a/refused.txt second -r recipes --until 2027-01-0{day} -o b")
    expect result.exit_code == min(expected.refused.size, 1)
    expect warned(result, "b") == world.size_warnings([given_before, 9], day)
    expect result.stdout.lines().last() == world.summary([given_before, 9], day)
    expect written("b") == expected
    check_reasons(world, given_before, result, "b")
    expect saved("b", "completed").starts_with(saved("a", "completed"))
  })
}

// The number of each declaration in the files that a run saved for the next one.
fn numbers_saved(folder: Str) -> List<Text> {
  text =
    ["completed", "refused", "later"].map(name => read_file("{folder}/{name}.txt") else "").join("")
  text.lines()
    .filter(line => line.starts_with("H"))
    .map(line => "{line.words().list()[1]}")
    .sorted()
}

test "whichever days are chosen, the saved files carry each declaration once" (seed: u32)
    with scenarios {
  world = World.new(seed, is_dated: true)
  var rng = random.new(seed)
  with_tool(() => {
    write_file("recipes", world.recipes_text())
    write_file("in", world.incoming_text())
    write_file("out", world.outgoing_text())
    var given = "out"
    for folder in ["a", "b", "c"] {
      until = if rng.below(4) == 0 { "" } else { " --until 2027-01-0{1 + rng.below(7)}" }
      expect run_command("in {given} -r recipes{until} -o {folder}").stderr == ""
      expect numbers_saved(folder) == List.filled_by(9, at => "OUT-{at}")
      given = "{folder}/completed.txt {folder}/refused.txt"
      if until != "" { given.add(" {folder}/later.txt") }
    }
  })
}

// The declarations in a results file that are dated before a day, with their W lines and reasons.
fn dated_before(day: Int, text: Str) -> Text {
  lines = text.lines()
  var end = lines.find_where(
    line => line.starts_with("H") and line.words().list()[3] >= "2027-01-0{day}"
  ) else return text
  while end > 0 and lines[end - 1].starts_with("#") { end -= 1 }
  lines[..end].map(line => "{line}\n").join("")
}

test "later recipes change no letter of an earlier declaration's results" (seed: u32)
    with scenarios {
  world = World.new(seed, is_dated: true)
  day = 3 + Int(seed) % 5
  with_tool(() => {
    write_file("fewer", world.as_before(day).recipes_text())
    write_file("recipes", world.recipes_text())
    write_file("in", world.incoming_text())
    write_file("out", world.outgoing_text())
    expect run_command("in out -r fewer -o a").stderr == ""
    expect run_command("in out -r recipes -o b").stderr == ""
    for name in ["completed", "refused"] {
      expect dated_before(day, saved("a", name)) == dated_before(day, saved("b", name))
    }

    // Nor does it matter if those were completed before the recipes were added.
    write_file("done", dated_before(day, saved("a", "completed")))
    expect run_command("in done -r recipes -o c").exit_code == 0
    expect saved("c", "completed") == dated_before(day, saved("b", "completed"))
  })
}

test "--until changes no letter of the results of the declarations up to that day" (seed: u32)
    with scenarios {
  world = World.new(seed, is_dated: true)
  day = 1 + Int(seed) % 7
  with_tool(() => {
    write_file("recipes", world.recipes_text())
    write_file("all", world.outgoing_text() + world.incoming_text())
    expect run_command("all -r recipes -o a").stderr == ""
    expect run_command("all -r recipes --until 2027-01-0{day} -o b").stderr == ""
    for name in ["completed", "refused"] {
      expect saved("b", name) == dated_before(day + 1, saved("a", name))
    }
  })
}

test "after values are corrected, the warnings are the model's" (seed: u32) with scenarios {
  world = World.new(seed)
  corrected = world.corrected(seed)
  with_tool(() => {
    write_file("recipes", world.recipes_text())
    write_file("all", world.outgoing_text() + world.incoming_text())
    expect not run_command("all -r recipes -o a").stdout.contains("warning")

    write_file("in", corrected.incoming_text())
    result = run_command("in a/completed.txt -r recipes -o b")
    lines = result.stdout.lines()
    expect result.exit_code == 0
    expect lines[..lines.size - 1].join("\n") == world.warnings(corrected).join("\n")
    expect warned(result, "b") == world.warnings(corrected)
    expect saved("b", "completed") == saved("a", "completed")

    day = 1 + Int(seed) % 7
    expect warned(run_command("in a/completed.txt -r recipes --until 2027-01-0{day} -o c"), "c")
      == world.warnings(corrected, day)
    expect saved("c", "completed") == saved("a", "completed")
  })
}
