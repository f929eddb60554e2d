// Runs on generated histories, compared with the model and with each other.
import random
import server/scenarios { CommandResult, read_file, run_command, write_file }
import /src/main { refused_heading, saved, warnings_heading, with_tool }
import ./model { Expected, World, all_departures, last_day }

// Reads a run's files back into the model's form.
fn written(folder: Str) -> Expected {
  var found = Expected {}, number = ""
  for line in saved(folder, "completed").lines() {
    words = line.words().list()
    if words[0] == "H" { number = words[1] }
    if words[0] == "W" { found.write_offs.push("{number} {words.join(" ")}") }
  }

  for line in saved(folder, "refused").lines() {
    if line.starts_with("H") { found.refused.push(line.words().list()[1]) }
  }

  for line in saved(folder, "statement").lines() {
    row = line.words().list().join(" ").replace(",", "")
    if row.starts_with("OUT-") { found.statement_refusals.push(row) }
    if row.starts_with("IN-") { found.statement_rows.push(row) }
    if row.starts_with("P") and not row.starts_with("Product") { found.statement_totals.push(row) }
  }

  Expected {
    ..found,
    write_offs: found.write_offs.sorted(),
    statement_rows: found.statement_rows.sorted(),
  }
}

// Returns the warnings that a run printed, which have to be just those that its statement ends
// with.
fn warned(result: CommandResult, folder: Str) -> List<Text> {
  warnings = result.stdout.lines().filter(line => line.starts_with("warning")).map(line => "{line}")
  expect (saved(folder, "statement").cut_text(warnings_heading).1 else "no heading")
    == if warnings.is_empty() { "no heading" } else { warnings.join("\n") + "\n" }
  warnings
}

// Each reason is the same on the screen and in refused.txt, and names whoever the model does.
fn check_reasons(world: World, given_before: Int, result: CommandResult, folder: Str) {
  var comments = List<Text>()
  for line in result.stdout.lines() {
    (number, some(reason)) = (line.strip_prefix("refused ") else continue).cut_text(", ")
      else panic("a reason follows the number")
    expect reason == world.with_taker(given_before, number, reason)
    comments.push("# {reason}")
  }

  expect saved(folder, "refused").lines().filter(line => line.starts_with("#")).join("\n")
    == comments.join("\n")
}

// The number of each declaration in the files that a run saved for the next one.
fn numbers_saved(folder: Str) -> List<Text> {
  text =
    ["completed", "refused", "later"].map(name => read_file("{folder}/{name}.txt") else "").join("")
  text.lines()
    .filter(line => line.starts_with("H"))
    .map(line => "{line.words().list()[1]}")
    .sorted()
}

// The declarations in a results file that are dated before a day, with their W lines and reasons.
fn dated_before(day: Int, text: Str) -> Text {
  lines = text.lines()
  var end = lines.find_where(
    line => line.starts_with("H") and line.words().list()[3] >= "2027-01-0{day}"
  ) else return text
  while end > 0 and lines[end - 1].starts_with("#") { end -= 1 }
  lines[..end].map(line => "{line}\n").join("")
}

test "what's written agrees with a model that counts piece by piece" (seed: u32) with scenarios {
  world = World.new(seed, is_dated: each(false, true))
  expected = world.expected([all_departures])
  with_tool(() => {
    write_file("recipes", world.recipes_text())
    write_file("all", world.outgoing_text() + world.incoming_text())
    result = run_command("all -r recipes -o jan")
    expect result.exit_code == min(expected.refused.size, 1)
    expect warned(result, "jan") == world.size_warnings([all_departures])
    expect written("jan") == expected
    check_reasons(world, 0, result, "jan")
  })
}

test "a later run changes no earlier write-off, and its own stand too" (seed: u32) with scenarios {
  world = World.new(seed, is_dated: each(false, true))
  with_tool(() => {
    write_file("recipes", world.recipes_text())
    write_file("in", world.incoming_text())
    write_file("first", world.outgoing_text(0, 5))
    write_file("second", world.outgoing_text(5, all_departures))
    expect run_command("in first -r recipes -o a").stderr == ""
    second = run_command("in a/completed.txt a/refused.txt second -r recipes -o b")
    expect second.stderr == "" and warned(second, "b") == world.size_warnings([5, all_departures])
    expect written("b") == world.expected([5, all_departures])
    check_reasons(world, 5, second, "b")
    expect saved("b", "completed").starts_with(saved("a", "completed"))
    expect run_command("in b/completed.txt -r recipes -o c").exit_code == 0
    expect written("c").write_offs == written("b").write_offs

    // This run isn't given the refused declarations, and matches none, so its statement has only
    // the stock.
    expect saved("c", "statement")
      == saved("b", "statement").cut_text(warnings_heading).0.cut_text(refused_heading).0
  })
}

test "a run up to any day agrees with the model, even after a run that went past it" (seed: u32)
    with scenarios {
  world = World.new(seed, is_dated: true)
  (day, given_before) = (1 + Int(seed) % last_day, each(0, 5))
  expected = world.expected([given_before, all_departures], day)
  with_tool(() => {
    write_file("recipes", world.recipes_text())
    write_file("in", world.incoming_text())
    write_file("first", world.outgoing_text(0, given_before))
    write_file("second", world.outgoing_text(given_before, all_departures))
    expect run_command("in first -r recipes -o a").stderr == ""
    result =
      run_command("in a/completed.txt a/refused.txt second -r recipes --until 2027-01-0{day} -o b")
    expect result.exit_code == min(expected.refused.size, 1)
    expect warned(result, "b") == world.size_warnings([given_before, all_departures], day)
    expect result.stdout.lines().last() == world.summary([given_before, all_departures], day)
    expect written("b") == expected
    check_reasons(world, given_before, result, "b")
    expect saved("b", "completed").starts_with(saved("a", "completed"))
  })
}

test "after values are corrected, the warnings are the model's" (seed: u32) with scenarios {
  world = World.new(seed)
  corrected = world.corrected(seed)
  with_tool(() => {
    write_file("recipes", world.recipes_text())
    write_file("all", world.outgoing_text() + world.incoming_text())
    expect not run_command("all -r recipes -o a").stdout.contains("warning")

    write_file("in", corrected.incoming_text())
    result = run_command("in a/completed.txt -r recipes -o b")
    lines = result.stdout.lines()
    expect result.exit_code == 0
    expect lines[..lines.size - 1].join("\n") == world.value_warnings(corrected).join("\n")
    expect warned(result, "b") == world.value_warnings(corrected)
    expect saved("b", "completed") == saved("a", "completed")

    day = 1 + Int(seed) % last_day
    expect warned(run_command("in a/completed.txt -r recipes --until 2027-01-0{day} -o c"), "c")
      == world.value_warnings(corrected, day)
    expect saved("c", "completed") == saved("a", "completed")
  })
}

test "whichever days are chosen, the saved files carry each declaration once" (seed: u32)
    with scenarios {
  world = World.new(seed, is_dated: true)
  var rng = random.new(seed)
  with_tool(() => {
    write_file("recipes", world.recipes_text())
    write_file("in", world.incoming_text())
    write_file("out", world.outgoing_text())
    var given = "out"
    for folder in ["a", "b", "c"] {
      until = if rng.below(4) == 0 { "" } else { " --until 2027-01-0{1 + rng.below(last_day)}" }
      expect run_command("in {given} -r recipes{until} -o {folder}").stderr == ""
      expect numbers_saved(folder) == List.filled_by(all_departures, at => "OUT-{at}")
      given = "{folder}/completed.txt {folder}/refused.txt"
      if until != "" { given.add(" {folder}/later.txt") }
    }
  })
}

test "later recipes change no letter of an earlier declaration's results" (seed: u32)
    with scenarios {
  world = World.new(seed, is_dated: true)
  day = 3 + Int(seed) % 5
  with_tool(() => {
    write_file("fewer", world.as_before(day).recipes_text())
    write_file("recipes", world.recipes_text())
    write_file("in", world.incoming_text())
    write_file("out", world.outgoing_text())
    expect run_command("in out -r fewer -o a").stderr == ""
    expect run_command("in out -r recipes -o b").stderr == ""
    for name in ["completed", "refused"] {
      expect dated_before(day, saved("a", name)) == dated_before(day, saved("b", name))
    }

    // Nor does it matter if those were completed before the recipes were added.
    write_file("done", dated_before(day, saved("a", "completed")))
    expect run_command("in done -r recipes -o c").exit_code == 0
    expect saved("c", "completed") == dated_before(day, saved("b", "completed"))
  })
}

test "--until changes no letter of the results of the declarations up to that day" (seed: u32)
    with scenarios {
  world = World.new(seed, is_dated: true)
  day = 1 + Int(seed) % last_day
  with_tool(() => {
    write_file("recipes", world.recipes_text())
    write_file("all", world.outgoing_text() + world.incoming_text())
    expect run_command("all -r recipes -o a").stderr == ""
    expect run_command("all -r recipes --until 2027-01-0{day} -o b").stderr == ""
    for name in ["completed", "refused"] {
      expect saved("b", name) == dated_before(day + 1, saved("a", name))
    }
  })
}
