// freezone FILE... [--recipes FILE] [--until DATE] --out FOLDER
//
// The only module that touches files. It reads the input, and saves the results as one new folder.
import cli
import file_trees
import io
import system
import time { Date }
import ./declarations { Declaration }
import ./matching { Counts, Outcome }
import ./recipes { RecipeBook }
import ./report
import ./statement
import ./warnings

// Writes off outgoing customs declarations against the incoming lines that they came from.
data Options {
  files: Files,        // incoming, outgoing and completed declarations, in any order
  recipes: cli.File?,  // the trader's packing recipes
  until: Date?,        // leave the declarations after this day, as YYYY-MM-DD, for later
  out: cli.File,       // a new folder for the results
}

type Files = List<cli.File> where it.size > 0, "name at least one file of declarations"

Options is cli.Cli {
  files as "FILE", recipes as "-r --recipes FILE", until as "--until DATE", out as "-o --out FOLDER"
}

type Failure = bad_input(Text) | not_saved(Text) | not_printed(Text)

// No results are saved from a file that ends inside a line, and there's no other way to read one.
claim before save(_, _, _) {
  every io.read(_, _) returned contents { ends_between_lines(contents) }
}

claim never uses files except [io.read, save]

spec fn ends_between_lines(contents: [u8]) -> Bool {
  contents.is_empty() or contents == "\u{feff}".bytes or contents.last() == '\n'
}

// The ending is checked before the text is decoded, since a cut may fall inside a character.
fn read_text(file: cli.File) -> Text {
  contents = io.read(file.path()) catch e { fail Failure.bad_input(e.unquoted()) }
  not_utf8 = Failure.bad_input(io.error(file.path(), :not_utf8).unquoted())

  // A whole file in Windows's UTF-16 has a zero after its last LF, and would be called cut short.
  if contents.starts_with([0xff, 0xfe]) { fail not_utf8 }

  bytes = contents.strip_prefix("\u{feff}") else contents[..]
  if bytes.last() is some(last) and last != '\n' {
    line = bytes.count(byte => byte == '\n') + 1
    fail Failure.bad_input(
      "{file.text()}:{line}: the file may be cut short, since this line doesn't end in "
        + "LF or CR LF. If it's whole, add a line ending"
    )
  }

  bytes.utf8() else fail not_utf8
}

fn read_declarations(files: [cli.File]) -> List<Declaration> {
  var all = List<Declaration>()
  for file in files {
    text = read_text(file)
    in_file = declarations.parse(text) catch e {
      fail Failure.bad_input("{file.text()}:{e.line}: {e.reason}")
    }

    all.append(in_file)
  }

  all
}

fn read_recipes(named: cli.File?) -> RecipeBook {
  file = named else return RecipeBook.new()
  text = read_text(file)
  recipes.parse(text) catch e { fail Failure.bad_input("{file.text()}:{e.line}: {e.reason}") }
}

// The folder appears whole or not at all, and never replaces an earlier run's record.
fn save(folder: Path, outcome: Outcome, warning_lines: Str) {
  options = system.TreeOptions { max_total_bytes: Size.largest(), mode: 0o666 }
  file_trees.save_tree_with(folder, options, (edit tree) => {
    tree.add_file("completed.txt", add => add(report.completed(outcome.stock)))
    tree.add_file("refused.txt", add => add(report.refused(outcome.refused)))
    if outcome.until is not none {
      tree.add_file("later.txt", add => add(report.later(outcome.later)))
    }

    tree.add_file("statement.txt", add => {
      add(
        statement.text(outcome.trader, outcome.stock, outcome.refused, outcome.until, warning_lines)
      )
    })
  })
}

fn summary(counts: Counts) -> Text {
  var text = "{counts.completed} completed, {counts.refused} refused"
  if counts.kept > 0 { text.add(", {counts.kept} kept from before") }
  if counts.after_until > 0 { text.add(", {counts.after_until} left for later") }
  text
}

// Fails if any output is lost. Console.print would leave that unreported when the exit code is 1.
fn print_outcome(outcome: Outcome, warning_lines: Str) {
  io.with_stdout(add => {
    for refusal in outcome.refused {
      for reason in refusal.reasons { add("refused {refusal.declaration.number}, {reason}\n") }
    }

    add(warning_lines)
    add("{summary(outcome.counts)}\n")
  })
}

fn run(options: Options) -> u8 {
  given = read_declarations(options.files)
  packing = read_recipes(options.recipes)
  outcome = matching.match_all(given, packing, options.until) catch e {
    fail Failure.bad_input(e.reason)
  }

  warning_lines = warnings.text(packing, outcome.stock, outcome.until)
  save(options.out.path(), outcome, warning_lines) catch e {
    fail Failure.not_saved("couldn't save {options.out.text()}: {e}")
  }

  print_outcome(outcome, warning_lines) catch e {
    fail Failure.not_printed("saved {options.out.text()}, but couldn't write to {e.unquoted()}")
  }

  if outcome.refused.is_empty() { 0 } else { 1 }
}

fn report_error(exit_code: u8, message: Str) -> u8 {
  io.report(exit_code, "freezone: {system.unquoted_line(message)}")
}

fn main() -> u8 {
  options = cli.read<Options>("freezone", reject_repeats: true) catch e { return cli.report(e) }
  run(options) catch failure {
    match failure {
      :bad_input(message) => report_error(2, message)
      :not_saved(message) => report_error(3, message)
      :not_printed(message) => report_error(101, message)
    }
  }
}
