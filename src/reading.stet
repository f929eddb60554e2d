// What files of declarations and files of recipes have in common.

// What's wrong with a line, as found by code that doesn't know which line it is.
pub data Mistake { reason: Text }

// Lines count from 1.
pub data BadLine { line: Int, reason: Text }

// Passes on each line that isn't blank or a comment, with its number. A Mistake becomes a BadLine.
pub fn for_each_line(text: Str, handle: fn(Str, Int) fails Mistake) {
  for index, line in text.lines() {
    number = index + 1

    // Otherwise a comment or a description would hide all the lines that follow it.
    if line.has('\r') {
      fail BadLine { line: number, reason: "lines must end in LF or CR LF" }
    }

    if line.is_blank() or line.starts_with("#") { continue }
    handle(line, number) catch e { fail BadLine { line: number, reason: e.reason } }
  }
}
