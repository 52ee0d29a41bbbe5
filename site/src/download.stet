// Saves a file of the results.
import ./placement { Placement }
import ./sheet { Sheet }

// The mark at the start tells Excel that the file is UTF-8.
pub fn save(name: Str, table: Str, pasted: Sheet, placed: Placement) {
  // No file is saved while a row, the header or the location needs fixing.
  claim before Files.download(_) { pasted.problems.is_empty() and placed.mistakes.is_empty() }

  Files.download(Files.from_bytes(name, "text/csv", "\u{feff}{table}"))
}
