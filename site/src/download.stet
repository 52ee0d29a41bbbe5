// Saves a file of the results, once there's nothing to fix.
import ./placement { Placement }
import ./sheet { Sheet }
import ./unit { Unit }

// A file of only the top of the well could be taken for all of it, and one that ignores a part of
// the location for one that applies it. `unit` is the page's, which its figures are taken to be in.
pub fn is_ready(pasted: Sheet, placed: Placement, unit: Unit) -> Bool {
  pasted.problems.is_empty()
    and placed.mistakes.is_empty()
    and (pasted.unit else unit) == unit
    and not pasted.survey.readings.is_empty()
}

// The mark at the start tells Excel that the file is UTF-8.
pub fn save(name: Str, table: Str, pasted: Sheet, placed: Placement, unit: Unit) {
  // No file is saved while a row, the header, the unit or the location needs fixing.
  claim before Files.download(_) { pasted.problems.is_empty() and placed.mistakes.is_empty() }
  claim before Files.download(_) { pasted.unit != unit.other() }

  if not is_ready(pasted, placed, unit) { return }
  Files.download(Files.from_bytes(name, "text/csv", "\u{feff}{table}"))
}
