// The rule that distances strictly increase. Nothing here ever sorts a row or skips over one.
import ./reading { Reading }

// Readings whose distances strictly increase. A path can only be worked out from one of these.
pub type Survey { pub readonly readings: List<Reading> }
  claim every later in 0..@readings.size {
    every earlier in 0..later { @readings[earlier].distance < @readings[later].distance }
  }

// Takes the readings as they come, and stops before the first one that's out of order.
pub fn Survey.new(readings: [Reading]) -> Survey {
  spec kept = result.readings.size
  claim kept <= readings.size and result.readings == readings[..kept]
  claim kept == readings.size
    or (kept > 0 and readings[kept].distance <= readings[kept - 1].distance)

  var accepted = List<Reading>()
  for reading in readings {
    if accepted.last() is some(above) and reading.distance <= above.distance { break }
    accepted.push(reading)
  }

  Survey { readings: accepted }
}

// A reading that's no further along the well than the one above it. Either could be the wrong one.
pub data Backstep { reading: Reading, above: Reading }

// Whether readings are in the order of their lines, with no line twice.
pub spec fn are_in_order(readings: [Reading]) -> Bool {
  every later in 0..readings.size {
    every earlier in 0..later { readings[earlier].line < readings[later].line }
  }
}

pub fn backsteps(readings: [Reading]) -> List<Backstep> {
  // Every offending row is named, and no other is.
  claim every at in 1..readings.size {
    readings[at].distance > readings[at - 1].distance
      or result.has(Backstep { reading: readings[at], above: readings[at - 1] })
  }

  claim every found in result {
    found.reading.distance <= found.above.distance and any at in 1..readings.size {
      found == Backstep { reading: readings[at], above: readings[at - 1] }
    }
  }

  // They're named once each, in the order of their lines.
  claim if are_in_order(readings) { are_in_order(result.map(found => found.reading)) }

  var named = List<Backstep>()
  for at in 1..readings.size {
    invariant if are_in_order(readings) {
      are_in_order(named.map(found => found.reading))
        and named.all(found => found.reading.line <= readings[at - 1].line)
    }

    (above, reading) = (readings[at - 1], readings[at])
    if reading.distance <= above.distance { named.push(Backstep { reading, above }) }
  }

  named
}

// No reading is ever left out of a survey without a row being named.
pub proof fn nothing_is_dropped_in_silence(readings: [Reading]) {
  claim backsteps(readings).is_empty() == (Survey.new(readings).readings == readings)
}
