import ./helpers { Leg, path_of, rows_of }
import ./plot { Viewpoint }
import ./reading { Distance }

// The numbers that a person would read in a label such as "1, 3–5".
fn numbers_in(label: Str) -> List<Int> {
  label.split_text(", ").flat_map(run => {
    ends = run.split_text("–").map(end => end.to_int() else panic("that isn't a number"))
    List.filled_by(ends[ends.size - 1] - ends[0] + 1, i => ends[0] + i)
  })
}

// Bold digits are under 7.7 units wide and 9 tall in any likely font.
fn are_both_readable(a: Drop, b: Drop) -> Bool {
  apart = a.middle - b.middle
  apart.y.abs() > 9.0
    or apart.x.abs() > 7.7 * F64(a.label.char_count() + b.label.char_count()) / 2.0
}

test "however inflows crowd on any well, each can be read in just one label" (
  legs: List<Leg>,
  places: List<u8>,
) {
  course = path_of(rows_of(legs[..min(legs.size, 5)]))
  if course.stations.is_empty() { return }
  inflows = places[..min(places.size, 40)].sorted().map(place => Inflow {
    distance: Distance((course.length() * Int(place)).div(255, :down)),
    name: "",
  })

  frame =
    Frame.around(plot.bounds(plot.trace_path(course)), each(Viewpoint.above, Viewpoint.side(40)))
  drops = arrange(pins_for(inflows, course, frame))

  for at, drop in drops {
    expect drops[..at].all(other => are_both_readable(drop, other))
    expect drop.label == "{drop.pins.size} inflows"
      or numbers_in(drop.label) == drop.pins.map(pin => pin.number)
    half_label = 7.7 * F64(drop.label.char_count()) / 2.0
    expect half_label < drop.middle.x < plot.width - half_label
  }

  expect drops.flat_map(drop => drop.pins.map(pin => pin.number)).sorted()
    == List.filled_by(inflows.size, i => i + 1)
}

fn labels_at(tips: [(F64, F64)]) -> List<Text> {
  pins = List.filled_by(tips.size, i => Pin {
    number: i + 1,
    tip: Point { x: tips[i].0, y: tips[i].1 },
    outward: Point { y: 1.0 },
  })

  arrange(pins).map(drop => drop.label).sorted()
}

test "drops are only joined where they would overlap" {
  expect labels_at([]).is_empty()
  expect labels_at([(100.0, 0.0), (118.5, 0.0), (100.0, 18.5)]) == ["1", "2", "3"]
  expect labels_at([(100.0, 0.0), (200.0, 0.0), (117.5, 0.0)]) == ["1, 3", "2"]

  // The first two are clear of each other, until the second is widened by the third.
  expect labels_at([(100.0, 0.0), (119.0, 0.0), (125.0, 0.0)]) == ["1–3"]
}

type Gap = Int where 0 <= it <= 40

test "down a straight hole, an inflow has a new drop just when it's clear of the one above" (
  gaps: List<Gap>,
) {
  var pins = List<Pin>(), expected = List<List<Int>>(), y = 0, last_drop_y = 0
  for at, gap in gaps[..min(gaps.size, 20)] {
    y += gap
    pins.push(Pin {
      number: at + 1,
      tip: Point { x: 200.0, y: F64(y) },
      outward: Point { x: -1.0 },
    })

    if at == 0 or y - last_drop_y >= 18 {
      expected.push([])
      last_drop_y = y
    }

    expected[expected.size - 1].push(at + 1)
  }

  expect arrange(pins).map(drop => drop.pins.map(pin => pin.number)) == expected
}
