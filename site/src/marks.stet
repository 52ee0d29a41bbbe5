// What's drawn on top of the well to point things out.
import ./arc { Position }
import ./kinks { Verdict }
import ./plot { Frame, Point }
import ./well
import ./words

// Rings a position, and measures its offset on the map or its depth from the side.
pub view Measure(frame: Frame, position: Position) {
  point = frame.place(position)
  (start, size) = match frame.viewpoint {
    :above => (frame.wellhead, position.offset())
    :side(_) => (Point { x: point.x, y: frame.wellhead.y }, F64(position.depth))
  }

  <path class="measure" d="M{start.coordinates()}L{point.coordinates()}"/>
  if (point - start).length() > 40.0 {
    <text
      class="measure-label"
      transform="translate({((start + point) / 2.0).coordinates()})"
      x="8"
      y="4"
    >
      {words.length(size, well.unit)}
    </text>
  }
  <circle class="ring" r="10" transform="translate({point.coordinates()})"/>
}

// Colors the arcs that are over the limit, and puts a diamond on each suspect reading.
pub view Kinks(frame: Frame) {
  <path class="sharp-arcs" d={arcs_where(frame, it => it == :sharp)}/>
  <path class="suspect-arcs" d={arcs_where(frame, it => it is :suspect | :rebound)}/>
  for at in well.suspects {
    station = well.course.stations.get(at) else continue
    <path
      class="diamond"
      d="M0 -6l6 6l-6 6l-6 -6z"
      transform="translate({frame.place(station.position).coordinates()})"
    />
  }
}

fn arcs_where(frame: Frame, is_wanted: fn(Verdict) -> Bool) -> Text {
  var lines = ""
  for at, station in well.course.stations {
    if is_wanted(well.verdicts[at]) { lines.add(frame.line(plot.trace_arc(station))) }
  }

  lines
}

// A numbered drop whose tip is on each inflow that the path reaches.
pub view Inflows(frame: Frame) {
  for at, inflow in well.inflows {
    spot = well.course.locate(inflow.distance) else continue
    <g class="drop" transform="translate({frame.place(spot.position).coordinates()})">
      <path d="M0 0L-13 -7.5a9 9 0 1 0 0 15z"/>
      <text x="-18" y="4">"{at + 1}"</text>
    </g>
  }
}

// Whether a point, measured from a drop's tip, is on the drop.
pub fn is_on_drop(point: Point) -> Bool { (point - Point { x: -18.0 }).length() <= 12.0 }
