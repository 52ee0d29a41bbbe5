// What's drawn on top of the well to point things out.
import ./arc { Position }
import ./drops { Drop }
import ./kinks { Verdict }
import ./path { Spot }
import ./plot { Frame, Point }
import ./project { Inflow }
import ./well
import ./words

// Rings a point of the hole, and measures its offset on the map or its depth from the side.
pub view Measure(frame: Frame, spot: Spot) {
  point = frame.place(spot.position)
  (start, size) = match frame.viewpoint {
    :above => (frame.wellhead, spot.position.offset())
    :side(_) => (Point { x: point.x, y: frame.wellhead.y }, F64(spot.position.depth))
  }

  <path class="measure" d="M{start.coordinates()}L{point.coordinates()}"/>
  if (point - start).length() > 40.0 {
    // Halfway can be above a tie-in, where what's drawn is the line from the wellhead.
    halfway = well.course.locate(spot.distance.div(2, :down))?.position else Position {}
    place = plot.label_place(start, point, frame.place(halfway))
    <text class="measure-label" x={place.x} y={place.y + 4.0}>{words.length(size, well.unit)}</text>
  }
  <circle class="ring" r="10" transform="translate({point.coordinates()})"/>
}

// Colors the arcs that are over the limit, and puts a diamond on each suspect reading.
pub view Kinks(frame: Frame) {
  <path class="sharp-arcs" d={arcs_where(frame, it => it == :sharp)}/>
  <path class="suspect-arcs" d={arcs_where(frame, it => it is :suspect | :rebound)}/>
  for at in well.suspects {
    station = well.course.stations.get(at) else continue
    <path
      class="diamond"
      d="M0 -6l6 6l-6 6l-6 -6z"
      transform="translate({frame.place(station.position).coordinates()})"
    />
  }
}

fn arcs_where(frame: Frame, is_wanted: fn(Verdict) -> Bool) -> Text {
  var lines = ""
  for at, station in well.course.stations {
    if is_wanted(well.verdicts[at]) { lines.add(frame.line(plot.trace_arc(station))) }
  }

  lines
}

// Numbered drops, with a tip on each inflow that the path reaches. The tips are drawn first, so
// that none covers a number.
pub view Inflows(frame: Frame) {
  live shown = drops_in(frame)

  for drop in @shown key drop.pins[0].number {
    for pin in drop.pins {
      body = drop.core_near(pin.tip) - pin.tip
      <g class="tip" transform="translate({pin.tip.coordinates()})">
        <path
          d="M0 0L{body.length() - 5.0} -7.5a9 9 0 1 1 0 15z"
          transform="rotate({body.y.atan2(body.x).to_degrees()})"
        />
      </g>
    }
  }

  for drop in @shown key drop.pins[0].number {
    <g class="drop" transform="translate({drop.pins[0].tip.coordinates()})">
      body = drop.middle - drop.pins[0].tip
      <path d="M{body.x - drop.stretch} {body.y}h{2.0 * drop.stretch}"/>
      <text x={body.x} y={body.y + 4.0}>{drop.label}</text>
    </g>
  }
}

fn drops_in(frame: Frame) -> List<Drop> {
  drops.arrange(drops.pins_for(well.inflows, well.course, frame))
}

// A drop that stands for several gives the first of them.
pub fn inflow_under(frame: Frame, point: Point) -> Inflow? {
  drop = try drops_in(frame).first_where(it => it.is_under(point))
  well.inflows[drop.pins[0].number - 1]
}
