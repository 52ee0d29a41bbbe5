// What's drawn on top of the well to point things out.
import ./arc { Position }
import ./plot { Frame, Point }
import ./well
import ./words

// Rings a position, and measures its offset on the map or its depth from the side.
pub view Measure(frame: Frame, position: Position) {
  point = frame.place(position)
  (start, size) = match frame.viewpoint {
    :above => (frame.wellhead, position.offset())
    :side(_) => (Point { x: point.x, y: frame.wellhead.y }, F64(position.depth))
  }

  <path class="measure" d="M{start.coordinates()}L{point.coordinates()}"/>
  if (point - start).length() > 40.0 {
    <text
      class="measure-label"
      transform="translate({((start + point) / 2.0).coordinates()})"
      x="8"
      y="4"
    >
      {words.length(size, well.unit)}
    </text>
  }
  <circle class="ring" r="10" transform="translate({point.coordinates()})"/>
}
