// What's behind the well in a drawing: the ground, the grid and its labels.
import ./plot { Frame, Point, height, width }
import ./words

pub view Backdrop(frame: Frame) {
  match frame.viewpoint {
    :above => <rect class="land" width={width} height={height}/>
    :side(_) => <Ground surface={frame.wellhead.y}/>
  }

  for tick in frame.ticks_across() { <path class="grid" d="M{tick.at} 0V{height}"/> }
  for tick in frame.ticks_down() { <path class="grid" d="M0 {tick.at}H{width}"/> }
}

view Ground(surface: F64) {
  <linearGradient id="rock" x2="0" y2="1">
    <stop class="shallow" offset="0"/>
    <stop class="deep" offset="1"/>
  </linearGradient>
  <rect fill="url(#rock)" width={width} height={height}/>
  <rect class="sky" width={width} height={surface.clamp(0.0, height)}/>
  <path class="surface" d="M0 {surface}H{width}"/>
}

// A label is left out where it would be cut off, or would run into those of the other axis.
pub view Axes(frame: Frame) {
  is_plan = frame.viewpoint == :above
  places = (-frame.grid_step().log10().floor()).to_int_clamped(0, 6)
  stride = if frame.grid_step() * frame.scale < 66.0 { 2 } else { 1 }

  for tick in frame.ticks_across() if 28.0 < tick.at < width - 28.0 and tick.index % stride == 0 {
    <text class="tick across" x={tick.at} y={height - 8.0}>
      if is_plan {
        {words.either_way(tick.value, places, "E", "W")}
      } else {
        {words.number(tick.value, places)}
      }
    </text>
  }

  for tick in frame.ticks_down() if 18.0 < tick.at < height - 22.0 {
    <text class="tick down" x="6" y={tick.at - 4.0}>
      if is_plan {
        {words.either_way(tick.value, places, "S", "N")}
      } else {
        {words.number(tick.value, places)}
      }
    </text>
  }

  match frame.viewpoint {
    :above => <g class="north" transform="translate({width - 24.0} 20)">
      <text>"N"</text>
      <path d="M0 5l6 19l-6 -5l-6 5z"/>
    </g>
    :side(bearing) => <text class="facing" x={width - 10.0} y="20">
      "{words.compass_point(F64(bearing))} →"
    </text>
  }
}

// For the side view. `depth` is the true depth of sea level, which is the wellhead's elevation.
pub view SeaLevel(frame: Frame, depth: F64) {
  y = frame.wellhead.y + depth * frame.scale

  if not (0.0 <= y <= height) { return }

  // The label keeps clear of the compass point at the top, and of the axis at the bottom.
  <g class="sea-level">
    <path d="M0 {y}L{width} {y}"/>
    <text
      x={width - 10.0}
      y={if y < 40.0 { max(y + 14.0, 35.0) } else { min(y - 5.0, height - 24.0) }}
    >
      "Sea level"
    </text>
  </g>
}

pub view Wellhead(frame: Frame) {
  <g class="wellhead" transform="translate({frame.wellhead.coordinates()})">
    match frame.viewpoint {
      :above => <path d="M-6 -6h12v12h-12zl12 12m0 -12l-12 12"/>
      :side(_) => <path d="M-8 0l6 -30h4l6 30M-8 0l14 -10h-12l10 -10h-8l6 -10"/>
    }
  </g>
}

// The line on the map along which the side view is laid out.
pub view SectionLine(frame: Frame, bearing: Int) {
  angle = F64(bearing).to_radians()
  reach = Point { x: angle.sin(), y: -angle.cos() } * (frame.wellhead.length() + width + height)

  <path
    class="section-line"
    d="M{(frame.wellhead - reach).coordinates()}L{(frame.wellhead + reach).coordinates()}"
  />
}
