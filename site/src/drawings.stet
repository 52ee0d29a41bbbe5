// The well from above and from the side.
import ./arc { Position }
import ./backdrop { Axes, Backdrop, SeaLevel, SectionLine, Wellhead }
import ./marks { Inflows, Kinks, Measure }
import ./plot { Frame, Point, Viewpoint }
import ./selection
import ./viewport { Viewport }
import ./well
import ./words

// Dots that are closer than this would run together into a thicker line.
const least_dot_gap = 4.0

live stations = well.course.stations.map(station => station.position)
live surveyed = F64(well.course.length() - (well.tie_in?.distance else 0))
live outline = plot.trace_path(well.course)

// The frame leaves room for a comparison, so that it doesn't jump when a suspect is selected.
live in_frame =
  plot.bounds(@outline) + well.cleaned.stations.map(station => station.position.vector())

live comparison = if selection.comparison is some(without) { plot.trace_path(without) } else { [] }

pub view Drawings() {
  // It's none until the person turns the side view, which meanwhile follows the well.
  var chosen_bearing: Int? = none

  live bearing = @chosen_bearing else plot.widest_bearing(well.course)

  <section class="drawings" aria-label="Drawings">
    <figure class="from-above">
      <figcaption>
        <h2>"From above"</h2><span class="hint">"{well.unit.name} from the wellhead"</span>
      </figcaption>
      <Drawing bearing={@bearing} viewpoint={:above} label="The well from above"/>
      <ul class="legend hint">
        <li class="suspect">"Suspect"</li>
        <li class="sharp">"Sharp bend"</li>
        <li class="inflow">"Inflow"</li>
        <li class="section">"Side view"</li>
        if well.tie_in is not none { <li class="unknown">"Unknown hole, to the tie-in"</li> }
      </ul>
    </figure>
    <figure class="from-side">
      <figcaption>
        <h2>"From the side"</h2><span class="hint">"true depth in {well.unit.name}"</span>
      </figcaption>
      <Drawing bearing={@bearing} viewpoint={:side(@bearing)} label="The well from the side"/>
      <div class="turner">
        <input
          type="range"
          aria-label="Turn the side view"
          min="0"
          max="359"
          value={@bearing}
          on.input={@chosen_bearing = value}
        />
        <span class="hint">"Along {@bearing}°"</span>
        <button
          class="small ghost"
          disabled={@chosen_bearing is none}
          on.click={@chosen_bearing = none}
        >
          "Widest"
        </button>
      </div>
    </figure>
  </section>
}

view Drawing(bearing: Int, viewpoint: Viewpoint, label: Str) {
  live whole = frame_for(viewpoint)

  <Viewport
    label={label}
    whole={@whole}
    focus={selection.spot?.position else Position {}}
    on.tap={choose_near(value.0, value.1)}
  >
    view picture(frame) { <Picture frame={frame} bearing={bearing}/> }
  </Viewport>
}

// Where suspects pull opposite ways, the path without just one of them can need more room.
fn frame_for(viewpoint: Viewpoint) -> Frame {
  (steady, compared) = (Frame.around(@in_frame, viewpoint), plot.bounds(@comparison))
  if compared.all(place => steady.shows(place)) { return steady }
  Frame.around(@in_frame + compared, viewpoint)
}

// An inflow's drop stands beside the well, so a tap on it is taken before any station's.
fn choose_near(frame: Frame, point: Point) {
  if marks.inflow_under(frame, point) is some(inflow) {
    selection.choose_inflow(inflow)
  } else if frame.nearest(@stations, point) is some(at) {
    selection.choose(at)
  }
}

view Picture(frame: Frame, bearing: Int) {
  <Backdrop frame={frame}/>
  if frame.viewpoint == :above { <SectionLine frame={frame} bearing={bearing}/> }
  if frame.viewpoint != :above and well.elevation is some(elevation) {
    <SeaLevel frame={frame} depth={F64(elevation)}/>
  }
  <Axes frame={frame}/>
  if well.tie_in is some(tie) {
    <path
      class="unknown-hole"
      d="M{frame.wellhead.coordinates()}L{frame.place(tie.position()).coordinates()}"
    />
  }
  <path class="comparison" d={frame.line(@comparison)}/>
  <path class="hole" d={frame.line(@outline)}/>
  if @surveyed * frame.scale >= least_dot_gap * F64(@stations.size) {
    <path class="dots" d={frame.dots(@stations)}/>
  }
  <Kinks frame={frame}/>
  <Wellhead frame={frame}/>
  <Inflows frame={frame}/>
  if selection.spot is some(spot) { <Measure frame={frame} spot={spot}/> }
}
