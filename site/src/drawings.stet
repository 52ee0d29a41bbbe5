// The well from above and from the side.
import ./backdrop { Axes, Backdrop, SectionLine, Wellhead }
import ./marks { Kinks, Measure }
import ./plot { Frame, Viewpoint }
import ./selection
import ./well
import ./words

// More dots than this would run together into a thicker line.
const most_dots = 150

// It's none until the person turns the side view, which meanwhile follows the well.
var chosen_bearing: Int? = none

live bearing = @chosen_bearing else plot.widest_bearing(well.course)
live outline = plot.trace_path(well.course)
live comparison = if selection.comparison is some(without) { plot.trace_path(without) } else { [] }

pub view Drawings() {
  <section class="drawings" aria-label="Drawings">
    <figure class="from-above">
      <figcaption>
        <h2>"From above"</h2><span class="hint">"{well.unit.name} from the wellhead"</span>
      </figcaption>
      <Drawing viewpoint={:above} label="The well from above"/>
      <ul class="legend hint">
        <li class="suspect">"Suspect"</li>
        <li class="sharp">"Sharp bend"</li>
        <li class="section">"Side view"</li>
      </ul>
    </figure>
    <figure class="from-side">
      <figcaption>
        <h2>"From the side"</h2><span class="hint">"true depth in {well.unit.name}"</span>
      </figcaption>
      <Drawing viewpoint={:side(@bearing)} label="The well from the side"/>
      <div class="turner">
        <input
          type="range"
          aria-label="Turn the side view"
          min="0"
          max="359"
          value={@bearing}
          on.input={@chosen_bearing = value}
        />
        <span class="hint">"Along {@bearing}°"</span>
        <button
          class="small ghost"
          disabled={@chosen_bearing is none}
          on.click={@chosen_bearing = none}
        >
          "Widest"
        </button>
      </div>
    </figure>
  </section>
}

view Drawing(viewpoint: Viewpoint, label: Str) {
  live frame = Frame.around(@outline, viewpoint)

  <div class="drawing">
    <svg viewBox="0 0 {plot.width} {plot.height}" role="img" aria-label={label}>
      <Backdrop frame={@frame}/>
      if viewpoint == :above { <SectionLine frame={@frame} bearing={@bearing}/> }
      <Axes frame={@frame}/>
      <path class="comparison" d={@frame.line(@comparison)}/>
      <path class="hole" d={@frame.line(@outline)}/>
      if well.course.stations.size <= most_dots {
        <path class="dots" d={@frame.dots(well.course.stations.map(station => station.position))}/>
      }
      <Kinks frame={@frame}/>
      <Wellhead frame={@frame}/>
      if selection.station is some(station) {
        <Measure frame={@frame} position={station.position}/>
      }
    </svg>
  </div>
}
