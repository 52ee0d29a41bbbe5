// A bar for each arc, as wide as the arc is long and as tall as it's sharp. It's drawn 100 by 100,
// and stretched to fit.
import ./kinks { Verdict }
import ./path { Station }
import ./reading { Distance }
import ./selection
import ./well
import ./words

live total = F64(well.course.length())
live peak = F64(well.course.stations.map(station => well.gauge.measure(station.arc)).max() else 0)

// One wild reading would flatten every other bar, so the chart is cut off at four times the limit.
live top = @peak.clamp(F64(well.limit) * 2.0, F64(well.limit) * 4.0)

fn across(distance: Distance) -> F64 { F64(distance) / @total * 100.0 }
fn up(sharpness: F64) -> F64 { 100.0 - min(sharpness / @top, 1.0) * 100.0 }

fn bar(station: Station, height: F64) -> Text {
  (left, right) =
    (across(station.arc.from.distance).to_fixed(2), across(station.distance()).to_fixed(2))
  y = up(height).to_fixed(2)
  "M{left} 100L{left} {y}L{right} {y}L{right} 100"
}

fn bars(verdict: Verdict) -> Text {
  stations = kinks.judged(well.verdicts, verdict).map(at => well.course.stations[at])
  stations.map(station => bar(station, F64(well.gauge.measure(station.arc)))).join("")
}

fn choose_at(share: F64) {
  wanted = share.clamp(0.0, 1.0) * @total
  if well.course.stations.find_where(station => F64(station.distance()) >= wanted) is some(at) {
    selection.choose(at)
  }
}

pub view BendChart() {
  if @total == 0.0 { return }

  <div class="bend-chart hint">
    <div class="scale">
      <span>"{words.number(@top, 1)}°{if @peak > @top { "+" } else { "" }}"</span>
      <span>"0°"</span>
    </div>
    <svg
      viewBox="0 0 100 100"
      preserveAspectRatio="none"
      role="slider"
      tabindex="0"
      aria-label="Sharpness of bend along the well"
      aria-valuemax={@total}
      aria-valuenow={F64(selection.station?.distance() else 0)}
      on.keydown.left.prevent={selection.step(-1)}
      on.keydown.right.prevent={selection.step(1)}
      on.click={choose_at(event.x / event.width)}
    >
      for verdict in Verdict.all { <path class="bars {verdict.name}" d={bars(verdict)}/> }
      <path class="limit-line" d="M0 {up(F64(well.limit))}L100 {up(F64(well.limit))}"/>
      if selection.station is some(station) { <path class="selected" d={bar(station, @top)}/> }
    </svg>
    <div class="extent">
      <span>"Wellhead"</span>
      <span>"Sharpness of bend"</span>
      <span>{words.length(@total, well.unit)}</span>
    </div>
  </div>
}
