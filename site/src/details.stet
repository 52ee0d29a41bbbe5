// The panel that explains the selected station.
import icons { Icon }
import ./dials { Dials }
import ./explain
import ./opinion { Opinion }
import ./path { Station }
import ./selection
import ./well
import ./words

pub view Details() {
  <section class="details stack" aria-labelledby="details-title">
    if selection.station is some(station) { <StationDetails station={station}/> }
  </section>
}

view StationDetails(station: Station) {
  <header class="row">
    <hgroup aria-live="polite">
      <h2 id="details-title">"Line {station.reading().line}"</h2>
      <p class="hint">"{words.length(F64(station.distance()), well.unit)} along the well"</p>
    </hgroup>
    <button
      class="icon small end"
      aria-label="Station above"
      disabled={selection.index == 0}
      on.click={selection.step(-1)}
    >
      <Icon name={icons.chevron_up}/>
    </button>
    <button
      class="icon small"
      aria-label="Station below"
      disabled={selection.index == well.course.stations.size - 1}
      on.click={selection.step(1)}
    >
      <Icon name={icons.chevron_down}/>
    </button>
  </header>
  <Dials arc={station.arc}/>
  if selection.index is some(at) { <Opinion station={station} at={at}/> }
  <dl class="facts">
    <Fact
      name="True depth"
      figure={words.length(F64(station.position.depth), well.unit)}
      why={explain.depth(station, well.unit)}
    />
    <Fact
      name="Sideways offset"
      figure={words.length(station.position.offset(), well.unit)}
      why={explain.offset(station.position, well.unit)}
    />
    <Fact
      name="Sharpness of bend"
      figure={words.sharpness(well.gauge.measure(station.arc), well.unit)}
      why={explain.bend(station.arc, well.unit)}
    />
  </dl>
}

view Fact(name: Str, figure: Str, why: Str) {
  <div>
    <dt>{name}</dt>
    <dd class="amount">{figure}</dd>
    <dd class="why">{why}</dd>
  </div>
}
