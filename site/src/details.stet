// The panel that explains the selected station.
import icons { Icon }
import ./arc { Position }
import ./dials { Dials }
import ./explain
import ./project { Inflow }
import ./opinion { Opinion }
import ./path { Spot, Station }
import ./placement
import ./selection
import ./well
import ./words

pub view Details() {
  <section class="details stack" aria-labelledby="details-title">
    if selection.station is some(station) { <StationDetails station={station}/> }
    if selection.inflow is some(inflow) and selection.spot is some(spot) {
      <InflowDetails inflow={inflow} spot={spot}/>
    }
  </section>
}

view StationDetails(station: Station) {
  <header class="row">
    <hgroup aria-live="polite">
      <h2 id="details-title">"Line {station.reading().line}"</h2>
      <p class="hint">"{words.length(F64(station.distance()), well.unit)} along the well"</p>
    </hgroup>
    <button
      class="icon small end"
      aria-label="Station above"
      disabled={selection.index == 0}
      on.click={selection.step(-1)}
    >
      <Icon name={icons.chevron_up}/>
    </button>
    <button
      class="icon small"
      aria-label="Station below"
      disabled={selection.index == well.course.stations.size - 1}
      on.click={selection.step(1)}
    >
      <Icon name={icons.chevron_down}/>
    </button>
  </header>
  <Dials arc={station.arc} correction={well.correction}/>
  if selection.index is some(at) { <Opinion station={station} at={at}/> }
  <dl class="facts">
    <Fact
      name="True depth"
      figure={words.length(F64(station.position.depth), well.unit)}
      why={explain.depth(station, well.unit)}
    />
    <Fact
      name="Sideways offset"
      figure={words.length(station.position.offset(), well.unit)}
      why={explain.offset(station.position, well.unit)}
    />
    <BendFact station={station}/>
    <MapFacts position={station.position}/>
  </dl>
}

view BendFact(station: Station) {
  (figure, why): (Text, Text) = match station.bend(well.unit.standard_length) {
    some(bend) =>
      (words.sharpness(bend, well.unit), explain.bend(station.arc, well.unit, well.correction))
    none => ("", "The hole above the tie-in is unknown, so there's no bend to measure.")
  }

  <Fact name="Sharpness of bend" figure={figure} why={why}/>
}

view InflowDetails(inflow: Inflow, spot: Spot) {
  below = well.course.stations.get(spot.station) else return
  shift = well.cleaned.locate(spot.distance)?.position.distance_to(spot.position) else 0.0

  <hgroup aria-live="polite">
    <h2 id="details-title">{inflow.name}</h2>
    <p class="hint">
      "Hot water enters {words.length(F64(spot.distance), well.unit)} along the well"
    </p>
  </hgroup>
  <dl class="facts">
    <Fact
      name="True depth"
      figure={words.length(F64(spot.position.depth), well.unit)}
      why={explain.whereabouts(spot, below, well.unit)}
    />
    <Fact
      name="Sideways offset"
      figure={words.length(spot.position.offset(), well.unit)}
      why={explain.offset(spot.position, well.unit)}
    />
    <Fact
      name="Tilt of the hole"
      figure="{words.number(spot.heading.tilt(), 1)}°"
      why={explain.direction_at(spot)}
    />
    <MapFacts position={spot.position}/>
  </dl>
  if shift >= explain.negligible {
    <div class="opinion suspect">
      <h3>"Rests on a suspect reading"</h3>
      <p>
        "Without the suspect readings, this inflow would be {words.length(shift, well.unit)} from here."
      </p>
    </div>
  }
}

view MapFacts(position: Position) {
  if well.placed.coordinates is some(wellhead) {
    <Fact
      name="Easting"
      figure={words.length(wellhead.easting_of(position), well.unit)}
      why={explain.coordinate(F64(wellhead.easting), position.east, "east", "west", well.unit)}
    />
    <Fact
      name="Northing"
      figure={words.length(wellhead.northing_of(position), well.unit)}
      why={explain.coordinate(F64(wellhead.northing), position.north, "north", "south", well.unit)}
    />
  }
  if well.elevation is some(wellhead) {
    <Fact
      name="Elevation"
      figure={words.length(F64(placement.elevation_at(position.depth, wellhead)), well.unit)}
      why={explain.elevation(position, wellhead, well.unit)}
    />
  }
}

view Fact(name: Str, figure: Str, why: Str) {
  <div>
    <dt>{name}</dt>
    <dd class="amount">{figure}</dd>
    <dd class="why">{why}</dd>
  </div>
}
