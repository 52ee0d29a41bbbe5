// Two small instruments that show a reading. The faint needle is the reading above it.
import ./arc { Arc }
import ./reading { Correction }
import ./words

pub view Dials(arc: Arc, correction: Correction?) {
  (earlier, direction) = (arc.from.direction(correction), arc.to.direction(correction))

  <div class="dials">
    <div>
      <svg viewBox="-24 -24 48 48" aria-hidden="true">
        <circle r="22"/>
        <path class="marks" d="M0 0v22M-22 0h44"/>
        <path class="needle earlier" d="M0 0v20" transform="rotate({-F64(arc.from.tilt)})"/>
        <path class="needle" d="M0 0v20" transform="rotate({-F64(arc.to.tilt)})"/>
      </svg>
      <p><small>"Tilt"</small><b>{words.degrees(arc.to.tilt)}</b></p>
    </div>
    <div>
      <svg viewBox="-24 -24 48 48" aria-hidden="true">
        <circle r="22"/>
        <path class="marks" d="M0 -22v44M-22 0h44"/>
        if not arc.from.is_vertical() {
          <path class="needle earlier" d="M0 0v-20" transform="rotate({F64(earlier)})"/>
        }
        if not arc.to.is_vertical() {
          <path class="needle" d="M0 0v-20" transform="rotate({F64(direction)})"/>
        }
      </svg>
      <p>
        <small>"Direction"</small>
        <b>
          if arc.to.is_vertical() {
            "None"
          } else {
            "{words.degrees(direction)} {words.compass_point(F64(direction))}"
          }
        </b>
        if correction is not none and not arc.to.is_vertical() {
          <small class="hint">"{words.degrees(arc.to.azimuth)} uncorrected"</small>
        }
      </p>
    </div>
  </div>
}
