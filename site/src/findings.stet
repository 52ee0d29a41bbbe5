// The headline: which readings are suspect, and which bends are sharp.
import ./bend_chart { BendChart }
import ./kinks { Verdict }
import ./location_panel
import ./reading { Length }
import ./selection
import ./well
import ./words

// The table has any beyond this many.
const most_listed = 8

pub view Findings() {
  <section class="findings stack" aria-label="Findings">
    if well.pasted.problems.first() is some(problem) {
      <p class="alert danger cut-short">
        "This is only the top of the well. The path stops above line {problem.line}, which needs fixing."
      </p>
    }
    for which, _ in well.placed.mistakes {
      <p class="alert danger unused">
        <span>"These results don't use the {which.title}. Downloads wait until that's fixed."</span>
        <button class="small" on.click={location_panel.go_to(which)}>"Fix it"</button>
      </p>
    }
    if well.course.stations.first() is some(first)
        and not first.is_tie_in()
        and first.distance() > Length(well.unit.longest_guess) {
      <p class="alert warning guessed">
        <span>
          "The first row is {words.length(F64(first.distance()), well.unit)} along the well. Without a tie-in, the hole above it is a guess, and every position rests on that."
        </span>
        <button class="small" on.click={location_panel.go_to(:tie_in)}>"Give a tie-in"</button>
      </p>
    }
    <header>
      <div class="row">
        <h2>
          if well.suspects.is_empty() {
            "No suspect readings"
          } else {
            {well.suspects.size.with_noun("suspect reading", "suspect readings")}
          }
        </h2>
        <Lines stations={well.suspects} verdict={:suspect}/>
        if not well.sharp_bends.is_empty() {
          <div class="row">
            <h3>{well.sharp_bends.size.with_noun("sharp bend", "sharp bends")}</h3>
            <Lines stations={well.sharp_bends} verdict={:sharp}/>
          </div>
        }
      </div>
      <label class="limit">
        <span class="hint">"Sharp over " <b>{words.sharpness(well.limit, well.unit)}</b></span>
        <input
          type="range"
          aria-label="Limit for a sharp bend"
          min="1"
          max="20"
          step="0.5"
          value={well.limit}
          on.input={well.set_limit(value)}
        />
      </label>
    </header>
    <BendChart/>
  </section>
}

view Lines(stations: [Size], verdict: Verdict) {
  for at in stations[..min(stations.size, most_listed)] {
    station = well.course.stations.get(at) else continue
    <button
      class="small flag {verdict.name}"
      aria-pressed={selection.index == at}
      on.click={selection.choose(at)}
    >
      "Line {station.reading().line}"
    </button>
  }
  if stations.size > most_listed {
    <span class="hint">"and {stations.size - most_listed} more in the table"</span>
  }
}
