// The panel's verdict on the selected station: whether its reading can be trusted, and why.
import ./editor
import ./explain
import ./kinks { Trial }
import ./path { Station }
import ./selection
import ./well
import ./words

pub view Opinion(station: Station, at: Size) {
  limit = words.sharpness(well.limit, well.unit)
  verdict = well.verdicts.get(at) else return

  <div class="opinion {verdict.name}">
    match verdict {
      :smooth if station.is_tie_in() => {
        <h3>"Tie-in"</h3>
        <p>
          "The path starts here, where an earlier survey puts this row. With nothing above it to go by, its reading isn't judged."
        </p>
      }
      :smooth => <p>"The bend above this reading is within the limit of {limit}."</p>
      :suspect => if kinks.try_without(well.course, at, well.gauge) is some(trial) {
        <Suspicion station={station} at={at} trial={trial}/>
      }
      :rebound => {
        <h3>"Bends back from a suspect reading"</h3>
        <p>
          "This bend is over the limit because the hole returns here from line {station.arc.from.line}."
        </p>
      }
      :sharp => {
        <h3>"Sharp bend"</h3>
        <p>
          "It's over the limit of {limit}. "
          if at + 1 == well.course.stations.size {
            "There's no reading below to confirm it."
          } else {
            "No reading stands out as the cause."
          }
          " It may be real, or one or more readings here may be wrong."
        </p>
      }
    }
  </div>
}

view Suspicion(station: Station, at: Size, trial: Trial) {
  <h3>"Suspect reading"</h3>
  <p>{explain.kink(trial, well.unit)}</p>
  if kinks.suspect_beside(well.verdicts, at) is some(other) {
    <p>
      "This reading and its neighbour on line {well.course.stations[other].reading().line} are both suspect, but perhaps only one of them is wrong."
    </p>
  }
  <p>{explain.expected(trial.bypass, station.reading(), well.correction)}</p>
  if selection.comparison is some(without) {
    <p>
      "It stays in the calculation. Without it, the path would end {words.length(well.course.end().distance_to(without.end()), well.unit)} away, as the dotted line shows."
    </p>
  }
  <button class="small" on.click={edit_line(station.reading().line)}>"Edit this line"</button>
}

// The station is chosen first, or the selection would move on as soon as it was no longer suspect.
fn edit_line(line: Int) {
  if selection.index is some(at) { selection.choose(at) }
  editor.go_to_line(line)
}
